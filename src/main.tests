// These tests run the real main against a fake provider, on a simulated network and clock.
import json { Json }
import unix
import server/scenarios {
  Behavior, CommandResult, FakeResponse, PeerRequest, Peers, checkpoint, peer_address, run_command,
  set_peer, set_peer_behavior, start_command, wait,
}

with scenarios

// ## The fake provider

data Asked is Json { origins: List<Text>, destinations: List<Text> }

// `tiles` has each request that has arrived, as in "ab>cd".
shared type FakeProvider { tiles: List<Text> = [] }

FakeProvider is Peers {
  fn respond(edit self, request: PeerRequest) -> FakeResponse {
    expect request.route == ["POST", "matrix"]
    if request.header("authorization") != "Bearer placeholder-token" {
      return FakeResponse { status: 401 }
    }

    asked = json.try_decode<Asked>(request.body) else panic("the request isn't a tile")
    @tiles.push("{asked.origins.join("")}>{asked.destinations.join("")}")
    FakeResponse { body: "\{\"seconds\":{true_times(asked.origins, asked.destinations)}}" }
  }
}

with Peers = FakeProvider {}

// Each stop is a letter. From a to b takes 102 seconds, and the way back 201. No road leads to z.
fn true_times(origins: [Text], destinations: [Text]) -> Text {
  json.encode(origins.map(from => destinations.map(to => {
    if to == "z" { none } else { some(Int(from[0] - 96) * 100 + to[0] - 96) }
  })))
}

// ## Running the command

fn with_provider(scene: fn()) {
  variables: [Str] = ["PROVIDER_URL={peer_address("provider")}", "PROVIDER_TOKEN=placeholder-token"]
  scenarios.run(main, autostart: false, settings: variables, scene)
}

fn stops(letters: Str) -> List<Text> { letters.char_list().map(letter => "{letter}") }

// A job's id is its stops.
fn job(letters: Str, within: Int = 3600) -> Text {
  "\{\"id\":\"{letters}\",\"stops\":{json.encode(stops(letters))},\"within\":{within}}\n"
}

fn complete(line: Int, letters: Str) -> Text {
  route = stops(letters)
  "\{\"status\":\"complete\",\"line\":{line},\"id\":\"{letters}\","
    + "\"stops\":{json.encode(route)},\"seconds\":{true_times(route, route)}}"
}

fn unfinished(status: Str, line: Int, letters: Str, missing_pairs: Int) -> Text {
  "\{\"status\":\"{status}\",\"line\":{line},\"id\":\"{letters}\",\"missing_pairs\":{missing_pairs}}"
}

// Whether no `period_ms` has more than `calls` of these times.
fn keeps_quota(times_ms: [Int], calls: Int, period_ms: Int) -> Bool {
  times_ms.all(start => times_ms.count(time => start <= time < start + period_ms) <= calls)
}

const usual = "--quota 100/1s --tile-size 2"

// ## Tests

test "a table is gathered in tiles, and each direction has its own time" {
  with_provider(() => {
    expect run_command(usual, input: `{"id":"north","stops":["c","a","b"],"within":60}`)
      == CommandResult {
        stdout: `{"status":"complete","line":1,"id":"north","stops":["c","a","b"],`
          + `"seconds":[[303,301,302],[103,101,102],[203,201,202]]}`
          + "\n",
      }

    expect Peers.tiles.sorted() == ["ab>ab", "ab>c", "c>ab", "c>c"]
  })
}

test "routes share the tiles that they have in common" {
  with_provider(() => {
    run = run_command(usual, input: job("abcd") + job("dcba") + job("cde"))
    expect run.stdout.lines().sorted()
      == [complete(1, "abcd"), complete(2, "dcba"), complete(3, "cde")]
    expect Peers.tiles.sorted() == ["ab>ab", "ab>cd", "cd>ab", "cd>cd", "cd>e", "e>cd", "e>e"]
  })
}

test "routes that arrive together share tiles, even if their common stops are far apart" {
  with_provider(() => {
    run = run_command(usual, input: job("abcd") + job("adef"))
    expect run.stdout.lines().sorted() == [complete(1, "abcd"), complete(2, "adef")]
    expect Peers.tiles.size == 7 and Peers.tiles.has("ad>ad")
  })
}

test "a bad line, or a pair with no time, costs only its own route" {
  with_provider(() => {
    run = run_command(usual + " --concurrency 1", input: "[]\n\n" + job("abz") + job("ab"))
    expect run.exit_code == 1 and run.stderr == "gather: 1 complete, 2 unfinished\n"
    expect run.stdout.lines() == [
      `{"status":"rejected","line":1,"reason":"must be an object"}`,
      complete(4, "ab"),
      `{"status":"failed","line":3,"id":"abz","missing_pairs":5,`
        + `"reason":"the provider has no time from \"a\" to \"z\""}`,
    ]
  })
}

test "no jobs need no calls" {
  with_provider(() => {
    expect run_command(usual) == CommandResult {} and Peers.tiles.is_empty()
  })
}

test "bad options and settings are refused" {
  arguments = each(
    "",
    "--quota 0/1s",
    "--quota 1/1s --tile-size 0",
    "--quota 1/1s --concurrency 0",
    "--quota 1/1s --timeout 0s",
    "PROVIDER_URL= --quota 1/1s",
  )
  with_provider(() => {
    expect run_command(arguments, input: job("ab")).exit_code == 2 and Peers.tiles.is_empty()
  })
}

// ## Deadlines and cancels

test "a shared request outlives the route that started it" {
  with_provider(() => {
    set_peer("provider", :slow(8s))
    gather = start_command(usual)
    gather.type_text(job("ab", within: 3))
    wait(1s)
    gather.type_text(job("ba", within: 60))
    wait(3s)
    expect gather.stdout().lines() == [unfinished("expired", 1, "ab", 4)]

    gather.close_input()
    expect gather.wait_for_exit(1m) == 1
    expect gather.stdout().lines()[1..] == [complete(2, "ba")] and Peers.tiles == ["ab>ab"]
  })
}

// With one call at a time, the third route only gets its turn once the shared call is canceled.
test "a shared request is canceled when its last route gives up" {
  with_provider(() => {
    set_peer("provider", :stall)
    gather = start_command(usual + " --concurrency 1 --timeout 1h")
    gather.type_text(job("ab", within: 3) + job("ab", within: 6) + job("cd"))
    wait(1s)
    set_peer("provider", :ok)
    wait(4500ms)
    expect Peers.tiles.is_empty()

    wait(1s)
    expect Peers.tiles == ["cd>cd"]
    expect gather.stdout().lines()
      == [unfinished("expired", 1, "ab", 4), unfinished("expired", 2, "ab", 4), complete(3, "cd")]
  })
}

test "the earliest deadline goes first, and one that has passed costs no call" {
  with_provider(() => {
    jobs = job("ab", within: 60) + job("cd", within: 5) + job("ef", within: 0)
    run = run_command("--quota 1/10s", input: jobs)
    expect run.stdout.lines()
      == [unfinished("expired", 3, "ef", 4), complete(2, "cd"), complete(1, "ab")]
    expect Peers.tiles == ["cd>cd", "ab>ab"]
  })
}

// ## Retries and quotas

test "failures and timeouts are retried within the quotas" {
  trouble = each(
    Behavior { response: :status(500) },
    Behavior { response: :status(429) },
    Behavior { response: :drop },
    Behavior { response: :stall },
    Behavior { body: `{"seconds":[]}` },
  )
  with_provider(() => {
    since = checkpoint()
    set_peer_behavior("provider", trouble)
    quotas = "--quota 2/1s --quota 5/10s"
    gather = start_command("{quotas} --tile-size 2 --timeout 2s", piped_input: job("abcd").bytes)
    wait(30s)
    set_peer("provider", :ok)
    expect gather.wait_for_exit(2m) == 0 and gather.stdout().lines() == [complete(1, "abcd")]

    times = since.outgoing_calls("POST").map(call => call.at)
    expect times.size > 10 and keeps_quota(times, 2, 1000) and keeps_quota(times, 5, 10_000)
  })
}

test "each failed call is logged, and a route that expires says why" {
  with_provider(() => {
    set_peer("provider", :status(500))
    run = run_command(usual, input: job("ab", within: 3))
    expect run.stdout.contains(`"expired"`)
      and run.stdout.contains(`"reason"`)
      and run.stdout.contains("500")

    // The calls are at 0 s, 0.5 s and 1.5 s.
    messages = run.stderr.lines()
    expect messages.size == 4 and messages[3] == "gather: 0 complete, 1 unfinished"
    expect messages[..3].all(
      line => line.starts_with("gather: a call failed: ") and line.contains("500")
    )
  })
}

test "a dropped call isn't retried until the quota allows it" {
  with_provider(() => {
    since = checkpoint()
    gather = start_command("--quota 2/1m")
    gather.type_text(job("ab"))
    wait(300ms)
    set_peer("provider", :drop)
    gather.type_text(job("cd"))
    wait(50s)
    expect since.outgoing_calls("POST").size == 2
  })
}

test "Retry-After holds back every call" {
  with_provider(() => {
    set_peer_behavior("provider", Behavior {
      response: :status(429),
      headers: [("retry-after", "20")],
    })

    gather = start_command(usual + " --concurrency 1", piped_input: job("abcd").bytes)
    wait(1s)
    set_peer("provider", :ok)
    wait(18s)
    expect Peers.tiles.is_empty()
    expect gather.wait_for_exit(3s) == 0
  })
}

test "a refusal isn't retried, and fails each route that shared the request" {
  with_provider(() => {
    since = checkpoint()
    run = run_command("PROVIDER_TOKEN=wrong {usual}", input: job("ab") + job("ba"))
    expect run.exit_code == 1 and since.outgoing_calls("POST").size == 1
    expect run.stdout.lines().count(line => line.contains(`"failed"`) and line.contains("401")) == 2
  })
}

test "whatever goes wrong with the provider, the tables are right and the quota holds" {
  with_provider(() => {
    since = checkpoint()
    set_peer("provider", :flaky(40), optional: true)
    jobs = job("abcde") + job("cdab") + job("edf")
    run = simulate(only: [], () => run_command("--quota 3/2s --tile-size 2", input: jobs))
    expect run.exit_code == 0
    expect run.stdout.lines().sorted()
      == [complete(1, "abcde"), complete(2, "cdab"), complete(3, "edf")]
    expect keeps_quota(since.outgoing_calls("POST").map(call => call.at), 3, 2000)
  })
}

test "if nobody reads the reports, it says so and makes no more calls" {
  with_provider(() => {
    gather = start_command("--quota 1/10s")
    gather.close_output()
    gather.type_text(job("ab") + job("cd"))
    expect gather.wait_for_exit(1m) == 3 and gather.stderr().contains("reports were lost")
    expect Peers.tiles == ["ab>ab"]
  })
}

test "a call that's dropped because the reports are lost isn't blamed on the provider" {
  with_provider(() => {
    set_peer("provider", :stall)
    gather = start_command(usual)
    gather.close_output()
    gather.type_text(job("ab", within: 1) + job("cd"))
    expect gather.wait_for_exit(2s) == 3
    expect gather.stderr().lines() is [message] and message.starts_with("gather: reports were lost")
  })
}

// ## Stopping

test "a stop lets running calls finish, starts no more, and names the unfinished routes" {
  signal = each(unix.SignalKind.int, :term, :hup)
  has_more_input = each(false, true)
  with_provider(() => {
    set_peer("provider", :slow(2s))
    gather = start_command(usual + " --concurrency 2")
    gather.type_text(job("ab") + job("cdef") + job("gh"))
    if not has_more_input { gather.close_input() }
    wait(1s)
    gather.signal(signal)

    expect gather.wait_for_exit(1500ms) == Int(signal.exit_code())
    expect gather.stdout().lines() == [
      complete(1, "ab"),
      unfinished("stopped", 2, "cdef", 12),
      unfinished("stopped", 3, "gh", 4),
    ]
    expect gather.stderr().contains("1 complete, 2 unfinished") and Peers.tiles.size == 2
  })
}

test "a stop cancels the calls that outlast the grace period" {
  with_provider(() => {
    set_peer("provider", :stall)
    gather = start_command(usual + " --grace 3s --timeout 1h", piped_input: job("ab").bytes)
    wait(1s)
    gather.signal(:term)
    expect gather.wait_for_exit(2500ms) is none
    expect gather.wait_for_exit(1s) == 143
    expect gather.stdout().lines() == [unfinished("stopped", 1, "ab", 4)]
  })
}

test "a stop doesn't wait for the quota" {
  with_provider(() => {
    gather = start_command("--quota 1/1d --tile-size 2", piped_input: job("abc").bytes)
    wait(1s)
    gather.signal(:term)
    expect gather.wait_for_exit(500ms) == 143
    expect gather.stdout().lines() == [unfinished("stopped", 1, "abc", 5)]
  })
}

// ## Generated runs

type Road = ab | ba | abc | cdab | de | az
type FewSeconds = Int where 0 <= it <= 5
type Mood = well | slow | stalled | dropping | broken | busy
type Event = job(Road, patience: FewSeconds) | bad_line | mood(Mood) | pass(FewSeconds)
type Events = List<Event> where it.size <= 12

// A line of input, and the time by which it must have its report.
data Owed { letters: Text?, due: MonotonicTime }
data Printed is Json { status: Text, line: Int }

// The time that the simulated machine may take to pass a job in and its report out.
const delivery_time = 100ms

fn set_mood(mood: Mood) {
  set_peer("provider", match mood {
    :well => :ok
    :slow => :slow(1500ms)
    :stalled => :stall
    :dropping => :drop
    :broken => :status(500)
    :busy => :status(429)
  })
}

// No line has two reports, each that's due has one, and each complete table is the true one.
fn check_reports(output: Str, owed: [Owed]) {
  var reported = Set<Int>()
  for text in output.lines() {
    report = json.try_decode<Printed>(text) else panic("each line is a report")
    expect reported.add(report.line)
    letters = owed[report.line - 1].letters
    expect (report.status == "rejected") == (letters is none)
    if report.status == "complete" { expect text == complete(report.line, letters else "") }
    if report.status == "failed" { expect letters == "az" }
    if report.status == "expired" { expect owed[report.line - 1].due <= Clock.monotonic() }
  }

  for at, line in owed {
    if line.due + delivery_time <= Clock.monotonic() { expect reported.has(at + 1) }
  }
}

test "in any run, each job has one true report by its deadline, and the quotas hold" (
  events: Events,
  is_stopped: Bool,
) {
  with_provider(() => {
    since = checkpoint()
    quotas = "--quota 3/1s --quota 5/4s --quota 8/15s"
    gather = start_command("{quotas} --tile-size 2 --concurrency 3 --timeout 2s --grace 1s")
    var owed = List<Owed>()
    for event in [Event.job(:abc, 5)] + events {
      match event {
        :job(road, patience) => {
          owed.push(Owed { letters: road.name, due: Clock.monotonic() + 3s * patience })
          gather.type_text(job(road.name, within: 3 * patience))
        }
        :bad_line => {
          owed.push(Owed { letters: none, due: Clock.monotonic() })
          gather.type_text("[]\n")
        }
        :mood(mood) => set_mood(mood)
        :pass(seconds) => wait(delivery_time + 1s * seconds)
      }

      check_reports(gather.stdout(), owed)
    }

    wait(delivery_time)
    if is_stopped { gather.signal(:term) } else { gather.close_input() }
    exit_code = gather.wait_for_exit(delivery_time + if is_stopped { 1s } else { 15s })

    reports = gather.stdout().lines()
    all_complete = reports.all(report => report.contains(`"complete"`))
    expect exit_code == if is_stopped { 143 } else if all_complete { 0 } else { 1 }
    expect reports.size == owed.size
    check_reports(gather.stdout(), owed)

    times = since.outgoing_calls("POST").map(call => call.at)
    expect keeps_quota(times, 3, 1000) and keeps_quota(times, 5, 4000)
    expect keeps_quota(times, 8, 15_000)
  })
}
