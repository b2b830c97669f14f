// These tests run the real main against a fake provider, on a simulated network and clock.
import json { Json }
import server/scenarios {
  CommandResult, FakeResponse, PeerRequest, Peers, peer_address, run_command,
}

with scenarios

// ## The fake provider

data Asked is Json { origins: List<Text>, destinations: List<Text> }

// `tiles` has each request that has arrived, as in "ab>cd".
shared type FakeProvider { tiles: List<Text> = [] }

FakeProvider is Peers {
  fn respond(edit self, request: PeerRequest) -> FakeResponse {
    expect request.route == ["POST", "matrix"]
    if request.header("authorization") != "Bearer placeholder-token" {
      return FakeResponse { status: 401 }
    }

    asked = json.try_decode<Asked>(request.body) else panic("the request isn't a tile")
    @tiles.push("{asked.origins.join("")}>{asked.destinations.join("")}")
    FakeResponse { body: "\{\"seconds\":{true_times(asked.origins, asked.destinations)}}" }
  }
}

with Peers = FakeProvider {}

// Each stop is a letter. From a to b takes 102 seconds, and the way back 201. No road leads to z.
fn true_times(origins: [Text], destinations: [Text]) -> Text {
  json.encode(origins.map(from => destinations.map(to => {
    if to == "z" { none } else { some(Int(from[0] - 96) * 100 + to[0] - 96) }
  })))
}

// ## Running the command

fn with_provider(scene: fn()) {
  variables: [Str] = ["PROVIDER_URL={peer_address("provider")}", "PROVIDER_TOKEN=placeholder-token"]
  scenarios.run(main, autostart: false, settings: variables, scene)
}

fn stops(letters: Str) -> List<Text> { letters.char_list().map(letter => "{letter}") }

// A job's id is its stops.
fn job(letters: Str, within: Int = 3600) -> Text {
  "\{\"id\":\"{letters}\",\"stops\":{json.encode(stops(letters))},\"within\":{within}}\n"
}

fn complete(line: Int, letters: Str) -> Text {
  route = stops(letters)
  "\{\"status\":\"complete\",\"line\":{line},\"id\":\"{letters}\","
    + "\"stops\":{json.encode(route)},\"seconds\":{true_times(route, route)}}"
}

const usual = "--quota 100/1s --tile-size 2"

// ## Tests

test "a table is gathered in tiles, and each direction has its own time" {
  with_provider(() => {
    expect run_command(usual, input: `{"id":"north","stops":["c","a","b"],"within":60}`)
      == CommandResult {
        stdout: `{"status":"complete","line":1,"id":"north","stops":["c","a","b"],`
          + `"seconds":[[303,301,302],[103,101,102],[203,201,202]]}`
          + "\n",
      }

    expect Peers.tiles.sorted() == ["ab>ab", "ab>c", "c>ab", "c>c"]
  })
}

test "routes share the tiles that they have in common" {
  with_provider(() => {
    run = run_command(usual, input: job("abcd") + job("dcba") + job("cde"))
    expect run.stdout.lines().sorted()
      == [complete(1, "abcd"), complete(2, "dcba"), complete(3, "cde")]
    expect Peers.tiles.sorted() == ["ab>ab", "ab>cd", "cd>ab", "cd>cd", "cd>e", "e>cd", "e>e"]
  })
}

test "a bad line, or a pair with no time, costs only its own route" {
  with_provider(() => {
    run = run_command(usual + " --concurrency 1", input: "[]\n\n" + job("abz") + job("ab"))
    expect run.exit_code == 1 and run.stderr == "gather: 1 complete, 2 unfinished\n"
    expect run.stdout.lines() == [
      `{"status":"rejected","line":1,"reason":"must be an object"}`,
      complete(4, "ab"),
      `{"status":"failed","line":3,"id":"abz","missing_pairs":5,`
        + `"reason":"the provider has no time from \"a\" to \"z\""}`,
    ]
  })
}

test "no jobs need no calls" {
  with_provider(() => {
    expect run_command(usual) == CommandResult {} and Peers.tiles.is_empty()
  })
}

test "bad options and settings are refused" {
  arguments = each(
    "",
    "--quota 0/1s",
    "--quota 1/1s --tile-size 0",
    "--quota 1/1s --concurrency 0",
    "--quota 1/1s --timeout 0s",
    "PROVIDER_URL= --quota 1/1s",
  )
  with_provider(() => {
    expect run_command(arguments, input: job("ab")).exit_code == 2 and Peers.tiles.is_empty()
  })
}
