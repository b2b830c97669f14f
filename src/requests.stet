// The requests that routes are waiting on: one for each tile, however many routes need it. A
// request lasts until it's settled or its last route leaves, and makes one call at a time.
import backoff
import sorted { SortedMap, SortedSet }
import ./blocks { TileId }

const first_retry_delay = 500ms
const longest_retry_delay = 30s

// A route, known by the input line that its job came from. The most urgent one sorts first.
pub data Waiter { deadline: MonotonicTime, line: Int }

pub Waiter is Ordered

// One attempt at a request. A canceled call may still be winding down when its tile is requested
// again, so the tile alone doesn't identify it.
pub data CallId { tile: TileId, number: Int }

type State = ready | calling(number: Int) | backing_off(until: MonotonicTime)

type Request {
  waiters: SortedMap<Waiter, ()>,  // The prover knows more about a SortedMap than a SortedSet.
  state: State = :ready,
  failures: Int = 0,
  last_failure: Text? = none,
}

// `ready` and `backing_off` list the requests in those states, in the order of their turns.
pub type Requests {
  by_tile: Map<TileId, Request> = Map(),
  ready: SortedSet<(Waiter, TileId)> = SortedSet.new(),
  backing_off: SortedSet<(MonotonicTime, TileId)> = SortedSet.new(),
  calls_made: Int = 0,
}
  // No request goes on with nobody waiting.
  claim every _, request in @by_tile {
    request.waiters.is_valid() and not request.waiters.is_empty()
  }

pub fn Requests.new() -> Requests { Requests {} }

pub spec fn Requests.has_waiter(self, tile: TileId, waiter: Waiter) -> Bool {
  @by_tile.get(tile) is some(request) and request.waiters.has(waiter)
}

// A call is canceled as soon as this is false.
pub fn Requests.is_wanted(self, call: CallId) -> Bool {
  @by_tile.get(call.tile) is some(request) and request.state == :calling(call.number)
}

pub fn Requests.join(edit self, tile: TileId, waiter: Waiter) {
  claim every other_tile: TileId, other: Waiter {
    @has_waiter(other_tile, other)
      == ((old self).has_waiter(other_tile, other) or (other_tile == tile and other == waiter))
  }

  // A call that's under way is shared, and not replaced.
  claim every call: CallId { @is_wanted(call) == (old self).is_wanted(call) }

  @unlist(tile)
  if edit @by_tile.get(tile) is some(request) {
    _ = request.waiters.put(waiter, ())
  } else {
    var waiters = SortedMap<Waiter, ()>.new()
    _ = waiters.put(waiter, ())
    @by_tile[tile] = Request { waiters }
  }

  @list(tile)
}

pub fn Requests.leave(edit self, tile: TileId, waiter: Waiter) {
  claim every other_tile: TileId, other: Waiter {
    @has_waiter(other_tile, other)
      == ((old self).has_waiter(other_tile, other) and not (other_tile == tile and other == waiter))
  }

  // A call is never canceled while anyone is waiting on it.
  claim every call: CallId, other: Waiter {
    if (old self).is_wanted(call) and @has_waiter(call.tile, other) { @is_wanted(call) }
  }

  @unlist(tile)
  _ = @by_tile[tile].waiters.remove(waiter)
  if @by_tile[tile].waiters.is_empty() { @by_tile.swap_remove(tile) }
  @list(tile)
}

// Returns how long it is until a request is ready for a call.
pub fn Requests.delay(self, now: MonotonicTime) -> Duration {
  if not @ready.is_empty() { return 0s }
  (until, _) = @backing_off.first() else return forever
  max(until - now, 0s)
}

// Starts a call for the most urgent route that has a request ready.
pub fn Requests.start(edit self, now: MonotonicTime) -> CallId {
  require @delay(now) == 0s

  while @backing_off.first() is some((until, due)) and until <= now { @set_state(due, :ready) }

  (_, tile) = @ready.first() else panic("a request is ready when there's no delay")
  @calls_made += 1
  @set_state(tile, :calling(@calls_made))
  CallId { tile, number: @calls_made }
}

// Records that a call failed, and returns how long its request now backs off.
pub fn Requests.retry(edit self, call: CallId, reason: Str, now: MonotonicTime) -> Duration {
  require @is_wanted(call)

  @by_tile[call.tile].failures += 1
  @by_tile[call.tile].last_failure = reason
  delay = backoff.delay_after(@by_tile[call.tile].failures, first_retry_delay, longest_retry_delay)
  @set_state(call.tile, :backing_off(now + delay))
  delay
}

// Ends a request that has its final answer, and returns the routes that were waiting for it.
pub fn Requests.settle(edit self, call: CallId) -> List<Waiter> {
  require @is_wanted(call)

  request = @by_tile.swap_remove(call.tile) else panic("a wanted call has a request")
  request.waiters.keys()
}

pub fn Requests.last_failure(self, tile: TileId) -> Text? { @by_tile[tile].last_failure }

pub fn Requests.is_empty(self) -> Bool {
  @by_tile.is_empty() and @ready.is_empty() and @backing_off.is_empty()
}

fn Requests.set_state(edit self, tile: TileId, state: State) {
  @unlist(tile)
  @by_tile[tile].state = state
  @list(tile)
}

// A request's place in line depends on its state and its waiters. So it's unlisted before either
// one changes, and listed again afterward.
fn Requests.unlist(edit self, tile: TileId) {
  request = @by_tile.get(tile) else return
  match request.state {
    :ready => _ = @ready.remove((request.most_urgent(), tile))
    :backing_off(until) => _ = @backing_off.remove((until, tile))
    :calling(_) => {}
  }
}

fn Requests.list(edit self, tile: TileId) {
  request = @by_tile.get(tile) else return
  match request.state {
    :ready => _ = @ready.add((request.most_urgent(), tile))
    :backing_off(until) => _ = @backing_off.add((until, tile))
    :calling(_) => {}
  }
}

fn Request.most_urgent(self) -> Waiter {
  @waiters.first()?.key else panic("a request has a waiter")
}
