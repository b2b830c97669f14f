// The requests that routes are waiting on: one for each tile, however many routes need it. A
// request lasts until it's settled or its last route leaves, and makes one call at a time.
import backoff
import sorted { SortedMap }
import ./blocks { TileId }

const first_retry_delay = 500ms
const longest_retry_delay = 30s

// A route, known by the input line that its job came from. The most urgent one sorts first.
pub data Waiter { deadline: MonotonicTime, line: Int }

pub Waiter is Ordered

// One attempt at a request. A canceled call may still be winding down when its tile is requested
// again, so the tile alone doesn't identify it.
pub data CallId { tile: TileId, number: Int }

type State = ready | calling(number: Int) | backing_off(until: MonotonicTime)

type Request {
  waiters: SortedMap<Waiter, ()>,  // The prover knows more about a SortedMap than a SortedSet.
  state: State = :ready,
  failures: Int = 0,
  last_failure: Text? = none,
}

// When a request gets its next call: as soon as its most urgent route is next, or after a time.
type Turn = ready_for(Waiter) | at(MonotonicTime)

// The requests that are ready and those that are backing off, in the order of their turns.
type Turns {
  ready: SortedMap<(Waiter, TileId), ()> = SortedMap.new(),
  backing_off: SortedMap<(MonotonicTime, TileId), ()> = SortedMap.new(),
}
  claim @ready.is_valid() and @backing_off.is_valid()

pub type Requests {
  by_tile: Map<TileId, Request> = Map(),
  turns: Turns = Turns {},
  pub readonly calls_made: Int = 0,
}
  // No request goes on with nobody waiting.
  claim every _, request in @by_tile {
    request.waiters.is_valid() and not request.waiters.is_empty()
  }

  // A request has one turn coming, unless its call is under way. Then it has none.
  claim every tile: TileId, turn: Turn {
    @turns.has(tile, turn) == (@by_tile.get(tile) is some(request) and request.turn() == turn)
  }

  claim every _, request in @by_tile {
    if request.state is :calling(number) { number <= @calls_made }
  }

  // A call that has ended or been canceled is never wanted again.
  claim every pub method { @revives_no_call(old self) }

pub spec fn Requests.revives_no_call(self, before: Requests) -> Bool {
  @calls_made >= before.calls_made and every call: CallId {
    if @is_wanted(call) { before.is_wanted(call) or call.number > before.calls_made }
  }
}

pub fn Requests.new() -> Requests {
  claim every tile: TileId, waiter: Waiter { not result.has_waiter(tile, waiter) }

  Requests {}
}

pub spec fn Requests.has_waiter(self, tile: TileId, waiter: Waiter) -> Bool {
  @by_tile.get(tile) is some(request) and request.waiters.has(waiter)
}

pub spec fn Requests.has_same_waiters(self, other: Requests) -> Bool {
  every tile: TileId, waiter: Waiter { @has_waiter(tile, waiter) == other.has_waiter(tile, waiter) }
}

// A call is canceled as soon as this is false.
pub fn Requests.is_wanted(self, call: CallId) -> Bool {
  claim if result {
    @by_tile[call.tile].waiters.first() is some(first) and @has_waiter(call.tile, first.key)
  }

  @by_tile.get(call.tile) is some(request) and request.state == :calling(call.number)
}

pub fn Requests.join(edit self, tile: TileId, waiter: Waiter) {
  claim every other_tile: TileId, other: Waiter {
    @has_waiter(other_tile, other)
      == ((old self).has_waiter(other_tile, other) or (other_tile == tile and other == waiter))
  }

  // A call that's under way is shared, and not replaced.
  claim every call: CallId { @is_wanted(call) == (old self).is_wanted(call) }

  if edit @by_tile.get(tile) is some(request) {
    @turns.remove(tile, request.turn())
    _ = request.waiters.put(waiter, ())
  } else {
    var waiters = SortedMap<Waiter, ()>.new()
    _ = waiters.put(waiter, ())
    @by_tile[tile] = Request { waiters }
  }

  @turns.add(tile, @by_tile[tile].turn())
}

pub fn Requests.leave(edit self, tile: TileId, waiter: Waiter) {
  claim every other_tile: TileId, other: Waiter {
    @has_waiter(other_tile, other)
      == ((old self).has_waiter(other_tile, other) and not (other_tile == tile and other == waiter))
  }

  // A call is never canceled while anyone is waiting on it.
  claim every call: CallId, other: Waiter {
    if (old self).is_wanted(call) and @has_waiter(call.tile, other) { @is_wanted(call) }
  }

  edit request = @by_tile[tile]
  @turns.remove(tile, request.turn())
  _ = request.waiters.remove(waiter)
  if request.waiters.is_empty() {
    @by_tile.swap_remove(tile)
  } else {
    @turns.add(tile, request.turn())
  }
}

pub fn Requests.join_all(edit self, tiles: Set<TileId>, waiter: Waiter) {
  claim every tile: TileId, other: Waiter {
    @has_waiter(tile, other)
      == ((old self).has_waiter(tile, other) or (tiles.has(tile) and other == waiter))
  }

  claim every call: CallId { @is_wanted(call) == (old self).is_wanted(call) }

  for joined in tiles {
    invariant every tile: TileId, other: Waiter {
      is_done = tiles.has(tile) and not _rest.has(tile)
      @has_waiter(tile, other)
        == ((old self).has_waiter(tile, other) or (is_done and other == waiter))
    }

    @join(joined, waiter)
  }
}

pub fn Requests.leave_all(edit self, tiles: Set<TileId>, waiter: Waiter) {
  claim every tile: TileId, other: Waiter {
    @has_waiter(tile, other)
      == ((old self).has_waiter(tile, other) and not (tiles.has(tile) and other == waiter))
  }

  claim every call: CallId, other: Waiter {
    if (old self).is_wanted(call) and @has_waiter(call.tile, other) { @is_wanted(call) }
  }

  claim every call: CallId {
    if @is_wanted(call) { (old self).is_wanted(call) }
  }

  for left in tiles {
    invariant every tile: TileId, other: Waiter {
      is_done = tiles.has(tile) and not _rest.has(tile)
      @has_waiter(tile, other)
        == ((old self).has_waiter(tile, other) and not (is_done and other == waiter))
    }

    @leave(left, waiter)
  }
}

// Returns how long it is until a request is ready for a call.
pub fn Requests.delay(self, now: MonotonicTime) -> Duration {
  // No request is kept waiting when its turn has come.
  claim every _, request in @by_tile {
    match request.state {
      :ready => result == 0s
      :backing_off(until) => result <= max(until - now, 0s)
      :calling(_) => true
    }
  }

  prove every tile, request in @by_tile {
    if request.turn() is some(turn) { @turns.has(tile, turn) }
  }

  if not @turns.ready.is_empty() { return 0s }
  (until, _) = @turns.backing_off.first()?.key else return forever
  max(until - now, 0s)
}

// Starts a call for the most urgent route that has a request ready.
pub fn Requests.start(edit self, now: MonotonicTime) -> CallId {
  require @delay(now) == 0s
  claim @has_same_waiters(old self)
  claim every call: CallId {
    @is_wanted(call) == ((old self).is_wanted(call) or call == result)
  }

  // It's never a second call for a tile.
  claim every call: CallId {
    if (old self).is_wanted(call) { call.tile != result.tile }
  }

  while @turns.backing_off.first()?.key is some((until, due)) and until <= now {
    invariant @has_same_waiters(old self) and @calls_made == old @calls_made
    invariant every call: CallId { @is_wanted(call) == (old self).is_wanted(call) }

    prove @turns.has(due, :at(until))
    @set_state(due, :ready)
  }

  (waiter, tile) = @turns.ready.first()?.key else panic("a request is ready when there's no delay")
  prove @turns.has(tile, :ready_for(waiter))
  @calls_made += 1
  @set_state(tile, :calling(@calls_made))
  CallId { tile, number: @calls_made }
}

// Records that a call failed, and returns how long its request now backs off.
pub fn Requests.retry(edit self, call: CallId, reason: Str, now: MonotonicTime) -> Duration {
  require @is_wanted(call)
  claim @has_same_waiters(old self)
  claim every other: CallId {
    @is_wanted(other) == ((old self).is_wanted(other) and other != call)
  }

  @by_tile[call.tile].failures += 1
  @by_tile[call.tile].last_failure = reason
  delay = backoff.delay_after(@by_tile[call.tile].failures, first_retry_delay, longest_retry_delay)
  @set_state(call.tile, :backing_off(now + delay))
  delay
}

// Ends a request that has its final answer, and returns the routes that were waiting for it.
pub fn Requests.settle(edit self, call: CallId) -> List<Waiter> {
  require @is_wanted(call)
  claim every waiter: Waiter {
    result.has(waiter) == (old self).has_waiter(call.tile, waiter)
  }

  claim every tile: TileId, waiter: Waiter {
    @has_waiter(tile, waiter) == ((old self).has_waiter(tile, waiter) and tile != call.tile)
  }

  claim every other: CallId {
    @is_wanted(other) == ((old self).is_wanted(other) and other != call)
  }

  request = @by_tile.swap_remove(call.tile) else panic("a wanted call has a request")
  request.waiters.keys()
}

pub fn Requests.last_failure(self, tile: TileId) -> Text? { @by_tile[tile].last_failure }

pub fn Requests.is_empty(self) -> Bool {
  @by_tile.is_empty() and @turns.ready.is_empty() and @turns.backing_off.is_empty()
}

fn Requests.set_state(edit self, tile: TileId, state: State) {
  proved require if state is :calling(number) { number <= @calls_made }

  edit request = @by_tile[tile]
  @turns.remove(tile, request.turn())
  request.state = state
  @turns.add(tile, request.turn())
}

// A request's turn depends on its state and its waiters. So it's removed before either one changes,
// and added again afterward.
fn Turns.remove(edit self, tile: TileId, turn: Turn?) {
  claim every other_tile: TileId, other: Turn {
    @has(other_tile, other)
      == ((old self).has(other_tile, other) and not (other_tile == tile and other == turn))
  }

  match turn {
    some(:ready_for(waiter)) => _ = @ready.remove((waiter, tile))
    some(:at(time)) => _ = @backing_off.remove((time, tile))
    none => {}
  }
}

fn Turns.add(edit self, tile: TileId, turn: Turn?) {
  claim every other_tile: TileId, other: Turn {
    @has(other_tile, other)
      == ((old self).has(other_tile, other) or (other_tile == tile and other == turn))
  }

  match turn {
    some(:ready_for(waiter)) => _ = @ready.put((waiter, tile), ())
    some(:at(time)) => _ = @backing_off.put((time, tile), ())
    none => {}
  }
}

spec fn Turns.has(self, tile: TileId, turn: Turn) -> Bool {
  match turn {
    :ready_for(waiter) => @ready.has((waiter, tile))
    :at(time) => @backing_off.has((time, tile))
  }
}

fn Request.turn(self) -> Turn? {
  match @state {
    :ready => :ready_for(try @waiters.first()?.key)
    :backing_off(until) => :at(until)
    :calling(_) => none
  }
}
