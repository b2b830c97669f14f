// How tables are cut into tiles. A route's stops are split into blocks, and each ordered pair of
// its blocks is a tile. So routes that have blocks in common have tiles in common, and a new route
// reuses the blocks of open routes where it can.
import ./tables { Stop, Tile }

pub type BlockSize = Int where it >= 1
pub type BlockId = Int

// The blocks that are a tile's origins and its destinations.
pub type TileId = (BlockId, BlockId)

type Block { stops: List<Stop>, users: Int = 1 }

// The blocks that open routes are using.
pub type Blocks {
  max_size: BlockSize,
  by_id: Map<BlockId, Block> = Map(),
  index: Index = Index {},
  next_id: BlockId = 0,
}

pub fn Blocks.new(max_size: BlockSize) -> Blocks { Blocks { max_size } }

// For each stop that a later route has too, the position of the first such route.
pub type Partners = Map<Stop, Int>

// Returns the partners of each of these routes, which are about to be cut in this order.
pub fn find_partners(routes: [List<Stop>]) -> List<Partners> {
  var next_user = Partners(), found = List.filled(routes.size, Partners())
  for at, stops in reverse routes {
    for stop in stops {
      if next_user.get(stop) is some(user) { found[at][stop] = user }
    }

    for stop in stops { next_user[stop] = at }
  }

  found
}

// Splits the stops into as few blocks as can hold them. Call `release` when the route has ended.
pub fn Blocks.cut(edit self, stops: [Stop], partners: Partners = Map()) -> List<BlockId> {
  var left = Set.of(stops), chosen = List<BlockId>()
  fewest = left.size.ceil_div(@max_size)

  // The oldest come first, so that a route with the same stops as an open one makes the same
  // choices. A small block is passed over if it would cost the route more requests than it would
  // need on its own.
  for id in @index.candidates(left).sorted() {
    edit block = @by_id[id]
    if not block.stops.all(stop => left.has(stop)) { continue }
    if chosen.size + 1 + (left.size - block.stops.size).ceil_div(@max_size) > fewest { continue }

    for stop in block.stops { left.swap_remove(stop) }
    block.users += 1
    chosen.push(id)
  }

  for chunk in arrange(left.keys(), partners, @max_size).chunks(@max_size) {
    chosen.push(@add(chunk))
  }

  chosen
}

// Orders stops for chopping into blocks. Those that have the same partner come first, as far as
// they fill whole blocks, so that the partner can reuse those blocks.
fn arrange(stops: [Stop], partners: Partners, block_size: BlockSize) -> List<Stop> {
  var whole_blocks = List<Stop>(), rest = stops.filter(stop => not partners.has(stop))
  for _, group in stops
      .filter(stop => partners.has(stop))
      .sorted()
      .group_by(stop => partners[stop]) {
    split = group.size - group.size % block_size
    whole_blocks.extend(group[..split])
    rest.extend(group[split..])
  }

  whole_blocks + rest.sorted()
}

fn Blocks.add(edit self, stops: [Stop]) -> BlockId {
  id = @next_id
  @next_id += 1
  @by_id[id] = Block { stops }
  @index.add(id, stops)
  id
}

pub fn Blocks.release(edit self, ids: [BlockId]) {
  for id in ids {
    @by_id[id].users -= 1
    if @by_id[id].users == 0 { @forget(id) }
  }
}

fn Blocks.forget(edit self, id: BlockId) {
  block = @by_id.swap_remove(id) else panic("a block is kept while it has users")
  @index.remove(id, block.stops)
}

pub fn Blocks.is_empty(self) -> Bool { @by_id.is_empty() and @index.is_empty() }

pub fn Blocks.tile(self, id: TileId) -> Tile {
  Tile { origins: @by_id[id.0].stops, destinations: @by_id[id.1].stops }
}

// Both (a, b) and (b, a) are tiles, since a return trip may take longer.
pub fn tiles_of(blocks: [BlockId]) -> List<TileId> {
  blocks.flat_map(origins => blocks.map(destinations => (origins, destinations)))
}

// A tree that finds the blocks that a route might reuse. A block's stops spell out a path, and it's
// filed at the first free node along it. A search only follows the route's own stops, so it meets
// few other blocks, even if each of those stops is in thousands.
type Index { ids: List<BlockId> = [], branches: Map<Stop, Index> = Map() }

fn Index.is_empty(self) -> Bool { @ids.is_empty() and @branches.is_empty() }

fn Index.add(edit self, id: BlockId, path: [Stop]) {
  // allow(deep-input): each level takes another open route with a longer block, so their tables
  // would fill the memory long before this filled the stack.
  if @ids.is_empty() or path.is_empty() {
    @ids.push(id)
  } else {
    @branches.get_or_insert(path[0], Index {}).add(id, path[1..])
  }
}

fn Index.remove(edit self, id: BlockId, path: [Stop]) {
  if @ids.find(id) is some(at) {
    @ids.swap_remove(at)
  } else {
    @branches[path[0]].remove(id, path[1..])
    if @branches[path[0]].is_empty() { @branches.swap_remove(path[0]) }
  }
}

// Returns every block that has only these stops, and some that have others too.
fn Index.candidates(self, stops: Set<Stop>) -> List<BlockId> {
  var found = copy @ids

  // Either loop finds the same branches, so this takes the shorter.
  if @branches.size < stops.size {
    for stop, branch in @branches {
      if stops.has(stop) { found.append(branch.candidates(stops)) }
    }
  } else {
    for stop in stops {
      if @branches.get(stop) is some(branch) { found.append(branch.candidates(stops)) }
    }
  }

  found
}
