// How tables are cut into tiles. A route's stops are split into blocks, and each ordered pair of
// its blocks is a tile. So routes that have blocks in common have tiles in common, and a new route
// reuses the blocks of open routes where it can.
import ./tables { Stop, Tile }

pub type BlockSize = Int where it >= 1
pub type BlockId = Int

// The blocks that are a tile's origins and its destinations.
pub type TileId = (BlockId, BlockId)

// A block is looked up by just one of its stops, its `key`.
type Block { stops: List<Stop>, key: Stop, users: Int = 1 }

// The blocks that open routes are using.
pub type Blocks {
  max_size: BlockSize,
  by_id: Map<BlockId, Block> = Map(),
  by_key: Map<Stop, Set<BlockId>> = Map(),
  next_id: BlockId = 0,
}

pub fn Blocks.new(max_size: BlockSize) -> Blocks { Blocks { max_size } }

// For each stop that a later route has too, the position of the first such route.
pub type Partners = Map<Stop, Int>

// Returns the partners of each of these routes, which are about to be cut in this order.
pub fn find_partners(routes: [List<Stop>]) -> List<Partners> {
  var next_user = Partners(), found = List.filled(routes.size, Partners())
  for at, stops in reverse routes {
    for stop in stops {
      if next_user.get(stop) is some(user) { found[at][stop] = user }
    }

    for stop in stops { next_user[stop] = at }
  }

  found
}

// Splits the stops into as few blocks as can hold them. Call `release` when the route has ended.
pub fn Blocks.cut(edit self, stops: [Stop], partners: Partners = Map()) -> List<BlockId> {
  var left = Set.of(stops), chosen = List<BlockId>()
  fewest = left.size.ceil_div(@max_size)

  // The oldest come first, so that a route with the same stops as an open one makes the same
  // choices. A small block is passed over if it would cost the route more requests than it would
  // need on its own.
  for id in @keyed_in(left).sorted() {
    edit block = @by_id[id]
    if not block.stops.all(stop => left.has(stop)) { continue }
    if chosen.size + 1 + (left.size - block.stops.size).ceil_div(@max_size) > fewest { continue }

    for stop in block.stops { left.swap_remove(stop) }
    block.users += 1
    chosen.push(id)
  }

  for chunk in arrange(left.keys(), partners, @max_size).chunks(@max_size) {
    chosen.push(@add(chunk))
  }

  chosen
}

// Orders stops for chopping into blocks. Those that have the same partner come first, as far as
// they fill whole blocks, so that the partner can reuse those blocks.
fn arrange(stops: [Stop], partners: Partners, block_size: BlockSize) -> List<Stop> {
  var whole_blocks = List<Stop>(), rest = stops.filter(stop => not partners.has(stop))
  for _, group in stops
      .filter(stop => partners.has(stop))
      .sorted()
      .group_by(stop => partners[stop]) {
    split = group.size - group.size % block_size
    whole_blocks.extend(group[..split])
    rest.extend(group[split..])
  }

  whole_blocks + rest.sorted()
}

fn Blocks.keyed_in(self, stops: Set<Stop>) -> List<BlockId> {
  var ids = List<BlockId>()
  for stop in stops {
    if @by_key.get(stop) is some(found) { ids.extend(found.keys()) }
  }

  ids
}

fn Blocks.add(edit self, stops: [Stop]) -> BlockId {
  id = @next_id
  @next_id += 1

  // If a depot were the key of every route's block, each new route would have to look at them all.
  key = stops.min_by(stop => @by_key.get(stop)?.size else 0) else panic("a block has a stop")
  @by_id[id] = Block { stops, key }
  @by_key.get_or_insert(key, Set()).add(id)
  id
}

pub fn Blocks.release(edit self, ids: [BlockId]) {
  for id in ids {
    @by_id[id].users -= 1
    if @by_id[id].users == 0 { @forget(id) }
  }
}

fn Blocks.forget(edit self, id: BlockId) {
  block = @by_id.swap_remove(id) else panic("a block is kept while it has users")
  @by_key[block.key].swap_remove(id)
  if @by_key[block.key].is_empty() { @by_key.swap_remove(block.key) }
}

pub fn Blocks.is_empty(self) -> Bool { @by_id.is_empty() and @by_key.is_empty() }

pub fn Blocks.tile(self, id: TileId) -> Tile {
  Tile { origins: @by_id[id.0].stops, destinations: @by_id[id.1].stops }
}

// Both (a, b) and (b, a) are tiles, since a return trip may take longer.
pub fn tiles_of(blocks: [BlockId]) -> List<TileId> {
  blocks.flat_map(origins => blocks.map(destinations => (origins, destinations)))
}
