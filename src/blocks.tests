import random

// Each letter is a stop.
fn stops(letters: Str) -> List<Stop> { letters.char_list().map(letter => "{letter}") }

fn Blocks.spell(self, ids: [BlockId]) -> Text { ids.map(id => @by_id[id].stops.join("")).join(" ") }

test "a route reuses the blocks that it has every stop of" {
  var blocks = Blocks.new(3)
  first = blocks.cut(stops("ihgfedcba"))
  second = blocks.cut(stops("abzdefghi"))
  expect blocks.spell(first) == "abc def ghi"
  expect blocks.spell(second) == "def ghi abz"
  expect second[..2] == first[1..]
}

test "a small block isn't reused if that would take more tiles" {
  var blocks = Blocks.new(3)
  _ = blocks.cut(stops("a"))
  full = blocks.cut(stops("abc"))
  roomy = blocks.cut(stops("axyz"))
  expect blocks.spell(full) == "abc"
  expect blocks.spell(roomy) == "a xyz"
}

test "a route is cut so that a later one can reuse its blocks" {
  routes = [stops("abcdefghi"), stops("bdfhixyz")]
  partners = find_partners(routes)
  var blocks = Blocks.new(3)
  first = blocks.cut(routes[0], partners[0])
  second = blocks.cut(routes[1], partners[1])
  expect blocks.spell(first) == "bdf ace ghi"
  expect blocks.spell(second) == "bdf hix yz"
}

test "a route doesn't look at every block that has its depot" {
  var blocks = Blocks.new(2)
  for n in 0..100 { _ = blocks.cut(["depot", "street {n}"]) }

  // Those are the blocks at the root of the index, and under the depot.
  expect blocks.index.candidates(Set.of(stops("xyz") + ["depot"])).size == 2
}

// Cuts this many routes, and returns how many blocks another hundred like them would look at.
fn blocks_looked_at(routes: Int, depots: Int, visits: Int, customers: Int) -> Int {
  var rng = random.new(1), blocks = Blocks.new(10), looked_at = 0
  for n in 0..routes + 100 {
    var route: List<Stop> = List.filled_by(depots, depot => "depot {depot}")
    for _ in 0..visits { route.push("street {rng.below(customers)}") }
    if n < routes {
      _ = blocks.cut(route)
    } else {
      looked_at += blocks.index.candidates(Set.of(route)).size
    }
  }

  looked_at
}

test "the search for blocks grows far more slowly than the open routes" {
  depots = each(0, 1, 3)
  (visits, customers) = each((5, 50), (10, 100), (20, 500), (30, 300))
  few = blocks_looked_at(500, depots, visits, customers)
  many = blocks_looked_at(16 * 500, depots, visits, customers)
  expect many <= 8 * few
}

type Place = a | b | c | d | e | f | g
type SmallSize = Int where 1 <= it <= 4

test "the fewest tiles cover each pair once, and the same stops get the same tiles" (
  visits: List<List<Place>>,
  size: SmallSize,
) {
  var blocks = Blocks.new(size), held = List<BlockId>()
  routes = visits.map(places => stops(places.map(place => place.name).join("")))
  partners = find_partners(routes)
  for at, route in routes {
    cut = blocks.cut(route, partners[at])
    tiles = tiles_of(cut).map(id => blocks.tile(id))
    expect tiles.all(tile => tile.origins.size <= size and tile.destinations.size <= size)
    expect tiles.size == Set.of(route).size.ceil_div(size).pow(2)
    for from in route {
      for to in route {
        expect tiles.count(tile => tile.origins.has(from) and tile.destinations.has(to)) == 1
      }
    }

    again = blocks.cut(route.reversed())
    expect again == cut
    blocks.release(again)
    held.extend(cut)
  }

  blocks.release(held)
  expect blocks.is_empty()
}

test "as routes come and go, the index finds each block that a route could reuse" (
  steps: List<(List<Place>, u8?)>,
  size: SmallSize,
) {
  var blocks = Blocks.new(size), open = List<List<BlockId>>()
  for (places, leaver) in steps {
    route = Set.of(stops(places.map(place => place.name).join("")))
    reusable = blocks.by_id.keys().filter(id => route.has_all(Set.of(blocks.by_id[id].stops)))
    found = blocks.index.candidates(route)
    expect reusable.all(id => found.has(id)) and found.all(id => blocks.by_id.has(id))

    open.push(blocks.cut(route.keys()))
    if leaver is some(which) { blocks.release(open.remove(Int(which) % open.size)) }
  }

  for cut in open { blocks.release(cut) }
  expect blocks.is_empty()
}
