// A route's table of travel times, and the tiles that fill it in.

// Whatever the provider knows a place by, such as an address. Two stops are the same only if they
// are spelled the same.
pub type Stop = Text where not it.is_empty(), "can't be empty"
pub type Seconds = u32

// The origins and destinations of one request.
pub data Tile { origins: List<Stop>, destinations: List<Stop> }

// The provider's answer for a tile, with a row for each origin and a column for each destination.
// A cell is none if the provider has no time for that pair.
pub type Answer { pub readonly tile: Tile, pub readonly seconds: List<List<Seconds?>> }
  claim @seconds.size == @tile.origins.size
  claim every row in @seconds { row.size == @tile.destinations.size }

// Returns none unless the rows have the tile's shape.
pub fn Answer.of(take tile: Tile, take seconds: List<List<Seconds?>>) -> Answer? {
  claim if result is some(answer) { answer.tile == old tile and answer.seconds == old seconds }

  if seconds.size != tile.origins.size { return none }
  if seconds.any(row => row.size != tile.destinations.size) { return none }
  Answer { tile, seconds }
}

pub spec fn Answer.time(self, origin: Stop, destination: Stop) -> Seconds? {
  row = @tile.origins.find(origin) else return none
  column = @tile.destinations.find(destination) else return none
  @seconds[row][column]
}

// Returns a pair of these stops for which the provider has no time, if there is one.
pub fn Answer.gap_among(self, stops: [Stop]) -> (Stop, Stop)? {
  for row, origin in @tile.origins {
    for column, destination in @tile.destinations {
      if @seconds[row][column] is none and stops.has(origin) and stops.has(destination) {
        return (origin, destination)
      }
    }
  }

  none
}

// `cells[i][j]` is the time from `stops[i]` to `stops[j]`. A stop may be listed more than once.
pub type Table { pub readonly stops: List<Stop>, pub readonly cells: List<List<Seconds?>> }
  claim @cells.size == @stops.size
  claim every row in @cells { row.size == @stops.size }

pub fn Table.new(take stops: List<Stop>) -> Table {
  claim result.stops == old stops
  claim every row in result.cells {
    every cell in row { cell is none }
  }

  empty_row: List<Seconds?> = List.filled(stops.size, none)
  Table { cells: List.filled(stops.size, empty_row), stops }
}

pub fn Table.record(edit self, answer: Answer) {
  claim @stops == old @stops

  // A pair gets the answer's time for that very direction, or else stays as it was.
  claim every i in 0..@stops.size {
    every j in 0..@stops.size {
      @cells[i][j] == (answer.time(@stops[i], @stops[j]) else (old @cells)[i][j])
    }
  }

  columns = @stops.map(stop => answer.tile.destinations.find(stop))
  for i, origin in @stops {
    invariant @cells[i..] == (old @cells)[i..]
    invariant every done in 0..i {
      every j in 0..@stops.size {
        @cells[done][j] == (answer.time(@stops[done], @stops[j]) else (old @cells)[done][j])
      }
    }

    if answer.tile.origins.find(origin) is some(row) {
      fill_row(edit @cells[i], columns, answer.seconds[row])
    }
  }
}

// `columns` says where each cell's destination is in `times`, if it's there at all.
fn fill_row(edit cells: [Seconds?], columns: [Int?], times: [Seconds?]) {
  proved require columns.size == cells.size
  proved require every place in columns {
    if place is some(column) { 0 <= column < times.size }
  }

  claim every j in 0..columns.size {
    cells[j]
      == if columns[j] is some(column) and times[column] is some(time) {
        time
      } else {
        (old cells)[j]
      }
  }

  for j, place in columns {
    if place is some(column) and times[column] is some(time) { cells[j] = time }
  }
}

pub fn Table.missing_pairs(self) -> Int { @cells.sum(row => row.count(cell => cell is none)) }

// Returns the times, or none if any pair lacks one.
pub fn Table.complete_rows(self) -> List<List<Seconds>>? {
  claim (result is not none) == @cells.all(row => row.all(cell => cell is not none))
  claim if result is some(rows) {
    rows.size == @stops.size and every i in 0..@stops.size {
      rows[i].size == @stops.size and every j in 0..@stops.size { @cells[i][j] == rows[i][j] }
    }
  }

  var rows = List<List<Seconds>>()
  for row in @cells { rows.push(try complete_row(row)) }
  rows
}

fn complete_row(cells: [Seconds?]) -> List<Seconds>? {
  var times = List<Seconds>()
  for cell in cells { times.push(try cell) }
  times
}
