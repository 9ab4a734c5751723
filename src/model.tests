// A slow, plain version of the rules, on a ten-by-ten grid. It calls none of the library's code.

import ./board { Position, Side }

pub data Outcome { route: List<Int>, removed: List<Int>, after: Position }

data Cell { row: Int, column: Int }
data Stone { side: Side, is_king: Bool }

type Grid = Map<Cell, Stone>

// The dark cells in reading order, so square n is at index n - 1.
const cells = dark_cells()

fn dark_cells() -> List<Cell> {
  var found = List<Cell>()
  for row in 0..10 {
    for column in 0..10 {
      if (row + column) % 2 == 1 { found.push(Cell { row, column }) }
    }
  }

  found
}

fn number(cell: Cell) -> Int { (cells.find(cell) else panic("a light cell")) + 1 }

// Returns every legal route, with what it removes and the position that it leaves.
pub fn outcomes(position: Position) -> List<Outcome> {
  grid = to_grid(position)
  var captures = List<Outcome>(), steps = List<Outcome>()
  for from, stone in grid {
    if stone.side != position.turn { continue }
    var others = copy grid
    _ = others.swap_remove(from)
    captures += captures_after(others, stone, [from], [])
    for to in cells {
      if can_step(others, stone, from, to) { steps.push(finish(others, stone, [from, to], [])) }
    }
  }

  most = captures.map(capture => capture.removed.size).max() else return steps
  captures.filter(capture => capture.removed.size == most)
}

// Returns whether leaving out some of a route's stops, but not its ends, gives these squares.
pub fn abbreviates(squares: [Int], route: [Int]) -> Bool {
  if squares.size < 2 or squares[0] != route[0] or squares.last() != route.last() { return false }
  var rest = route[1..route.size - 1]
  for stop in squares[1..squares.size - 1] {
    rest = rest[(rest.find(stop) else return false) + 1..]
  }

  true
}

fn can_step(others: Grid, stone: Stone, from: Cell, to: Cell) -> Bool {
  passed = cells_between(from, to) else return false
  forward = if stone.side == :white { -1 } else { 1 }
  (stone.is_king or to.row == from.row + forward)
    and not others.has(to)
    and not passed.any(cell => others.has(cell))
}

fn captures_after(others: Grid, stone: Stone, route: [Cell], jumped: [Cell]) -> List<Outcome> {
  var found = List<Outcome>()
  for to in cells {
    passed = cells_between(route[route.size - 1], to) else continue
    [victim] = passed.filter(cell => others.has(cell)) else continue
    if others.has(to) or others[victim].side == stone.side or jumped.has(victim) { continue }
    if not stone.is_king and passed.size != 1 { continue }
    found.push(finish(others, stone, route + [to], jumped + [victim]))
    found += captures_after(others, stone, route + [to], jumped + [victim])
  }

  found
}

// Returns none unless the two are different cells on one diagonal.
fn cells_between(a: Cell, b: Cell) -> List<Cell>? {
  (rows, columns) = (b.row - a.row, b.column - a.column)
  if rows == 0 or rows.abs() != columns.abs() { return none }
  var passed = List<Cell>()
  for i in 1..rows.abs() {
    passed.push(Cell { row: a.row + i * rows.sign(), column: a.column + i * columns.sign() })
  }

  passed
}

fn finish(others: Grid, stone: Stone, route: [Cell], jumped: [Cell]) -> Outcome {
  last = route[route.size - 1]
  far_row = if stone.side == :white { 0 } else { 9 }
  var grid = copy others
  for cell in jumped { _ = grid.swap_remove(cell) }
  grid[last] = Stone { ..stone, is_king: stone.is_king or last.row == far_row }
  after = to_position(grid, if stone.side == :white { :black } else { :white })
  Outcome { route: route.map(number), removed: jumped.map(number).sorted(), after }
}

fn to_grid(position: Position) -> Grid {
  var grid = Map<Cell, Stone>()
  for index, cell in cells {
    bit = u64(2).pow(index + 1)
    is_king = (position.kings & bit) != 0
    if (position.white & bit) != 0 { grid[cell] = Stone { side: :white, is_king } }
    if (position.black & bit) != 0 { grid[cell] = Stone { side: :black, is_king } }
  }

  grid
}

fn to_position(grid: Grid, turn: Side) -> Position {
  var white = u64(0), black = u64(0), kings = u64(0)
  for cell, stone in grid {
    bit = u64(2).pow(number(cell))
    if stone.side == :white { white += bit } else { black += bit }
    if stone.is_king { kings += bit }
  }

  Position { white, black, kings, turn }
}
