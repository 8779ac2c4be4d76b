// Finds the ways to make up an amount from pieces of known prices. This is the subset sum problem,
// so a search has a limit on its work, and says whether it got to the end.

pub type Positive = Int where it > 0
pub data Piece { cents: Positive, count: Positive }
pub data Limits { ways: Positive, steps: Positive }

// Each way has a count for each piece. If `is_complete`, there are no others.
pub data Found { ways: List<List<Int>>, is_complete: Bool }

// A piece in the order of the search, with the total and the greatest common divisor of it and all
// that come after it.
data Level { position: Int, piece: Piece, reach: Int, divisor: Int }

// The counts that are being tried for one level, from the highest down to `lowest`.
data Choice { left: Int, count: Int, lowest: Int, sums_before: Int }

pub fn adds_up(pieces: [Piece], counts: [Int], target: Int) -> Bool {
  counts.size == pieces.size
    and (every at in 0..counts.size { 0 <= counts[at] <= pieces[at].count })
    and List.filled_by(counts.size, at => counts[at] * pieces[at].cents).sum() == target
}

// Returns the ways to reach `target` that `allows` accepts.
pub fn find(pieces: [Piece], target: Positive, limits: Limits, allows: fn([Int]) -> Bool) -> Found {
  claim every way in result.ways { adds_up(pieces, way, target) }

  levels = levels_of(pieces, target)
  var ways = List<List<Int>>(), path = List<Choice>()
  var sums = 0, steps = 0

  // Each is a depth and an amount that can't be made from there, whatever `allows` says.
  var dead_ends = Set<(Int, Int)>()
  if first_choice(levels, 0, target, sums) is some(choice) { path.push(choice) }

  while path.size > 0 {
    if ways.size == limits.ways or steps >= limits.steps {
      return Found { ways, is_complete: false }
    }

    steps += 1

    depth = path.size - 1
    if path[depth].count == path[depth].lowest {
      if sums == path[depth].sums_before { _ = dead_ends.add((depth, path[depth].left)) }
      path.truncate(depth)
      continue
    }

    path[depth].count -= 1
    left = path[depth].left - path[depth].count * levels[depth].piece.cents
    if left == 0 {
      sums += 1
      steps += pieces.size
      counts = counts_of(path, levels, pieces.size)
      if not adds_up(pieces, counts, target) { panic("the search reached a wrong sum") }
      if allows(counts) { ways.push(counts) }
    } else if first_choice(levels, depth + 1, left, sums) is some(choice) {
      if not dead_ends.has((depth + 1, left)) { path.push(choice) }
    }
  }

  Found { ways, is_complete: true }
}

// The dearest pieces come first, since they leave the fewest choices.
fn levels_of(pieces: [Piece], target: Int) -> List<Level> {
  positions = List.filled_by(pieces.size, at => at).filter(at => pieces[at].cents <= target)
  var levels = List<Level>(), reach = 0, divisor = 0
  for position in positions.sorted_by(at => pieces[at].cents) {
    piece = pieces[position]
    reach += piece.cents * piece.count
    divisor = divisor.gcd(piece.cents)
    levels.push(Level { position, piece, reach, divisor })
  }

  levels.reversed()
}

// Returns none if the pieces from this depth on plainly can't make `left`.
fn first_choice(levels: [Level], depth: Int, left: Int, sums: Int) -> Choice? {
  level = try levels.get(depth)
  if left > level.reach or left % level.divisor != 0 { return none }

  piece = level.piece
  later_reach = level.reach - piece.cents * piece.count
  lowest = max(left - later_reach, 0).ceil_div(piece.cents)
  highest = min(left / piece.cents, piece.count)
  if lowest > highest { return none }
  Choice { left, count: highest + 1, lowest, sums_before: sums }
}

fn counts_of(path: [Choice], levels: [Level], size: Size) -> List<Int> {
  var counts = List.filled(size, 0)
  for depth, choice in path { counts[levels[depth].position] = choice.count }
  counts
}
