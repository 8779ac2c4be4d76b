// Finds the ways to make up an amount from pieces of known prices. This is the subset sum problem,
// so a search has a limit on its work, and says whether it got to the end.

part search_proofs

pub type Positive = Int where it > 0
pub data Piece { cents: Positive, count: Positive }
pub data Limits { ways: Positive, steps: Positive }

// Each way has a count for each piece. If `is_complete`, there are no others.
pub data Found { ways: List<List<Int>>, is_complete: Bool }

// A piece in the order of the search, with the total and the greatest common divisor of it and all
// that come after it.
data Level { position: Int, piece: Piece, reach: Int, divisor: Int }

// The counts that are being tried for one level, from the highest down to `lowest`.
data Choice { left: Int, count: Int, lowest: Int, sums_before: Int }

pub spec fn is_way(pieces: [Piece], counts: [Int], target: Int) -> Bool {
  counts.size == pieces.size
    and (every at in 0..pieces.size { 0 <= counts[at] <= pieces[at].count })
    and cents_in(counts, pieces) == target
}

pub spec fn cents_in(counts: [Int], pieces: [Piece]) -> Int {
  range_list(0, pieces.size).sum(at => (counts.get(at) else 0) * pieces[at].cents)
}

// Returns the ways to reach `target` that `allows` accepts.
pub fn find(pieces: [Piece], target: Positive, limits: Limits, allows: fn([Int]) -> Bool) -> Found {
  claim every way in result.ways { is_way(pieces, way, target) and allows(way) }
  claim result.ways.all_distinct(way => way)
  claim if result.is_complete {
    every way: List<Int> {
      if is_way(pieces, way, target) and allows(way) { result.ways.has(way) }
    }
  }

  levels = levels_of(pieces, target)
  prove every way: List<Int> {
    if is_way(pieces, way, target) {
      is_affordable(way, pieces, target) and fits(way, levels) and rest(way, levels, 0) == target
    }
  } by {
    way_is_affordable(way, pieces, target)
  }

  var ways = List<List<Int>>(), path = List<Choice>()
  var sums = 0, steps = 0

  // Each is a depth and an amount that can't be made from there, whatever `allows` says.
  var dead_ends = Set<(Int, Int)>()
  if first_choice(levels, 0, target, sums) is some(choice) { path.push(choice) }

  while path.size > 0 {
    // The ways that were found are behind the search, and all the others are still ahead of it.
    invariant is_chain(path, levels, sums) and are_in_range(path, levels)
    invariant path.is_empty()
      or (path[0].left == target and every way in ways { is_behind(way, path, levels) })
    invariant ways.all_distinct(way => way)
    invariant every way: List<Int> {
      if is_way(pieces, way, target) {
        avoids(way, dead_ends, levels) and is_not_passed(way, path, levels, sums)
      }
    }

    invariant every way: List<Int> {
      if is_way(pieces, way, target) and allows(way) {
        ways.has(way) or is_ahead(way, path, levels)
      }
    }

    if ways.size == limits.ways or steps >= limits.steps {
      return Found { ways, is_complete: false }
    }

    steps += 1

    depth = path.size - 1
    if path[depth].count == path[depth].lowest {
      if sums == path[depth].sums_before { _ = dead_ends.add((depth, path[depth].left)) }
      path.truncate(depth)
      continue
    }

    spec untried = path
    path[depth].count -= 1
    left = path[depth].left - path[depth].count * levels[depth].piece.cents
    spec tried = path

    // Trying this count passes no way, and leaves those that were found strictly behind.
    prove every way: List<Int> {
      if is_ahead(way, untried, levels) {
        is_ahead(way, path, levels) or is_reached(way, path, levels, left)
      }
    }

    prove every way in ways {
      any above in 0..path.size {
        is_behind_at(above, way, path, levels) and count_at(way, levels[above]) > path[above].count
      }
    }

    if left == 0 {
      sums += 1
      steps += pieces.size
      counts = counts_of(path, levels, pieces.size)
      proof makes_up_the_rest(counts, path, levels, sums, 0)
      prove is_affordable(counts, pieces, target) and rest(counts, levels, 0) == target
      prove is_way(pieces, counts, target)
      prove not ways.has(counts) and is_behind_at(depth, counts, path, levels)
      prove every way: List<Int> {
        if is_way(pieces, way, target) and is_reached(way, path, levels, left) { way == counts }
      } by {
        nothing_is_left(way, levels, path.size)
      }

      if allows(counts) { ways.push(counts) }
    } else if first_choice(levels, depth + 1, left, sums) is some(choice) {
      if not dead_ends.has((depth + 1, left)) { path.push(choice) }
      prove every way: List<Int> {
        if is_way(pieces, way, target) and is_reached(way, tried, levels, left) {
          is_ahead_at(depth + 1, way, path, levels)
        }
      }
    }
  }

  Found { ways, is_complete: true }
}

// The dearest pieces come first, since they leave the fewest choices.
fn levels_of(pieces: [Piece], target: Int) -> List<Level> {
  claim are_levels_of(result, pieces, target) and have_bounds(result)
  claim every way: List<Int> {
    if is_affordable(way, pieces, target) { rest(way, result, 0) == cents_in(way, pieces) }
  }

  positions = List.filled_by(pieces.size, at => at).filter(at => pieces[at].cents <= target)
  var levels = List<Level>(), reach = 0, divisor = 0
  spec affordable = positions
  by_price = positions.sorted_by(at => pieces[at].cents)
  for done, position in by_price {
    invariant levels.size == done and every at, level in levels {
      level.position == by_price[at] and pieces.get(level.position) == level.piece
    }

    invariant divisor >= 0
      and if done == 0 {
        reach == 0 and divisor == 0
      } else {
        reach == levels[done - 1].reach and divisor == levels[done - 1].divisor
      }

    invariant every at, level in levels {
      if at > 0 {
        follows(level, levels[at - 1].reach, levels[at - 1].divisor)
      } else {
        follows(level, 0, 0)
      }
    }

    piece = pieces[position]
    reach += piece.cents * piece.count
    divisor = divisor.gcd(piece.cents)
    levels.push(Level { position, piece, reach, divisor })
  }

  prove by_price.all_distinct(at => at)
  prove are_levels_of(levels, pieces, target)
  prove are_levels_of(levels.reversed(), pieces, target)
  prove every way: List<Int> {
    if is_affordable(way, pieces, target) {
      rest(way, levels.reversed(), 0) == cents_in(way, pieces)
    }
  } by {
    prove affordable.sum(at => (way.get(at) else 0) * (pieces.get(at)?.cents else 0))
      == cents_in(way, pieces)
    prove by_price.sum(at => (way.get(at) else 0) * (pieces.get(at)?.cents else 0))
      == cents_in(way, pieces)
    prove levels.sum(level => count_at(way, level) * level.piece.cents) == cents_in(way, pieces)
    rest_is_a_sum(way, levels.reversed(), 0)
  }

  levels.reversed()
}

// Returns none if the pieces from this depth on plainly can't make `left`.
fn first_choice(levels: [Level], depth: Int, left: Int, sums: Int) -> Choice? {
  proved require have_bounds(levels) and depth >= 0
  claim if result is some(choice) {
    depth < levels.size
      and choice.left == left
      and choice.sums_before == sums
      and 0 <= choice.lowest < choice.count <= levels[depth].piece.count + 1
  }

  claim every way: List<Int> {
    if fits(way, levels) and left != 0 and rest(way, levels, depth) == left {
      result is some(choice) and choice.lowest <= count_at(way, levels[depth]) < choice.count
    }
  }

  prove every way: List<Int> {
    if fits(way, levels) {
      is_within_bounds(way, levels, depth) and is_within_bounds(way, levels, depth + 1)
    }
  } by {
    rest_is_within_bounds(way, levels, depth)
  }

  level = try levels.get(depth)
  if left > level.reach or left % level.divisor != 0 { return none }

  piece = level.piece
  later_reach = level.reach - piece.cents * piece.count
  lowest = max(left - later_reach, 0).ceil_div(piece.cents)
  highest = min(left / piece.cents, piece.count)
  if lowest > highest { return none }
  Choice { left, count: highest + 1, lowest, sums_before: sums }
}

fn counts_of(path: [Choice], levels: [Level], size: Size) -> List<Int> {
  proved require levels.all_distinct(level => level.position) and path.size <= levels.size
  claim result.size == size
  claim every depth, choice in path { count_at(result, levels[depth]) == choice.count }
  claim every at in 0..size {
    result[at] == 0 or any depth in 0..path.size { levels[depth].position == at }
  }

  var counts = List.filled(size, 0)
  for depth, choice in path { counts[levels[depth].position] = choice.count }
  counts
}
