// Why the search finds each way once, and nothing else.
part of search

spec fn count_at(way: [Int], level: Level) -> Int { way.get(level.position) else 0 }

// The cents that a way has from this depth on.
spec fn rest(way: [Int], levels: [Level], depth: Int) -> Int {
  if 0 <= depth < levels.size {
    count_at(way, levels[depth]) * levels[depth].piece.cents + rest(way, levels, depth + 1)
  } else {
    0
  }
}

spec fn fits(way: [Int], levels: [Level]) -> Bool {
  every level in levels { 0 <= count_at(way, level) <= level.piece.count }
}

// Each piece that isn't too dear has one level.
spec fn are_levels_of(levels: [Level], pieces: [Piece], target: Int) -> Bool {
  levels.all_distinct(level => level.position)
    and (every level in levels {
      pieces.get(level.position) == level.piece and level.piece.cents <= target
    })
    and every at, piece in pieces {
      piece.cents > target or any level in levels { level.position == at }
    }
}

spec fn have_bounds(levels: [Level]) -> Bool {
  every depth, level in levels {
    if depth + 1 < levels.size {
      follows(level, levels[depth + 1].reach, levels[depth + 1].divisor)
    } else {
      follows(level, 0, 0)
    }
  }
}

// Whether a level's bounds follow from those of the next.
spec fn follows(level: Level, reach: Int, divisor: Int) -> Bool {
  level.reach == reach + level.piece.cents * level.piece.count
    and level.divisor > 0
    and level.piece.cents % level.divisor == 0
    and divisor % level.divisor == 0
}

spec fn is_within_bounds(way: [Int], levels: [Level], depth: Int) -> Bool {
  level = levels.get(depth) else return true
  0 <= rest(way, levels, depth) <= level.reach
    and level.divisor > 0
    and rest(way, levels, depth) % level.divisor == 0
}

proof fn rest_is_within_bounds(way: [Int], levels: [Level], depth: Int) {
  require have_bounds(levels) and fits(way, levels)
  claim is_within_bounds(way, levels, depth)
  decreases levels.size - depth

  if 0 <= depth < levels.size { rest_is_within_bounds(way, levels, depth + 1) }
}

// Each choice starts from what the one above it leaves.
spec fn is_chain(path: [Choice], levels: [Level], sums: Int) -> Bool {
  path.size <= levels.size
    and (every choice in path { choice.sums_before <= sums })
    and every depth in 1..path.size {
      above = path[depth - 1]
      path[depth].left == above.left - above.count * levels[depth - 1].piece.cents
        and above.sums_before <= path[depth].sums_before
    }
}

spec fn avoids(way: [Int], dead_ends: Set<(Int, Int)>, levels: [Level]) -> Bool {
  every (depth, left) in dead_ends { rest(way, levels, depth) != left }
}

// A choice that has led to no sum yet hasn't gone past the way, so it can't end up as a dead end.
spec fn is_not_passed(way: [Int], path: [Choice], levels: [Level], sums: Int) -> Bool {
  path.size <= levels.size and every depth, choice in path {
    count = count_at(way, levels[depth])
    if choice.sums_before == sums and choice.left == rest(way, levels, depth) {
      choice.lowest <= count
        and (count < choice.count or (count == choice.count and depth + 1 < path.size))
    }
  }
}

spec fn is_ahead(way: [Int], path: [Choice], levels: [Level]) -> Bool {
  any depth in 0..path.size { is_ahead_at(depth, way, path, levels) }
}

// The way follows the path down to this choice, and there has a count that's still to be tried.
spec fn is_ahead_at(depth: Int, way: [Int], path: [Choice], levels: [Level]) -> Bool {
  0 <= depth < path.size <= levels.size
    and (every above in 0..depth { path[above].count == count_at(way, levels[above]) })
    and path[depth].left == rest(way, levels, depth)
    and path[depth].lowest <= count_at(way, levels[depth]) < path[depth].count
}

// The way follows the whole path, and has `left` after it.
spec fn is_reached(way: [Int], path: [Choice], levels: [Level], left: Int) -> Bool {
  path.size <= levels.size
    and (every depth, choice in path { choice.count == count_at(way, levels[depth]) })
    and rest(way, levels, path.size) == left
}

proof fn nothing_is_left(way: [Int], levels: [Level], depth: Int) {
  require fits(way, levels) and depth >= 0
  claim rest(way, levels, depth) >= 0
  claim if rest(way, levels, depth) == 0 {
    every below in depth..levels.size { count_at(way, levels[below]) == 0 }
  }

  decreases levels.size - depth

  if depth < levels.size { nothing_is_left(way, levels, depth + 1) }
}

proof fn rest_is_a_sum(way: [Int], levels: [Level], depth: Int) {
  require 0 <= depth <= levels.size
  claim rest(way, levels, depth)
    == levels[depth..].sum(level => count_at(way, level) * level.piece.cents)
  decreases levels.size - depth

  if depth < levels.size { rest_is_a_sum(way, levels, depth + 1) }
}

spec fn is_affordable(way: [Int], pieces: [Piece], target: Int) -> Bool {
  way.size == pieces.size and every at, piece in pieces { piece.cents <= target or way[at] == 0 }
}

proof fn way_is_affordable(way: [Int], pieces: [Piece], target: Int) {
  require is_way(pieces, way, target)
  claim is_affordable(way, pieces, target)
}

// Only the last choice may be yet to try its first count.
spec fn are_in_range(path: [Choice], levels: [Level]) -> Bool {
  path.size <= levels.size and every depth, choice in path {
    0
      <= choice.lowest
      <= choice.count
      <= levels[depth].piece.count + if depth + 1 == path.size { 1 } else { 0 }
  }
}

// The counts of a path that leaves nothing come to what each of its choices had left.
proof fn makes_up_the_rest(way: [Int], path: [Choice], levels: [Level], sums: Int, depth: Int) {
  require is_chain(path, levels, sums) and 0 <= depth < path.size
  require path[path.size - 1].left == path[path.size - 1].count * levels[path.size - 1].piece.cents
  require every at, level in levels {
    count_at(way, level) == if at < path.size { path[at].count } else { 0 }
  }

  claim rest(way, levels, depth) == path[depth].left
  decreases path.size - depth

  if depth + 1 < path.size {
    makes_up_the_rest(way, path, levels, sums, depth + 1)
  } else {
    rest_is_a_sum(way, levels, path.size)
  }
}

// The search has gone past the way, so it won't find it again.
spec fn is_behind(way: [Int], path: [Choice], levels: [Level]) -> Bool {
  any depth in 0..path.size { is_behind_at(depth, way, path, levels) }
}

spec fn is_behind_at(depth: Int, way: [Int], path: [Choice], levels: [Level]) -> Bool {
  0 <= depth < path.size <= levels.size
    and (every above in 0..depth { path[above].count == count_at(way, levels[above]) })
    and count_at(way, levels[depth])
      >= path[depth].count + if depth + 1 == path.size { 0 } else { 1 }
}
