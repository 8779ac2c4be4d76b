const roomy = Limits { ways: 10_000, steps: 1_000_000 }

// Every choice of counts, with its sum.
fn all_choices(pieces: [Piece]) -> List<(List<Int>, Int)> {
  var choices: List<(List<Int>, Int)> = [([], 0)]
  for piece in pieces {
    choices = choices.flat_map(((counts, sum)) => {
      List.filled_by(piece.count + 1, count => (counts + [count], sum + count * piece.cents))
    })
  }

  choices
}

data SmallPiece { cents: Int, count: Int } where 1 <= cents <= 12 and 1 <= count <= 3
type SmallPieces = List<SmallPiece> where it.size <= 5

test "finds just what trying everything finds" (small: SmallPieces, wants_odd: Bool) {
  pieces = small.map(each => Piece { cents: each.cents, count: each.count })
  choices = all_choices(pieces)
  for target in 1..=50 {
    found = find(pieces, target, roomy, counts => not wants_odd or counts.sum() % 2 == 1)
    expected = choices.filter(((counts, sum)) => {
      sum == target and (not wants_odd or counts.sum() % 2 == 1)
    })

    expect found.is_complete
    expect found.ways.sorted() == expected.map(choice => choice.0).sorted()
  }
}

test "a search that's cut short says so" {
  pieces = List.filled(10, Piece { cents: 5, count: 1 })
  few_ways = find(pieces, 25, Limits { ..roomy, ways: 3 }, _ => true)
  expect few_ways.ways.size == 3 and not few_ways.is_complete
  expect find(pieces, 25, Limits { ..roomy, steps: 3 }, _ => true)
    == Found { ways: [], is_complete: false }
}

test "a full refund of a long order takes no searching" {
  pieces = List.filled_by(5_000, at => Piece { cents: 999 + at, count: 2 })
  total = pieces.sum(piece => piece.cents * 2)
  expect find(pieces, total, Limits { ways: 2, steps: 20_000 }, _ => true)
    == Found { ways: [List.filled(5_000, 2)], is_complete: true }
}

test "a dead end is only explored once" {
  // Only the last piece isn't a multiple of 100, and it can't make the odd 50.
  pieces = List.filled_by(60, at => Piece { cents: 100 * (at + 1), count: 1 })
    + [Piece { cents: 49, count: 1 }]
  expect find(pieces, 90_050, roomy, _ => true) == Found { ways: [], is_complete: true }
}
