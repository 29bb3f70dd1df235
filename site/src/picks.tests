fn stars(count: Int) -> Design {
  Design { background: :blue, pattern: :plain, emblem: :star, emblem_color: :gold, count }
}

fn picked(counts: [Int]) -> Picks {
  var picks = Picks()
  for count in counts { picks.toggle(stars(count)) }
  picks
}

test "a fourth pick pushes out the oldest for good, and a second press takes one back" {
  expect picked([1, 2, 3, 4]).offered() == [2, 3, 4].map(stars)
  expect picked([1, 2, 3, 4, 3]).offered() == [2, 4].map(stars)
}

test "a lost design is offered again when it comes free, unless it has been forgotten" {
  var picks = picked([1, 2, 3])
  picks.mark_lost([1, 3].map(stars))
  expect picks.offered() == [1, 3].map(stars) and picks.lost() == [stars(2)]

  is_forgotten = each(false, true)
  if is_forgotten { picks.forget_lost() }
  picks.mark_lost([1, 2, 3].map(stars))
  expect picks.offered() == if is_forgotten { [1, 3].map(stars) } else { [1, 2, 3].map(stars) }
  expect picks.lost().is_empty()
}
