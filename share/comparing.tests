const stars = Design {
  background: :blue,
  pattern: :plain,
  emblem: :star,
  emblem_color: :gold,
  count: 3,
}

expect differences(stars, stars) == 0
expect differences(stars, Design { ..stars, count: 6 }) == 1
expect differences(stars, Design { ..stars, pattern: :across, emblem: :key }) == 2

// Swapping the two colors changes both.
expect differences(stars, Design { ..stars, background: :gold, emblem_color: :blue }) == 2

// There are 5 other backgrounds, 6 patterns, 11 emblems, 5 colors and 5 numbers.
expect clearing_changes(stars, [], 5).size == 32

test "one change can't make up two differences" {
  expect clearing_changes(stars, [stars], 2).is_empty()
  expect clearing_changes(stars, [stars], 1).size == 32
}

test "a change has to clear every rival, including one that wasn't too close before" {
  rivals = [Design { ..stars, count: 5 }, Design { ..stars, pattern: :across, emblem: :key }]
  found = clearing_changes(stars, rivals, 2)
  expect found.size == 25 and found.all(changed => changed.count == 3)
  expect not found.has(Design { ..stars, emblem: :key })
  expect not found.has(Design { ..stars, pattern: :across })
}

// This is slow and plain on purpose, and shares no code with what it checks.
fn model_differences(a: Design, b: Design) -> Int {
  same = [
    a.background == b.background,
    a.pattern == b.pattern,
    a.emblem == b.emblem,
    a.emblem_color == b.emblem_color,
    a.count == b.count,
  ]
  5 - same.count(is_same => is_same)
}

fn every_design() -> List<Design> {
  var designs = List<Design>()
  for background in Color.all {
    for emblem_color in Color.all.filter(color => color != background) {
      for pattern in Pattern.all {
        for emblem in Emblem.all {
          for count in 1..=6 {
            designs.push(Design { background, pattern, emblem, emblem_color, count })
          }
        }
      }
    }
  }

  designs
}

const all_designs = every_design()

test "no clearing change is missed, or given twice" (
  design: Design,
  others: List<Design>,
  standard: Standard,
) {
  // Drawn designs are seldom close, so each rival borrows two features.
  rivals = others.map(other => Design { ..other, emblem: design.emblem, pattern: design.pattern })
  expected = all_designs.filter(
    it => model_differences(it, design) == 1
      and rivals.all(rival => model_differences(it, rival) >= standard)
  )
  found = clearing_changes(design, rivals, standard)
  expect found.size == expected.size and expected.all(it => found.has(it))
}
