import ./office { five_stars, stars }

test "the catalog has each design once" {
  expect catalog.designs.size == 7 * 6 * 7 * 12 * 6
  expect Set.of(catalog.designs).size == catalog.designs.size
}

fn single_changes(rivals: [Design], standard: Standard) -> List<Design> {
  Suggestions(stars, Features {}, rivals, standard).changes
    .filter(it => differences(it, stars) == 1)
}

test "one change can't make up two differences" {
  expect single_changes([stars], 2).is_empty()

  // There are 5 other backgrounds, 6 patterns, 11 emblems, 5 colors and 5 numbers.
  expect single_changes([stars], 1).size == 32
}

test "a change has to clear every rival, including one that wasn't too close before" {
  rivals = [five_stars, Design { ..stars, pattern: :across, emblem: :key }]
  found = single_changes(rivals, 2)
  expect found.size == 25 and found.all(changed => changed.count == 3)
  expect not found.has(Design { ..stars, emblem: :key })
  expect not found.has(Design { ..stars, pattern: :across })
}

// The model is slow and plain on purpose, follows NOTES.md step by step, and shares no code with
// what it checks.
fn changed_features(a: Design, b: Design) -> List<Feature> {
  var changed = List<Feature>()
  if a.background != b.background { changed.push(:background) }
  if a.pattern != b.pattern { changed.push(:pattern) }
  if a.emblem != b.emblem { changed.push(:emblem) }
  if a.emblem_color != b.emblem_color { changed.push(:emblem_color) }
  if a.count != b.count { changed.push(:count) }
  changed
}

fn is_legible(design: Design) -> Bool {
  [design.background, design.emblem_color].count(color => color is :gold | :silver) == 1
}

fn fitting(design: Design, marks: [Feature], free: [Design]) -> List<Design> {
  free.filter(it => changed_features(it, design).all(feature => not marks.has(feature)))
}

fn least_changed(design: Design, among: [Design]) -> List<Design> {
  fewest = among.map(it => changed_features(it, design).size).min()
  among.filter(it => changed_features(it, design).size == fewest)
}

fn every_design() -> List<Design> {
  var designs = List<Design>()
  for background in Color.all {
    for emblem_color in Color.all.filter(color => color != background) {
      for pattern in Pattern.all {
        for emblem in Emblem.all {
          for count in 1..=6 {
            designs.push(Design { background, pattern, emblem, emblem_color, count })
          }
        }
      }
    }
  }

  designs
}

const all_designs = every_design()

fn is_apart(design: Design, others: [Design], standard: Int) -> Bool {
  others.all(other => changed_features(design, other).size >= standard)
}

pub fn model_search(
  design: Design,
  kept: Features,
  rivals: [Design],
  standard: Int,
  line: [Design],
) -> Suggestions {
  if is_apart(design, rivals, standard) { return Suggestions {} }
  free = all_designs.filter(it => is_apart(it, rivals, standard))
  suggested = model_suggestions(design, kept.list(), free)
  if suggested.is_empty() {
    return Suggestions { dead_end: model_dead_end(design, kept.list(), free) }
  }

  changes = suggested.filter(it => is_apart(it, line, standard))
  Suggestions { changes, dead_end: if changes.is_empty() { :line_takes_all } else { none } }
}

// Their order doesn't matter.
pub fn agree(found: Suggestions, expected: Suggestions) -> Bool {
  found.dead_end == expected.dead_end
    and found.changes.size == expected.changes.size
    and Set.of(found.changes) == Set.of(expected.changes)
}

fn model_suggestions(design: Design, marks: [Feature], free: [Design]) -> List<Design> {
  fit = fitting(design, marks, free)
  var suggested = fit.filter(it => changed_features(it, design).size == 1)
  if not suggested.any(is_legible) { suggested += least_changed(design, fit.filter(is_legible)) }
  if suggested.is_empty() { least_changed(design, fit) } else { suggested }
}

fn model_dead_end(design: Design, marks: [Feature], free: [Design]) -> DeadEnd {
  if free.is_empty() { return :none_is_free }
  :none_will_do(marks.filter(lifted => {
    not fitting(design, marks.filter(it => it != lifted), free).is_empty()
  }))
}

// With only a few designs free, every step of the search and both dead ends come up.
test "suggestions agree with the model, and none is given twice" (
  design: Design,
  others: List<(Design, Features)>,
  marks: List<Feature>,
) {
  near = others.map(((other, borrowed)) => borrowing(other, design, borrowed))
  var free = List<Design>()
  for other in near {
    if other != design and not free.has(other) { free.push(other) }
  }

  kept = Features.matching(feature => marks.has(feature))
  (found, expected) =
    (suggest(design, kept, it => free.has(it)), model_suggestions(design, marks, free))
  expect found.size == expected.size and expected.all(it => found.has(it))
  if found.is_empty() {
    expect dead_end(design, kept, it => free.has(it)) == model_dead_end(design, kept.list(), free)
  }
}

test "a search agrees with the model at any standard, with or without a line" (
  design: Design,
  marks: List<Feature>,
  recorded: List<(Design, Features)>,
  waiting: List<(Design, Features)>,
  standard: Standard,
) {
  set_time_limit(2m)
  kept = Features.matching(feature => marks.has(feature))
  rivals = recorded.map(((other, borrowed)) => borrowing(other, design, borrowed))
  line = waiting.map(((other, borrowed)) => borrowing(other, design, borrowed))
  expect agree(
    Suggestions(design, kept, rivals, standard, line: line),
    model_search(design, kept, rivals, standard, line),
  )
}

// Drawn designs are seldom close, so this gives one some of another's features.
fn borrowing(design: Design, lender: Design, borrowed: Features) -> Design {
  background = if borrowed.background { lender.background } else { design.background }
  emblem_color = if borrowed.emblem_color { lender.emblem_color } else { design.emblem_color }
  if background == emblem_color { return design }
  Design {
    background,
    pattern: if borrowed.pattern { lender.pattern } else { design.pattern },
    emblem: if borrowed.emblem { lender.emblem } else { design.emblem },
    emblem_color,
    count: if borrowed.count { lender.count } else { design.count },
  }
}
