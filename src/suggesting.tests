test "the catalog has each design once" {
  expect catalog.designs.size == 7 * 6 * 7 * 12 * 6
  expect Set.of(catalog.designs).size == catalog.designs.size
}

// The model is slow and plain on purpose, follows NOTES.md step by step, and shares no code with
// what it checks.
fn changed_features(a: Design, b: Design) -> List<Feature> {
  var changed = List<Feature>()
  if a.background != b.background { changed.push(:background) }
  if a.pattern != b.pattern { changed.push(:pattern) }
  if a.emblem != b.emblem { changed.push(:emblem) }
  if a.emblem_color != b.emblem_color { changed.push(:emblem_color) }
  if a.count != b.count { changed.push(:count) }
  changed
}

fn is_legible(design: Design) -> Bool {
  [design.background, design.emblem_color].count(color => color is :gold | :silver) == 1
}

fn fitting(design: Design, marks: [Feature], free: [Design]) -> List<Design> {
  free.filter(it => changed_features(it, design).all(feature => not marks.has(feature)))
}

fn least_changed(design: Design, among: [Design]) -> List<Design> {
  fewest = among.map(it => changed_features(it, design).size).min()
  among.filter(it => changed_features(it, design).size == fewest)
}

pub fn model_suggestions(design: Design, marks: [Feature], free: [Design]) -> List<Design> {
  fit = fitting(design, marks, free)
  var suggested = fit.filter(it => changed_features(it, design).size == 1)
  if not suggested.any(is_legible) { suggested += least_changed(design, fit.filter(is_legible)) }
  if suggested.is_empty() { least_changed(design, fit) } else { suggested }
}

pub fn model_dead_end(design: Design, marks: [Feature], free: [Design]) -> DeadEnd {
  if free.is_empty() { return :none_is_free }
  :none_will_do(marks.filter(lifted => {
    not fitting(design, marks.filter(it => it != lifted), free).is_empty()
  }))
}

// With only a few designs free, every step of the search and both dead ends come up.
test "suggestions agree with the model, and none is given twice" (
  design: Design,
  others: List<(Design, Features)>,
  marks: List<Feature>,
) {
  near = others.map(((other, borrowed)) => borrowing(other, design, borrowed))
  var free = List<Design>()
  for other in near {
    if other != design and not free.has(other) { free.push(other) }
  }

  kept = Features.matching(feature => marks.has(feature))
  (found, expected) =
    (suggest(design, kept, it => free.has(it)), model_suggestions(design, marks, free))
  expect found.size == expected.size and expected.all(it => found.has(it))
  if found.is_empty() {
    expect dead_end(design, kept, it => free.has(it)) == model_dead_end(design, kept.list(), free)
  }
}

// Drawn designs are seldom close, so this gives one some of another's features.
pub fn borrowing(design: Design, lender: Design, borrowed: Features) -> Design {
  background = if borrowed.background { lender.background } else { design.background }
  emblem_color = if borrowed.emblem_color { lender.emblem_color } else { design.emblem_color }
  if background == emblem_color { return design }
  Design {
    background,
    pattern: if borrowed.pattern { lender.pattern } else { design.pattern },
    emblem: if borrowed.emblem { lender.emblem } else { design.emblem },
    emblem_color,
    count: if borrowed.count { lender.count } else { design.count },
  }
}
