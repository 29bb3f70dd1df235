// Finds the nearest designs that are free and keep what's marked. There are only 21,168 designs, so
// this tries them all. `is_free` says whether one is clear of all that a search covers.
import ../share/comparing { differences, Feature, Features, is_clear, keeps, Standard }
import ../share/design { Color, Design, Emblem, most_emblems, Pattern }
import ./taken { Taken }

// Both parts are empty if nothing is too close. `changes` has whole designs, and has that name
// because calls send it.
pub data Suggestions { changes: List<Design> = [], dead_end: DeadEnd? = none }

// Why a search has nothing to suggest. `liftable` has each mark that would let a design do if it
// alone were lifted.
pub type DeadEnd = none_will_do(liftable: List<Feature>) | none_is_free | line_takes_all

// The `line` only strikes suggestions out. To look further on its account would tell an applicant
// that the nearer ones are spoken for.
pub fn Suggestions.new(
  design: Design,
  kept: Features,
  rivals: [Design],
  standard: Standard,
  line: [Design] = [],
) -> Suggestions {
  claim are_right(
    design,
    kept,
    it => is_clear(it, rivals, standard),
    it => is_clear(it, line, standard),
    result,
  )

  // Nobody is sent to arms that are taken, or that give up what they came for.
  claim every changed in result.changes {
    is_clear(changed, rivals, standard)
      and is_clear(changed, line, standard)
      and keeps(kept, design, changed)
  }

  // Nobody changes more than they need to, or is told to give up while a design would do.
  claim every other: Design {
    if is_clear(other, rivals, standard) and keeps(kept, design, other) {
      result.dead_end is none | some(:line_takes_all) and every changed in result.changes {
        differences(changed, design) <= differences(other, design)
          or (changed.has_contrast() and not other.has_contrast())
      }
    }
  }

  if is_clear(design, rivals, standard) { return Suggestions {} }
  taken = Taken(rivals, standard)
  found = suggest(design, kept, it => taken.is_clear(it))
  if found.is_empty() {
    return Suggestions { dead_end: dead_end(design, kept, it => taken.is_clear(it)) }
  }

  spoken_for = Taken(line, standard)
  changes = found.filter(it => spoken_for.is_clear(it))
  if changes.is_empty() {
    Suggestions { dead_end: :line_takes_all }
  } else {
    Suggestions { changes }
  }
}

fn suggest(design: Design, kept: Features, is_free: fn(Design) -> Bool) -> List<Design> {
  claim every changed: Design {
    result.has(changed) == is_among_best(design, kept, is_free, changed)
  }

  // It only comes back empty-handed if there's nothing to find.
  claim result.is_empty() == none_will_do(design, kept, is_free)

  good = nearest(design, it => it.has_contrast() and keeps(kept, design, it) and is_free(it))
  best = if good.is_empty() {
    nearest(design, it => keeps(kept, design, it) and is_free(it))
  } else {
    good
  }

  singles =
    designs_where(it => differences(it, design) == 1 and keeps(kept, design, it) and is_free(it))
  singles + best.filter(it => differences(it, design) != 1)
}

fn dead_end(design: Design, kept: Features, is_free: fn(Design) -> Bool) -> DeadEnd {
  claim if none_will_do(design, kept, is_free) { explains(design, kept, is_free, result) }

  if not any_design(is_free) { return :none_is_free }
  :none_will_do(kept.list().filter(feature => {
    others = kept.setting(feature, false)
    any_design(it => keeps(others, design, it) and is_free(it))
  }))
}

// Returns all the wanted designs that have the fewest features changed.
fn nearest(design: Design, is_wanted: fn(Design) -> Bool) -> List<Design> {
  claim every changed: Design {
    result.has(changed)
      == (is_wanted(changed) and every other: Design {
        if is_wanted(other) { differences(changed, design) <= differences(other, design) }
      })
  }

  claim result.is_empty() == (every other: Design { not is_wanted(other) })

  for distance in 0..6 {
    invariant every other: Design {
      if is_wanted(other) { differences(other, design) >= distance }
    }

    found = designs_where(it => differences(it, design) == distance and is_wanted(it))
    if not found.is_empty() { return found }
  }

  []
}

fn designs_where(is_wanted: fn(Design) -> Bool) -> List<Design> {
  claim every design: Design { result.has(design) == is_wanted(design) }

  catalog.designs.filter(is_wanted)
}

fn any_design(is_wanted: fn(Design) -> Bool) -> Bool {
  claim result == (any design: Design { is_wanted(design) })

  catalog.designs.any(is_wanted)
}

type Catalog { designs: List<Design> }
  claim every design: Design { @designs.has(design) }

const catalog = Catalog.new()

fn Catalog.new() -> Catalog { Catalog { designs: Color.all.flat_map(on_background) } }

fn on_background(background: Color) -> List<Design> {
  claim every design: Design {
    if design.background == background { result.has(design) }
  }

  Color.all.flat_map(emblem_color => in_colors(background, emblem_color))
}

fn in_colors(background: Color, emblem_color: Color) -> List<Design> {
  claim every design: Design {
    if design.background == background and design.emblem_color == emblem_color {
      result.has(design)
    }
  }

  if background == emblem_color { return [] }
  Pattern.all.flat_map(pattern => Emblem.all.flat_map(emblem => {
    List.filled_by(most_emblems, index => Design {
      background,
      pattern,
      emblem,
      emblem_color,
      count: index + 1,
    })
  }))
}

// ## For the claims

// The designs are all that's suggested and that the line spares. There's a dead end just when
// something is too close and that leaves nothing, and the reason that it gives is true.
pub spec fn are_right(
  design: Design,
  kept: Features,
  is_free: fn(Design) -> Bool,
  is_spared: fn(Design) -> Bool,
  found: Suggestions,
) -> Bool {
  (every changed: Design {
    found.changes.has(changed)
      == (is_suggested(design, kept, is_free, changed) and is_spared(changed))
  })
    and (found.dead_end is none) == (is_free(design) or not found.changes.is_empty())
    and (if found.dead_end is some(reason) { explains(design, kept, is_free, reason) })
}

pub spec fn is_suggested(
  design: Design,
  kept: Features,
  is_free: fn(Design) -> Bool,
  changed: Design,
) -> Bool {
  not is_free(design) and is_among_best(design, kept, is_free, changed)
}

// The design will do, and either it's a single change or no other that will do is better.
spec fn is_among_best(
  design: Design,
  kept: Features,
  is_free: fn(Design) -> Bool,
  changed: Design,
) -> Bool {
  will_do(design, kept, is_free, changed)
    and (differences(changed, design) == 1 or every other: Design {
      if will_do(design, kept, is_free, other) { not is_better(design, other, changed) }
    })
}

// Contrast comes first, and then nearness.
spec fn is_better(design: Design, a: Design, b: Design) -> Bool {
  if a.has_contrast() == b.has_contrast() {
    differences(a, design) < differences(b, design)
  } else {
    a.has_contrast()
  }
}

spec fn will_do(
  design: Design,
  kept: Features,
  is_free: fn(Design) -> Bool,
  changed: Design,
) -> Bool {
  is_free(changed) and keeps(kept, design, changed)
}

spec fn none_will_do(design: Design, kept: Features, is_free: fn(Design) -> Bool) -> Bool {
  every changed: Design { not will_do(design, kept, is_free, changed) }
}

spec fn explains(
  design: Design,
  kept: Features,
  is_free: fn(Design) -> Bool,
  reason: DeadEnd,
) -> Bool {
  match reason {
    :none_is_free => every other: Design { not is_free(other) }
    :none_will_do(liftable) => none_will_do(design, kept, is_free)
      and (any other: Design { is_free(other) })
      and every feature: Feature {
        liftable.has(feature)
          == (kept.has(feature) and not none_will_do(design, kept.setting(feature, false), is_free))
      }
    :line_takes_all => any changed: Design { is_among_best(design, kept, is_free, changed) }
  }
}
