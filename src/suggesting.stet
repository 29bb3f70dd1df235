// Finds the nearest designs that are free and keep what's marked. There are only 21,168 designs, so
// this tries them all. `is_free` says whether one is clear of all that a search covers.
import ../share/comparing { differences, Feature, Features, keeps }
import ../share/design { Color, Design, Emblem, most_emblems, Pattern }

// Why a search has nothing to suggest. `liftable` has each mark that would let a design do if it
// alone were lifted.
pub type DeadEnd = none_will_do(liftable: List<Feature>) | none_is_free

pub fn suggest(design: Design, kept: Features, is_free: fn(Design) -> Bool) -> List<Design> {
  claim every changed: Design {
    result.has(changed) == is_suggested(design, kept, is_free, changed)
  }

  // It only comes back empty-handed if there's nothing to find.
  claim result.is_empty() == none_will_do(design, kept, is_free)

  good = nearest(design, it => it.has_contrast() and keeps(kept, design, it) and is_free(it))
  best = if good.is_empty() {
    nearest(design, it => keeps(kept, design, it) and is_free(it))
  } else {
    good
  }

  singles =
    designs_where(it => differences(it, design) == 1 and keeps(kept, design, it) and is_free(it))
  singles + best.filter(it => differences(it, design) != 1)
}

// This is for when `suggest` has nothing.
pub fn dead_end(design: Design, kept: Features, is_free: fn(Design) -> Bool) -> DeadEnd {
  claim explains(design, kept, is_free, result)

  if not any_design(is_free) { return :none_is_free }
  :none_will_do(kept.list().filter(feature => {
    others = kept.setting(feature, false)
    any_design(it => keeps(others, design, it) and is_free(it))
  }))
}

// Returns all the wanted designs that have the fewest features changed.
fn nearest(design: Design, is_wanted: fn(Design) -> Bool) -> List<Design> {
  claim every changed: Design {
    result.has(changed)
      == (is_wanted(changed) and every other: Design {
        if is_wanted(other) { differences(changed, design) <= differences(other, design) }
      })
  }

  claim result.is_empty() == (every other: Design { not is_wanted(other) })

  for distance in 0..6 {
    invariant every other: Design {
      if is_wanted(other) { differences(other, design) >= distance }
    }

    found = designs_where(it => differences(it, design) == distance and is_wanted(it))
    if not found.is_empty() { return found }
  }

  []
}

fn designs_where(is_wanted: fn(Design) -> Bool) -> List<Design> {
  claim every design: Design { result.has(design) == is_wanted(design) }

  catalog.designs.filter(is_wanted)
}

fn any_design(is_wanted: fn(Design) -> Bool) -> Bool {
  claim result == (any design: Design { is_wanted(design) })

  catalog.designs.any(is_wanted)
}

type Catalog { designs: List<Design> }
  claim every design: Design { @designs.has(design) }

const catalog = Catalog.new()

fn Catalog.new() -> Catalog { Catalog { designs: Color.all.flat_map(on_background) } }

fn on_background(background: Color) -> List<Design> {
  claim every design: Design {
    if design.background == background { result.has(design) }
  }

  Color.all.flat_map(emblem_color => in_colors(background, emblem_color))
}

fn in_colors(background: Color, emblem_color: Color) -> List<Design> {
  claim every design: Design {
    if design.background == background and design.emblem_color == emblem_color {
      result.has(design)
    }
  }

  if background == emblem_color { return [] }
  Pattern.all.flat_map(pattern => Emblem.all.flat_map(emblem => {
    List.filled_by(most_emblems, index => Design {
      background,
      pattern,
      emblem,
      emblem_color,
      count: index + 1,
    })
  }))
}

// ## For the claims

pub spec fn will_do(
  design: Design,
  kept: Features,
  is_free: fn(Design) -> Bool,
  changed: Design,
) -> Bool {
  is_free(changed) and keeps(kept, design, changed)
}

pub spec fn none_will_do(design: Design, kept: Features, is_free: fn(Design) -> Bool) -> Bool {
  every changed: Design { not will_do(design, kept, is_free, changed) }
}

// A design that will do is suggested if it's a single change, or if no other that will do is
// better.
pub spec fn is_suggested(
  design: Design,
  kept: Features,
  is_free: fn(Design) -> Bool,
  changed: Design,
) -> Bool {
  will_do(design, kept, is_free, changed)
    and (differences(changed, design) == 1 or every other: Design {
      if will_do(design, kept, is_free, other) { not is_better(design, other, changed) }
    })
}

// Contrast comes first, and then nearness.
spec fn is_better(design: Design, a: Design, b: Design) -> Bool {
  if a.has_contrast() == b.has_contrast() {
    differences(a, design) < differences(b, design)
  } else {
    a.has_contrast()
  }
}

pub spec fn explains(
  design: Design,
  kept: Features,
  is_free: fn(Design) -> Bool,
  reason: DeadEnd,
) -> Bool {
  match reason {
    :none_is_free => every other: Design { not is_free(other) }
    :none_will_do(liftable) => (any other: Design { is_free(other) }) and every feature: Feature {
      liftable.has(feature)
        == (kept.has(feature) and not none_will_do(design, kept.setting(feature, false), is_free))
    }
  }
}
