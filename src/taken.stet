// Tells whether a design is clear of many others in ten lookups at most, where comparing it with
// each would take thousands of steps. A search asks that of every design that there is.
import ../share/comparing { differences, Features, Standard }
import ../share/design { Color, Design, Emblem, Pattern }

// Two designs are too close just when they have 6 - standard features in common. So for each way of
// choosing that many, `fragments` has those features of each rival.
pub type Taken { choices: List<Features>, fragments: Set<Fragment> }

// A design with some of its features left out.
data Fragment {
  background: Color?,
  pattern: Pattern?,
  emblem: Emblem?,
  emblem_color: Color?,
  count: Int?,
}

pub fn Taken.new(rivals: [Design], standard: Standard) -> Taken {
  claim every design: Design {
    result.is_clear(design) == (every rival in rivals { differences(design, rival) >= standard })
  }

  choices = choices_of(6 - standard)
  var fragments = Set<Fragment>()
  for at, rival in rivals {
    invariant every done in rivals[..at] { has_all_of(fragments, choices, done) }
    invariant every found in fragments { comes_from(found, choices, rivals) }

    for index, chosen in choices {
      invariant every done in rivals[..at] { has_all_of(fragments, choices, done) }
      invariant has_all_of(fragments, choices[..index], rival)
      invariant every found in fragments { comes_from(found, choices, rivals) }

      fragments.add(fragment(rival, chosen))
    }
  }

  prove every design: Design {
    every rival in rivals {
      if differences(design, rival) < standard {
        any chosen in choices { fragments.has(fragment(design, chosen)) }
      }
    }
  } by {
    spec shared_by_both = in_common(design, rival, 6 - standard)
    prove choices.has(shared_by_both) and fragments.has(fragment(design, shared_by_both))
  }

  prove every design: Design {
    every chosen in choices {
      if fragments.has(fragment(design, chosen)) {
        any rival in rivals { differences(design, rival) < standard }
      }
    }
  } by {
    prove comes_from(fragment(design, chosen), choices, rivals)
  }

  Taken { choices, fragments }
}

pub fn Taken.is_clear(self, design: Design) -> Bool {
  @choices.all(chosen => not @fragments.has(fragment(design, chosen)))
}

fn fragment(design: Design, chosen: Features) -> Fragment {
  Fragment {
    background: if chosen.background { design.background } else { none },
    pattern: if chosen.pattern { design.pattern } else { none },
    emblem: if chosen.emblem { design.emblem } else { none },
    emblem_color: if chosen.emblem_color { design.emblem_color } else { none },
    count: if chosen.count { design.count } else { none },
  }
}

fn choices_of(size: Int) -> List<Features> {
  claim every chosen: Features { result.has(chosen) == (chosen.size() == size) }

  List.filled_by(32, numbered).filter(chosen => chosen.size() == size)
}

fn numbered(bits: Int) -> Features {
  Features {
    background: bits % 2 == 1,
    pattern: bits / 2 % 2 == 1,
    emblem: bits / 4 % 2 == 1,
    emblem_color: bits / 8 % 2 == 1,
    count: bits / 16 % 2 == 1,
  }
}

// ## For the proof

spec fn has_all_of(fragments: Set<Fragment>, choices: [Features], rival: Design) -> Bool {
  every chosen in choices { fragments.has(fragment(rival, chosen)) }
}

spec fn comes_from(found: Fragment, choices: [Features], rivals: [Design]) -> Bool {
  any rival in rivals {
    any chosen in choices { found == fragment(rival, chosen) }
  }
}

// The first `size` of the features that two designs have in common.
spec fn in_common(a: Design, b: Design, size: Int) -> Features {
  claim fragment(a, result) == fragment(b, result)
  claim if 0 <= size <= 5 - differences(a, b) { result.size() == size }

  one = Features { background: a.background == b.background and size > 0 }
  two = Features { ..one, pattern: a.pattern == b.pattern and size > one.size() }
  three = Features { ..two, emblem: a.emblem == b.emblem and size > two.size() }
  four = Features {
    ..three,
    emblem_color: a.emblem_color == b.emblem_color and size > three.size(),
  }

  Features { ..four, count: a.count == b.count and size > four.size() }
}

test "a design is clear just when comparing it with each rival says so" (
  design: Design,
  others: List<(Design, Features)>,
  standard: Standard,
) {
  // Drawn designs are seldom close, so each rival borrows some features.
  rivals = others.map(((other, borrowed)) => {
    colors = if borrowed.background { design } else { other }
    Design {
      ..colors,
      pattern: if borrowed.pattern { design.pattern } else { other.pattern },
      emblem: if borrowed.emblem { design.emblem } else { other.emblem },
      count: if borrowed.count { design.count } else { other.count },
    }
  })

  expect Taken(rivals, standard).is_clear(design)
    == rivals.all(rival => differences(design, rival) >= standard)
}
