// What a search reports about one design, given the others that it has to be told apart from.
import ../share/comparing
import ../share/comparing { Standard }
import ../share/design { Design }

// Why a design is spoken for.
pub type Standing = recorded(number: Int) | waiting(id: Text, position: Int)

pub data Rival { standing: Standing, bearer: Text, design: Design }

pub data Findings {
  design: Design,
  standard: Standard,
  covers_line: Bool,
  too_close: List<Rival>,      // closest first
  held_up: List<Rival>,        // later applications, which this design has priority over
  nearest_clear: List<Rival>,  // a few that only just pass, for comparison
  changes: List<Design>,       // empty unless something is too close
}

const most_nearest = 3

// Those `behind` are no obstacle to the design, but they would be to a revision of it, which goes
// to the back of the line. So the changes clear them too.
pub fn Findings.new(
  design: Design,
  rivals: [Rival],
  standard: Standard,
  covers_line: Bool,
  behind: [Rival] = [],
) -> Findings {
  claim result.design == design
    and result.standard == standard
    and result.covers_line == covers_line
  claim every rival: Rival {
    result.too_close.has(rival)
      == (rivals.has(rival) and comparing.differences(design, rival.design) < standard)
  }

  claim every rival: Rival {
    result.held_up.has(rival)
      == (behind.has(rival) and comparing.differences(design, rival.design) < standard)
  }

  claim every i in 1..result.too_close.size {
    comparing.differences(design, result.too_close[i - 1].design)
      <= comparing.differences(design, result.too_close[i].design)
  }

  claim every rival in result.nearest_clear {
    rivals.has(rival) and comparing.differences(design, rival.design) == standard
  }

  claim every changed: Design {
    result.changes.has(changed)
      == (not result.too_close.is_empty()
        and comparing.differences(changed, design) == 1
        and (every rival in rivals { comparing.differences(changed, rival.design) >= standard })
        and (every rival in behind { comparing.differences(changed, rival.design) >= standard }))
  }

  too_close = closest_first(design, rivals, standard)
  var nearest_clear =
    rivals.filter(rival => comparing.differences(design, rival.design) == standard)
  nearest_clear.truncate(most_nearest)
  everyone = rivals.map(rival => rival.design) + behind.map(rival => rival.design)
  Findings {
    design,
    standard,
    covers_line,
    too_close,
    held_up: closest_first(design, behind, standard),
    nearest_clear,
    changes: if too_close.is_empty() {
      []
    } else {
      comparing.clearing_changes(design, everyone, standard)
    },
  }
}

// Whether something is in the way, and all of it is still pending.
pub fn Findings.must_wait(self) -> Bool {
  not @too_close.is_empty() and @too_close.all(rival => rival.standing is :waiting(_, _))
}

fn closest_first(design: Design, rivals: [Rival], standard: Standard) -> List<Rival> {
  rivals
    .filter(rival => comparing.is_too_close(design, rival.design, standard))
    .sorted_by(rival => comparing.differences(design, rival.design))
}
