// What a search reports about one design, given the others that it has to be told apart from.
import ../share/comparing
import ../share/comparing { Features, Standard }
import ../share/design { Design }
import ./suggesting { Suggestions }

// Why a design is spoken for.
pub type Standing = recorded(number: Int) | waiting(id: Text, position: Int)

pub data Rival { standing: Standing, bearer: Text, design: Design }

// `nearest_clear` is other people's arms, unlike the nearest designs that are suggested. It has
// that name because calls send it.
pub data Findings {
  design: Design,
  kept: Features,
  standard: Standard,
  covers_line: Bool,
  too_close: List<Rival>,      // closest first
  held_up: List<Rival>,        // later applications, which this design has priority over
  nearest_clear: List<Rival>,  // a few similar ones that it only just clears, for comparison
  suggestions: Suggestions,
}

const most_similar = 3

// Those `behind` are no obstacle to the design.
pub fn Findings.new(
  design: Design,
  kept: Features,
  rivals: [Rival],
  standard: Standard,
  suggestions: Suggestions,
  covers_line: Bool,
  behind: [Rival] = [],
) -> Findings {
  claim result.design == design
    and result.kept == kept
    and result.standard == standard
    and identical(result.suggestions, suggestions)
    and result.covers_line == covers_line
  claim every rival: Rival {
    result.too_close.has(rival)
      == (rivals.has(rival) and comparing.differences(design, rival.design) < standard)
  }

  claim every rival: Rival {
    result.held_up.has(rival)
      == (behind.has(rival) and comparing.differences(design, rival.design) < standard)
  }

  claim every i in 1..result.too_close.size {
    comparing.differences(design, result.too_close[i - 1].design)
      <= comparing.differences(design, result.too_close[i].design)
  }

  claim every rival in result.nearest_clear {
    rivals.has(rival) and comparing.differences(design, rival.design) == standard
  }

  var similar = rivals.filter(rival => comparing.differences(design, rival.design) == standard)
  similar.truncate(most_similar)
  Findings {
    design,
    kept,
    standard,
    covers_line,
    too_close: closest_first(design, rivals, standard),
    held_up: closest_first(design, behind, standard),
    nearest_clear: similar,
    suggestions,
  }
}

// Whether something is in the way, and all of it is still pending.
pub fn Findings.must_wait(self) -> Bool {
  not @too_close.is_empty() and @too_close.all(rival => rival.standing is :waiting(_, _))
}

pub fn closest_first(design: Design, rivals: [Rival], standard: Standard) -> List<Rival> {
  rivals
    .filter(rival => comparing.is_too_close(design, rival.design, standard))
    .sorted_by(rival => comparing.differences(design, rival.design))
}
