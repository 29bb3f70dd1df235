// What a search reports about one design, given the others that it has to be told apart from.
import ../share/comparing
import ../share/comparing { Standard }
import ../share/design { Design }

// Why a design is spoken for.
pub type Standing = recorded(number: Int)

pub data Rival { standing: Standing, bearer: Text, design: Design }

pub data Findings {
  design: Design,
  standard: Standard,
  too_close: List<Rival>,      // closest first
  nearest_clear: List<Rival>,  // a few that only just pass, for comparison
  changes: List<Design>,       // empty unless something is too close
}

const most_nearest = 3

pub fn Findings.new(design: Design, rivals: [Rival], standard: Standard) -> Findings {
  claim every rival in rivals {
    result.too_close.has(rival) == (comparing.differences(design, rival.design) < standard)
  }

  too_close = rivals
    .filter(rival => comparing.is_too_close(design, rival.design, standard))
    .sorted_by(rival => comparing.differences(design, rival.design))
  var nearest_clear =
    rivals.filter(rival => comparing.differences(design, rival.design) == standard)
  nearest_clear.truncate(most_nearest)
  changes: List<Design> = if too_close.is_empty() {
    []
  } else {
    comparing.clearing_changes(design, rivals.map(rival => rival.design), standard)
  }

  Findings { design, standard, too_close, nearest_clear, changes }
}
