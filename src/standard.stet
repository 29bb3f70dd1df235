// The office's standard, which is how many features must differ.
import calls { Edit }
import server/backend { Staff, Tx }
import ../share/comparing
import ../share/comparing { Standard }
import ./access
import ./roles
import ./search
import ./state { State }

// `clear_at[n - 1]` is how many of the waiting applications would be clear at a standard of n.
pub data Outlook { standard: Standard, waiting: Int, clear_at: List<Int> }

export query outlook(staff: Staff, db: State) -> Outlook {
  var taken = search.recorded_designs(db)
  line = access.line(db, staff)
  var clear_at = List.filled(5, 0)
  for waiting in line {
    design = waiting.design
    fewest = taken.map(other => comparing.differences(design, other)).min() else 5
    for level in 1..=fewest { clear_at[level - 1] += 1 }
    taken.push(design)
  }

  Outlook { standard: db.standard, waiting: line.size, clear_at }
}

export mutation set(
  _staff: Staff,
  edit db: State,
  edit tx: Tx,
  change: Edit<Standard>,
) -> Standard {
  claim succeeds
    == (old tx.role >= roles.Role.registrar.rank() and change.over(old db.standard) returns _)
  claim if succeeds {
    db.standard == result and result == change.over(old db.standard)
  }

  roles.check_is_registrar(tx.role)
  db.standard = change.over(db.standard)
  db.standard
}
