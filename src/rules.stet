// The rules about applications, which `State.rules` applies to every change. They're written apart
// from the mutations, and share none of their checks.
import server/private_rows { Private }
import ./records { Application }
import ./state { State }

// Only `State.rules` may reach this, as main.stet claims.
fn opened(stored: Private<Application>) -> Application {
  stored.read(private_rows.read_as(stored.owner)) else panic("that's its owner's reader")
}

pub fn only_applicants_apply(before: State, after: State, user_id: Str) -> Bool {
  after.applications.all_changes(before.applications, (_, old_row, new_row) => {
    row = new_row else return false
    row.owner == user_id and (old_row?.owner else user_id) == user_id
  })
}

// A design keeps the place that it had, or else takes one that has never been given.
pub fn nobody_jumps_the_line(before: State, after: State) -> Bool {
  after.last_place >= before.last_place
    and after.applications.all_changes(before.applications, (_, old_row, new_row) => {
      now = opened(new_row else return true)
      :waiting(place) = now.stage else return true
      if before.last_place < place <= after.last_place { return true }
      was = opened(old_row else return false)
      was.stage == now.stage and was.proposal.design == now.proposal.design
    })
}

pub fn closed_stay_closed(before: State, after: State) -> Bool {
  after.applications.all_old_rows(before.applications, row => opened(row).stage is :waiting(_))
}
