// The line of waiting applications, and the history that's kept as they move through it.
import server/backend { Tx }
import server/private_rows { Private }
import ./access { Case }
import ./records { Application, Proposal, Stage, Step }
import ./state { State }

pub fn take_last_place(edit db: State) -> Stage {
  db.last_place += 1
  :waiting(db.last_place)
}

// This reads only the index of places, so it tells nothing about the designs ahead.
pub fn count_ahead(db: State, place: Int) -> Int {
  db.applications.all_by(it => it.place).before(place).count()
}

// Adds an application at the back of the line, and returns its id.
pub fn join(edit db: State, edit tx: Tx, proposal: Proposal) -> Text {
  (id, stage) = (tx.new_id(), take_last_place(edit db))
  application = Application { proposal, stage, since: tx.now }
  db.applications.insert(id, Private(tx.user_id, application))
  add_to_history(edit db, edit tx, Case { id, applicant_id: tx.user_id, application })
  id
}

// Saves an application at a new stage.
pub fn move(edit db: State, edit tx: Tx, take case: Case, stage: Stage) {
  case.application.stage = stage
  case.application.since = tx.now
  save(edit db, case)
  add_to_history(edit db, edit tx, case)
}

pub fn save(edit db: State, case: Case) {
  db.applications.put(case.id, Private(case.applicant_id, case.application))
}

fn add_to_history(edit db: State, edit tx: Tx, case: Case) {
  Application { proposal, stage, .. } = case.application
  step = Step { at: tx.now, actor_id: tx.user_id, design: proposal.design, stage }
  db.history.insert((case.id, tx.new_id()), Private(case.applicant_id, step))
}
