// What applicants do. Nothing here reads anyone else's design, so no reply or refusal can give one
// away.
import server/backend { Tx, User }
import ./access
import ./access { Case }
import ./line
import ./progress
import ./progress { Event, Summary }
import ./records { Application, Proposal }
import ./state { State }

pub data OwnApplication { summary: Summary, events: List<Event> }

// Gives the newest first.
export query mine(user: User, db: State) -> List<Summary> {
  access.own_cases(db, user).map(case => progress.summary(db, case)).reversed()
}

export query one(user: User, db: State, id: Text) -> OwnApplication {
  OwnApplication {
    summary: progress.summary(db, access.own_case(db, user, id)),
    events: progress.events(db, access.own_history(db, user, id)),
  }
}

// Returns the new application's id.
export mutation file(user: User, edit db: State, edit tx: Tx, proposal: Proposal) -> Text {
  access.check_may_apply(user)
  line.join(edit db, edit tx, proposal)
}
