// How far an application has got, as both its applicant and the office are shown it.
import ../share/design { Design }
import ../share/statuses { StatusWith }
import ./access { Case }
import ./account
import ./line
import ./records { Advice, Proposal, Stage, Step }
import ./state { State }

pub type Status = StatusWith<Advice>

pub data Summary { key id: Text, proposal: Proposal, status: Status, since: Moment }

pub type Happening = filed | revised | returned(advice: Text) | approved | withdrawn

pub data Event { at: Moment, actor: Text, design: Design, happening: Happening }

pub fn status_at(db: State, stage: Stage) -> Status {
  match stage {
    :waiting(place) => :waiting(line.count_ahead(db, place) + 1)
    :returned(advice) => :returned(advice)
    :approved(entry) => :approved(entry)
    :withdrawn => :withdrawn
  }
}

pub fn summary(db: State, case: Case) -> Summary {
  Summary {
    id: case.id,
    proposal: case.application.proposal,
    status: status_at(db, case.application.stage),
    since: case.application.since,
  }
}

pub fn events(db: State, history: [Step]) -> List<Event> {
  var found = List<Event>()
  for i, step in history {
    happening: Happening = match step.stage {
      :waiting(_) => if i == 0 { :filed } else { :revised }
      :returned(advice) => :returned(advice.text)
      :approved(_) => :approved
      :withdrawn => :withdrawn
    }

    found.push(Event {
      at: step.at,
      actor: account.name_of(db, step.actor_id),
      design: step.design,
      happening,
    })
  }

  found
}
