// The search desk, which compares a design with others and saves nothing.
import server/backend { Staff, User }
import ../share/design { Design }
import ./access
import ./access { Case }
import ./findings { Findings, Rival }
import ./state { State }

// For the office this covers the line too, as if the design were to join the back of it.
export query look_up(user: User, db: State, design: Design) -> Findings {
  line = access.line_seen_by(db, user)
  rivals = recorded_rivals(db) + waiting_rivals(line else [])
  Findings(design, rivals, db.standard, covers_line: line is not none)
}

export query in_register(_user: User, db: State, design: Design) -> Findings {
  Findings(design, recorded_rivals(db), db.standard, covers_line: false)
}

// Returns none if the application isn't waiting.
pub fn findings_for(db: State, staff: Staff, id: Str) -> Findings? {
  line = access.line(db, staff)
  index = try line.find_where(case => case.id == id)
  waiting = waiting_rivals(line)
  ahead = recorded_rivals(db) + waiting[..index]
  Findings(
    waiting[index].design,
    ahead,
    db.standard,
    covers_line: true,
    behind: waiting[index + 1..],
  )
}

pub fn recorded_designs(db: State) -> List<Design> {
  db.register.all().map(row => row.value().design)
}

fn recorded_rivals(db: State) -> List<Rival> {
  db.register.all().map(row => {
    Rival { standing: :recorded(row.key()), bearer: row.value().bearer, design: row.value().design }
  })
}

fn waiting_rivals(line: [Case]) -> List<Rival> {
  var rivals = List<Rival>()
  for index, case in line {
    proposal = case.application.proposal
    rivals.push(Rival {
      standing: :waiting(case.id, index + 1),
      bearer: proposal.bearer,
      design: proposal.design,
    })
  }

  rivals
}
