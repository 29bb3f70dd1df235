// The search desk, which tries a design without saving anything.
import server/backend { User }
import ../share/design { Design }
import ./findings { Findings, Rival }
import ./state { State }

export query look_up(_user: User, db: State, design: Design) -> Findings {
  Findings(design, recorded_rivals(db), db.standard)
}

pub fn recorded_rivals(db: State) -> List<Rival> {
  db.register.all().map(row => {
    Rival { standing: :recorded(row.key()), bearer: row.value().bearer, design: row.value().design }
  })
}
