// The search desk, which compares a design with others and saves nothing.
part search_terms

import server/backend { Staff, User }
import server/store
import ../share/design { Design }
import ./access
import ./access { Case }
import ./findings { Findings, Rival }
import ./records { Entry }
import ./roles { Role }
import ./state { State }

// For the office this covers the line too, as if the design were to join the back of it.
export query look_up(user: User, db: State, design: Design) -> Findings {
  spec scope = if user.role >= Role.researcher.rank() { Scope.whole_line } else { Scope.register }
  claim succeeds and is_search_of(db, design, scope, result)

  line = access.line_seen_by(db, user) else return in_register(user, db, design)
  waiting = waiting_rivals(line, _ => true)
  prove every id: Text {
    if is_ahead(db, scope, id) { has_rival_for(db, waiting, id) }
  }

  Findings(design, recorded_rivals(db.register) + waiting, db.standard, covers_line: true)
}

export query in_register(_user: User, db: State, design: Design) -> Findings {
  claim succeeds and is_search_of(db, design, :register, result)

  Findings(design, recorded_rivals(db.register), db.standard, covers_line: false)
}

// Returns none if the application isn't waiting.
pub fn findings_for(db: State, staff: Staff, id: Str) -> Findings? {
  claim (result is none) == (db.place_of(id) is none)
  claim if result is some(found)
      and db.application(id) is some(application)
      and application.stage is :waiting(place) {
    is_search_of(db, application.proposal.design, :application(id, place), found)
  }

  // It finds nothing in the way just when `decisions.approve` wouldn't.
  claim if result is some(found) {
    found.too_close.is_empty() == (db.is_clear_of_register(found.design) and db.has_priority(id))
  }

  // It has to wait just when it's clear of the register, and too close to one ahead.
  claim if result is some(found) {
    found.must_wait() == (db.is_clear_of_register(found.design) and not db.has_priority(id))
  }

  line = access.line(db, staff)
  application = (try line.first_where(case => case.id == id)).application
  :waiting(place) = application.stage else panic("it's in the line")
  ahead = recorded_rivals(db.register) + waiting_rivals(line, case => case.is_ahead_of(place))
  behind = waiting_rivals(line, case => case.id != id and not case.is_ahead_of(place))
  spec scope = Scope.application(id, place)
  prove every other: Text {
    if is_ahead(db, scope, other) { has_rival_for(db, ahead, other) }
  }

  prove every other: Text {
    if is_behind(db, scope, other) { has_rival_for(db, behind, other) }
  }

  design = application.proposal.design
  found = Findings(design, ahead, db.standard, covers_line: true, behind: behind)
  proof close_ones_are_kept(db, design, ahead, found.too_close)
  proof close_ones_are_kept(db, design, behind, found.held_up)
  found
}

pub fn recorded_designs(db: State) -> List<Design> {
  db.register.all().map(row => row.value().design)
}

fn recorded_rivals(register: store.Table<Int, Entry>) -> List<Rival> {
  claim every rival in result {
    rival.standing is :recorded(number)
      and register.row(number) is some(entry)
      and entry.bearer == rival.bearer
      and entry.design == rival.design
  }

  claim every number: Int {
    if register.row(number) is some(entry) {
      result.has(Rival { standing: :recorded(number), bearer: entry.bearer, design: entry.design })
    }
  }

  register.all().map(row => {
    Rival { standing: :recorded(row.key()), bearer: row.value().bearer, design: row.value().design }
  })
}

fn waiting_rivals(line: [Case], is_wanted: fn(Case) -> Bool) -> List<Rival> {
  claim every rival in result {
    any case in line {
      is_wanted(case) and describes(rival, case.id, case.application)
    }
  }

  claim every case in line {
    if is_wanted(case) {
      any rival in result { describes(rival, case.id, case.application) }
    }
  }

  var rivals = List<Rival>()
  for index, case in line {
    invariant every rival in rivals {
      any done in line {
        is_wanted(done) and describes(rival, done.id, done.application)
      }
    }

    invariant every done in line[..index] {
      if is_wanted(done) {
        any rival in rivals { describes(rival, done.id, done.application) }
      }
    }

    if not is_wanted(case) { continue }
    proposal = case.application.proposal
    rivals.push(Rival {
      standing: :waiting(case.id, index + 1),
      bearer: proposal.bearer,
      design: proposal.design,
    })
  }

  rivals
}
