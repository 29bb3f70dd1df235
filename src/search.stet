// The search desk, which compares a design with others and saves nothing.
part search_terms

import server/backend { Staff, User }
import server/store
import ../share/comparing { Features, is_clear }
import ../share/design { Design }
import ./access
import ./access { InLine }
import ./findings
import ./findings { Findings, Rival }
import ./records { Entry }
import ./roles { Role }
import ./state { State }
import ./suggesting { Suggestions }

// For the office this covers the line too, as if the design were to join the back of it.
export query look_up(
  user: User,
  db: State,
  design: Design,
  kept: Features = Features {},
) -> Findings {
  spec scope = if user.role >= Role.researcher.rank() { Scope.whole_line } else { Scope.register }
  claim succeeds and is_search_of(db, design, kept, scope, result)

  line = access.line_seen_by(db, user) else return in_register(user, db, design, kept: kept)
  waiting = waiting_rivals(line, _ => true)
  prove every id: Text {
    if is_ahead(db, scope, id) { has_rival_for(db, waiting, id) }
  }

  rivals = recorded_rivals(db.register) + waiting
  suggestions = suggest_to_office(db, line, design, kept)
  Findings(design, kept, rivals, db.standard, suggestions, covers_line: true)
}

export query in_register(
  _user: User,
  db: State,
  design: Design,
  kept: Features = Features {},
) -> Findings {
  claim succeeds and is_search_of(db, design, kept, :register, result)

  suggestions = suggest_to_applicant(db, design, kept)
  Findings(design, kept, recorded_rivals(db.register), db.standard, suggestions, covers_line: false)
}

// The recorded arms that a design is too close to, closest first.
pub fn too_close_in_register(db: State, design: Design) -> List<Rival> {
  claim every rival: Rival { result.has(rival) == is_recorded_near(db, design, rival) }
  claim result.is_empty() == db.is_clear_of_register(design)

  findings.closest_first(design, recorded_rivals(db.register), db.standard)
}

// Returns none if the application isn't waiting.
pub fn findings_for(db: State, staff: Staff, id: Str) -> Findings? {
  claim (result is none) == (db.place_of(id) is none)
  claim if result is some(found)
      and db.application(id) is some(application)
      and application.stage is :waiting(place) {
    is_search_of(
      db,
      application.proposal.design,
      application.proposal.kept,
      :application(id, place),
      found,
    )
  }

  // It finds nothing in the way just when `decisions.approve` wouldn't.
  claim if result is some(found) {
    found.too_close.is_empty() == (db.is_clear_of_register(found.design) and db.has_priority(id))
  }

  // It has to wait just when it's clear of the register, and too close to one ahead.
  claim if result is some(found) {
    found.must_wait() == (db.is_clear_of_register(found.design) and not db.has_priority(id))
  }

  line = access.line(db, staff)
  own = try line.first_where(it => it.id == id)
  (place, design, kept) = (own.place, own.design, own.kept)
  ahead = recorded_rivals(db.register) + waiting_rivals(line, it => it.place < place)
  behind = waiting_rivals(line, it => it.id != id and it.place >= place)
  spec scope = Scope.application(id, place)
  prove every other: Text {
    if is_ahead(db, scope, other) { has_rival_for(db, ahead, other) }
  }

  prove every other: Text {
    if is_behind(db, scope, other) { has_rival_for(db, behind, other) }
  }

  suggestions = suggest_in_file(db, line, own)
  found = Findings(design, kept, ahead, db.standard, suggestions, covers_line: true, behind: behind)
  proof close_ones_are_kept(db, design, ahead, found.too_close)
  proof close_ones_are_kept(db, design, behind, found.held_up)
  proof verdict_matches_the_rows(db, id, place, found)
  found
}

pub fn suggest_to_applicant(db: State, design: Design, kept: Features) -> Suggestions {
  claim suggests_rightly(db, :register, design, kept, result)
  claim every changed: Design {
    result.changes.has(changed) == db.suggests_to_applicant(design, kept, changed)
  }

  recorded = recorded_designs(db)
  found = Suggestions(design, kept, recorded, db.standard)
  proof lists_stand_for_rows(db, :register, design, kept, recorded, [], found)
  found
}

fn suggest_to_office(db: State, line: [InLine], design: Design, kept: Features) -> Suggestions {
  proved require is_whole_line(db, line)
  claim suggests_rightly(db, :whole_line, design, kept, result)

  taken = recorded_designs(db) + waiting_designs(db, line, none)
  found = Suggestions(design, kept, taken, db.standard)
  proof lists_stand_for_rows(db, :whole_line, design, kept, taken, [], found)
  found
}

// A revision goes to the back, so those behind would be in its way too.
fn suggest_in_file(db: State, line: [InLine], own: InLine) -> Suggestions {
  proved require is_whole_line(db, line)
  spec scope = Scope.application(own.id, own.place)
  claim suggests_rightly(db, scope, own.design, own.kept, result)

  (recorded, others) = (recorded_designs(db), waiting_designs(db, line, own.id))
  found = Suggestions(own.design, own.kept, recorded, db.standard, line: others)
  proof lists_stand_for_rows(db, scope, own.design, own.kept, recorded, others, found)
  found
}

pub fn recorded_designs(db: State) -> List<Design> {
  claim every design: Design {
    is_clear(design, result, db.standard) == db.is_clear_of_register(design)
  }

  designs = db.register.all().map(row => row.value().design)
  prove every number: Int {
    if db.register.row(number) is some(entry) { designs.has(entry.design) }
  }

  prove every design in designs {
    any number: Int { db.register.row(number)?.design == design }
  }

  designs
}

fn waiting_designs(db: State, line: [InLine], apart_from: Str?) -> List<Design> {
  proved require is_whole_line(db, line)
  claim every design: Design {
    is_clear(design, result, db.standard) == db.is_clear_of_line(design, apart_from)
  }

  line.filter(it => apart_from != it.id).map(it => it.design)
}

fn recorded_rivals(register: store.Table<Int, Entry>) -> List<Rival> {
  claim every rival in result {
    rival.standing is :recorded(number)
      and register.row(number) is some(entry)
      and entry.bearer == rival.bearer
      and entry.design == rival.design
  }

  claim every number: Int {
    if register.row(number) is some(entry) {
      result.has(Rival { standing: :recorded(number), bearer: entry.bearer, design: entry.design })
    }
  }

  register.all().map(row => {
    Rival { standing: :recorded(row.key()), bearer: row.value().bearer, design: row.value().design }
  })
}

fn waiting_rivals(line: [InLine], is_wanted: fn(InLine) -> Bool) -> List<Rival> {
  claim every rival in result {
    any waiting in line {
      is_wanted(waiting) and describes(rival, waiting.id, waiting.bearer, waiting.design)
    }
  }

  claim every waiting in line {
    if is_wanted(waiting) {
      any rival in result { describes(rival, waiting.id, waiting.bearer, waiting.design) }
    }
  }

  var rivals = List<Rival>()
  for index, waiting in line {
    invariant every rival in rivals {
      any done in line {
        is_wanted(done) and describes(rival, done.id, done.bearer, done.design)
      }
    }

    invariant every done in line[..index] {
      if is_wanted(done) {
        any rival in rivals { describes(rival, done.id, done.bearer, done.design) }
      }
    }

    if not is_wanted(waiting) { continue }
    rivals.push(Rival {
      standing: :waiting(waiting.id, index + 1),
      bearer: waiting.bearer,
      design: waiting.design,
    })
  }

  rivals
}
