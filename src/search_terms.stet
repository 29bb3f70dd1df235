// What a right answer from the search desk is, in terms of the saved rows. Only claims use this.
part of search

import ../share/comparing { differences }

// What a search covers. Each scope has the whole register.
spec type Scope = register | whole_line | application(id: Str, place: Int)

// Whether an application is waiting in the way of the design that's searched for.
spec fn is_ahead(db: State, scope: Scope, id: Str) -> Bool {
  theirs = db.place_of(id) else return false
  match scope {
    :register => false
    :whole_line => true
    :application(_, place) => theirs < place
  }
}

// Whether an application would only be in the way of a revision, which goes to the back.
spec fn is_behind(db: State, scope: Scope, id: Str) -> Bool {
  scope is :application(own, place)
    and id != own
    and db.place_of(id) is some(theirs)
    and theirs >= place
}

spec fn is_search_of(
  db: State,
  design: Design,
  kept: Features,
  scope: Scope,
  found: Findings,
) -> Bool {
  found.design == design
    and found.kept == kept
    and found.standard == db.standard
    and found.covers_line == (scope is not :register)
    and misses_no_arms(db, found)
    and misses_no_application(db, scope, found)
    and lists_only_clashes(db, scope, found)
    and suggests_rightly(db, scope, design, kept, found.suggestions)
}

spec fn misses_no_arms(db: State, found: Findings) -> Bool {
  every number: Int {
    if db.register.row(number) is some(entry)
        and differences(found.design, entry.design) < db.standard {
      found.too_close.has(Rival {
        standing: :recorded(number),
        bearer: entry.bearer,
        design: entry.design,
      })
    }
  }
}

spec fn misses_no_application(db: State, scope: Scope, found: Findings) -> Bool {
  every id: Text {
    if db.application(id) is some(other)
        and differences(found.design, other.proposal.design) < db.standard {
      (if is_ahead(db, scope, id) { has_rival_for(db, found.too_close, id) })
        and (if is_behind(db, scope, id) { has_rival_for(db, found.held_up, id) })
    }
  }
}

spec fn lists_only_clashes(db: State, scope: Scope, found: Findings) -> Bool {
  (every rival in found.too_close {
    differences(found.design, rival.design) < db.standard
      and is_real(db, rival)
      and (if rival.standing is :waiting(id, _) { is_ahead(db, scope, id) })
  })
    and (every rival in found.held_up {
      differences(found.design, rival.design) < db.standard
        and is_real(db, rival)
        and rival.standing is :waiting(id, _)
        and is_behind(db, scope, id)
    })
}

// A desk suggests what's best among the designs that clear all that it covers. A file suggests what
// its applicant's desk would, less what's too close to another in line.
spec fn suggests_rightly(
  db: State,
  scope: Scope,
  design: Design,
  kept: Features,
  found: Suggestions,
) -> Bool {
  opaque
  suggesting.are_right(
    design,
    kept,
    it => is_free(db, scope, it),
    it => is_spared(db, scope, it),
    found,
  )
}

spec fn is_free(db: State, scope: Scope, design: Design) -> Bool {
  db.is_clear_of_register(design)
    and (if scope is :whole_line { db.is_clear_of_line(design, none) })
}

spec fn is_spared(db: State, scope: Scope, design: Design) -> Bool {
  if scope is :application(id, _) { db.is_clear_of_line(design, id) }
}

spec fn is_whole_line(db: State, line: [InLine]) -> Bool {
  (every id: Text {
    if access.saved_in_line(db, id) is some(waiting) { line.has(waiting) }
  }) and (every waiting in line { access.saved_in_line(db, waiting.id) == waiting })
}

// Whether there's an entry or an application with this rival's name and design.
spec fn is_real(db: State, rival: Rival) -> Bool {
  match rival.standing {
    :recorded(number) => db.register.row(number) is some(entry)
      and entry.bearer == rival.bearer
      and entry.design == rival.design
    :waiting(id, _) => db.application(id) is some(application)
      and describes(rival, id, application.proposal.bearer, application.proposal.design)
  }
}

// Whether a rival is an entry of the register, and is too close to a design.
pub spec fn is_recorded_near(db: State, design: Design, rival: Rival) -> Bool {
  rival.standing is :recorded(_)
    and is_real(db, rival)
    and differences(design, rival.design) < db.standard
}

spec fn describes(rival: Rival, id: Str, bearer: Str, design: Design) -> Bool {
  rival.standing is :waiting(named, _)
    and named == id
    and rival.bearer == bearer
    and rival.design == design
}

spec fn has_rival_for(db: State, rivals: [Rival], id: Str) -> Bool {
  db.application(id) is some(application) and any rival in rivals {
    describes(rival, id, application.proposal.bearer, application.proposal.design)
  }
}

proof fn close_ones_are_kept(db: State, design: Design, given: [Rival], listed: [Rival]) {
  require every rival in given {
    if differences(design, rival.design) < db.standard { listed.has(rival) }
  }

  claim every id: Text {
    if has_rival_for(db, given, id)
        and db.application(id) is some(other)
        and differences(design, other.proposal.design) < db.standard {
      has_rival_for(db, listed, id)
    }
  }
}

proof fn lists_stand_for_rows(
  db: State,
  scope: Scope,
  design: Design,
  kept: Features,
  rivals: [Design],
  line: [Design],
  found: Suggestions,
) {
  require every it: Design { is_clear(it, rivals, db.standard) == is_free(db, scope, it) }
  require every it: Design { is_clear(it, line, db.standard) == is_spared(db, scope, it) }
  require suggesting.are_right(
    design,
    kept,
    it => is_clear(it, rivals, db.standard),
    it => is_clear(it, line, db.standard),
    found,
  )

  claim suggests_rightly(db, scope, design, kept, found)
}

proof fn verdict_matches_the_rows(db: State, id: Str, place: Int, found: Findings) {
  require db.application(id)?.proposal.design == found.design and db.place_of(id) == place
  require misses_no_arms(db, found)
  require misses_no_application(db, :application(id, place), found)
  require lists_only_clashes(db, :application(id, place), found)

  claim found.too_close.is_empty()
    == (db.is_clear_of_register(found.design) and db.has_priority(id))
  claim found.must_wait() == (db.is_clear_of_register(found.design) and not db.has_priority(id))

  prove db.is_clear_of_register(found.design)
    == (every rival in found.too_close { rival.standing is :waiting(_, _) })
  prove db.has_priority(id) == (every rival in found.too_close { rival.standing is :recorded(_) })
}
