// The rules about applications and the register, which `State.rules` applies to every change.
// They're written apart from the mutations' own checks, so that one slip can't loosen both. The
// exception is the applicant's search, which has claims of its own.
import server/private_rows { Private }
import ../share/comparing { differences }
import ../share/design { Design }
import ./records { Amendment, Application, Entry, full_history, most_applications, Step }
import ./search
import ./state { office, State }

// Only `State.rules` may reach this, as main.stet claims.
fn opened<T: Copy + Owned>(stored: Private<T>) -> T {
  stored.read(private_rows.read_as(stored.owner)) else panic("that's its owner's reader")
}

// Each granted entry is compared with the register as it ends up, so this also covers two that
// arrive in one change.
pub fn grants_are_distinct(before: State, after: State) -> Bool {
  after.register.all_changes(before.register, (number, _, new_entry) => {
    entry = new_entry else return true
    entry.origin is :existing(_) or stands_apart(after, number, entry.design)
  })
}

fn stands_apart(db: State, number: Int, design: Design) -> Bool {
  claim result == (every other: Int {
    if other != number and db.register.row(other) is some(entry) {
      differences(design, entry.design) >= db.standard
    }
  })

  for row in db.register.all() {
    if row.key() != number and differences(design, row.value().design) < db.standard {
      return false
    }
  }

  true
}

// This goes by the new entries, which `grants_match_approvals` ties to the approvals.
pub fn earlier_has_priority(before: State, after: State) -> Bool {
  after.register.all_changes(before.register, (_, _, new_entry) => {
    entry = new_entry else return true
    :granted(id) = entry.origin else return true
    was = opened(before.applications.get(id) else return false)
    was.stage is :waiting(place) and is_first_with(before, entry.design, place)
  })
}

fn is_first_with(db: State, design: Design, place: Int) -> Bool {
  claim result == (every id: Text {
    if db.applications.row(id) is some(row)
        and opened(row).stage is :waiting(earlier)
        and earlier < place {
      differences(design, opened(row).proposal.design) >= db.standard
    }
  })

  for row in db.applications.all() {
    other = opened(row.value())
    is_ahead = other.stage is :waiting(other_place) and other_place < place
    if is_ahead and differences(design, other.proposal.design) < db.standard { return false }
  }

  true
}

// An applicant can search the register for themselves. If they're clear of it and are still turned
// away for a clash, they've learned of a pending design.
pub fn held_up_applications_wait(before: State, after: State) -> Bool {
  after.applications.all_changes(before.applications, (_, old_row, new_row) => {
    if opened(new_row else return true).stage is not :returned(_) { return true }
    was = opened(old_row else return true)
    :waiting(place) = was.stage else return true
    design = was.proposal.design
    not is_clear_of_entries(before, design) or is_first_with(before, design, place)
  })
}

fn is_clear_of_entries(db: State, design: Design) -> Bool {
  claim result == db.is_clear_of_register(design)

  for row in db.register.all() {
    if differences(design, row.value().design) < db.standard { return false }
  }

  true
}

// An approval and its entry in the register come together, and agree.
pub fn grants_match_approvals(before: State, after: State) -> Bool {
  has_entries = after.applications.all_changes(before.applications, (id, _, new_row) => {
    now = opened(new_row else return true)
    :approved(number) = now.stage else return true
    entry = after.register.get(number) else return false
    not before.register.has(number)
      and entry.origin == :granted(id)
      and entry.design == now.proposal.design
      and entry.bearer == now.proposal.bearer
  })

  has_entries and after.register.all_changes(before.register, (number, _, new_entry) => {
    :granted(id) = (new_entry else return true).origin else return true
    opened(after.applications.get(id) else return false).stage == :approved(number)
  })
}

pub fn only_applicants_apply(before: State, after: State, user_id: Str) -> Bool {
  after.applications.all_changes(before.applications, (_, old_row, new_row) => {
    row = new_row else return false
    (old_row?.owner else row.owner) == row.owner
      and (is_decided(opened(row)) or row.owner == user_id)
  })
}

// Filing and revising are the only changes that leave an application waiting, or reword it.
pub fn nothing_is_filed_or_revised(before: State, after: State) -> Bool {
  after.applications.all_changes(before.applications, (_, old_row, new_row) => {
    now = opened(new_row else return true)
    was = opened(old_row else return false)
    now.stage is not :waiting(_) and now.proposal == was.proposal
  })
}

pub fn only_researchers_decide(
  before: State,
  after: State,
  user_id: Str,
  is_in_office: Bool,
) -> Bool {
  after.applications.all_changes(before.applications, (_, old_row, new_row) => {
    row = new_row else return true
    if not is_decided(opened(row)) { return true }
    was = opened(old_row else return false)
    is_in_office
      and row.owner != user_id
      and was.stage is :waiting(_)
      and was.proposal == opened(row).proposal
  })
}

fn is_decided(application: Application) -> Bool { application.stage is :approved(_) | :returned(_) }

// A revision goes to the back, so a change has to clear the whole line. The application that's
// being returned has left that.
pub fn offered_changes_are_clear(before: State, after: State) -> Bool {
  after.applications.all_changes(before.applications, (_, _, new_row) => {
    now = opened(new_row else return true)
    :returned(advice) = now.stage else return true
    advice.changes.all(changed => is_clear_of_all(after, changed))
  })
}

// Any other offer would tell the applicant that those which they can find are spoken for.
pub fn offered_changes_are_suggested(before: State, after: State) -> Bool {
  after.applications.all_changes(before.applications, (_, _, new_row) => {
    now = opened(new_row else return true)
    :returned(advice) = now.stage else return true
    if advice.changes.is_empty() { return true }
    suggested = search.suggest_to_applicant(before, now.proposal.design, now.proposal.kept).changes
    advice.changes.all(changed => suggested.has(changed))
  })
}

pub fn offered_changes_differ(before: State, after: State) -> Bool {
  after.applications.all_changes(before.applications, (_, _, new_row) => {
    :returned(advice) = opened(new_row else return true).stage else return true
    advice.changes.all(changed => advice.changes.count(it => it == changed) == 1)
  })
}

fn is_clear_of_all(db: State, design: Design) -> Bool {
  claim result == (db.is_clear_of_register(design) and db.is_clear_of_line(design, none))

  if not is_clear_of_entries(db, design) { return false }
  for row in db.applications.all() {
    other = opened(row.value())
    if other.stage is :waiting(_) and differences(design, other.proposal.design) < db.standard {
      return false
    }
  }

  true
}

// A design keeps the place that it had, or else takes one that has never been given.
pub fn nobody_jumps_the_line(before: State, after: State) -> Bool {
  after.last_place >= before.last_place
    and after.applications.all_changes(before.applications, (_, old_row, new_row) => {
      now = opened(new_row else return true)
      :waiting(place) = now.stage else return true
      if before.last_place < place <= after.last_place { return true }
      was = opened(old_row else return false)
      was.stage == now.stage and was.proposal.design == now.proposal.design
    })
}

pub fn closed_stay_closed(before: State, after: State) -> Bool {
  after.applications.all_old_rows(
    before.applications,
    row => opened(row).stage is :waiting(_) | :returned(_),
  )
}

// An application moves when it's filed, and whenever its stage or its place changes.
fn has_moved(old_row: Private<Application>?, new_row: Private<Application>) -> Bool {
  opened(old_row else return true).stage != opened(new_row).stage
}

// These are the two ways in which an applicant adds rows. Any other move leaves the line, so it can
// only come once for each place that's taken.
pub fn applicants_stay_within_limits(before: State, after: State) -> Bool {
  after.applications.all_changes(before.applications, (id, old_row, new_row) => {
    row = new_row else return true
    if old_row is none {
      return after.applications.count_by(it => it.applicant, row.owner) <= most_applications
    }

    rejoins = has_moved(old_row, row) and opened(row).stage is :waiting(_)
    not rejoins or before.history.count_under(id) < full_history
  })
}

// A move adds just one line to the history. It also sets `since`, by which a researcher's screen
// is known to be out of date.
pub fn moves_are_recorded(before: State, after: State, now: Moment) -> Bool {
  after.applications.all_changes(before.applications, (id, old_row, new_row) => {
    row = new_row else return true
    if not has_moved(old_row, row) {
      return old_row.map(it => opened(it).since) == opened(row).since
    }

    opened(row).since == now and after.history.count_under(id) == before.history.count_under(id) + 1
  })
}

// A new line of history tells of a move that this change made, and belongs to the applicant.
pub fn history_is_true(before: State, after: State, user_id: Str, now: Moment) -> Bool {
  after.history.all_changes(before.history, ((id, _), _, new_line) => {
    line = new_line else return true
    row = after.applications.get(id) else return false
    Application { proposal, stage, .. } = opened(row)
    has_moved(before.applications.get(id), row)
      and line.owner == row.owner
      and opened(line) == Step { at: now, actor_id: user_id, design: proposal.design, stage }
  })
}

// Whether existing arms were entered, corrected or removed.
fn is_amendment(old_entry: Entry?, new_entry: Entry?) -> Bool {
  old_entry != new_entry
    and (old_entry?.origin is some(:existing(_)) or new_entry?.origin is some(:existing(_)))
}

pub fn amendments_are_recorded(before: State, after: State) -> Bool {
  after.register.all_changes(before.register, (number, old_entry, new_entry) => {
    not is_amendment(old_entry, new_entry)
      or after.amendments.count_under(number) == before.amendments.count_under(number) + 1
  })
}

// A new line also comes after every earlier one.
pub fn amendments_are_true(before: State, after: State, user_id: Str, now: Moment) -> Bool {
  after.amendments.all_changes(before.amendments, ((number, line_number), _, new_line) => {
    line = new_line else return true
    (old_entry, new_entry) = (before.register.get(number), after.register.get(number))
    is_amendment(old_entry, new_entry)
      and before.amendments.size() < line_number <= after.amendments.size()
      and line.owner == office
      and opened(line)
        == Amendment { at: now, actor_id: user_id, before: old_entry, after: new_entry }
  })
}

// ## Invariants

pub fn nobody_is_past_last_place(db: State) -> Bool {
  claim result == db.has_valid_places()

  past = db.applications.all_by(it => it.place).after(db.last_place).keys()
  prove every id: Text {
    past.has(id)
      == (db.application(id) is some(it) and it.stage is :waiting(place) and place > db.last_place)
  }

  prove if past.size > 0 { past.has(past[0]) }
  past.is_empty()
}

pub fn no_entry_is_past_last(db: State) -> Bool {
  claim result == db.has_valid_numbers()

  past = db.register.all().after(db.last_entry).keys()
  prove every number: Int {
    past.has(number) == (db.register.row(number) is not none and number > db.last_entry)
  }

  past.is_empty()
}
