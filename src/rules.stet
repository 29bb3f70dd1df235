// What `State.rules` checks of every change, in the groups and under the numbers of NOTES.md. Each
// group begins with the function that applies its rules, and their checks follow in the same order.
// Each `proved require` has `stet prove` show that no change can break that rule. Rules 20 to 22
// aren't about saved data, so they're left to search.stet and the page.
//
// The checks are written apart from the mutations' own, so that one slip can't loosen both. The
// exception is the applicant's search, which has claims of its own.
import server/private_rows { Private }
import server/saved_state { Tx }
import ../share/comparing { differences }
import ../share/design { Design }
import ./records { Amendment, Application, Entry, full_history, most_applications, Step }
import ./roles
import ./roles { Role }
import ./search
import ./state { office, State }

// Only `State.rules` may reach this, as main.stet claims.
fn opened<T: Copy + Owned>(stored: Private<T>) -> T {
  stored.read(private_rows.read_as(stored.owner)) else panic("that's its owner's reader")
}

// ## Grants

pub fn guard_grants(before: State, after: State, edit tx: Tx) {
  // Rule 1
  is_clear_of_register = tx.keeps_rule(
    "no design is approved while it's too close to recorded arms",
    grants_are_distinct(before, after),
  )
  proved require is_clear_of_register

  // Rule 2
  has_priority = tx.keeps_rule(
    "no design is approved while it's too close to one that's waiting ahead",
    earlier_has_priority(before, after),
  )
  proved require has_priority

  // Rule 3
  is_as_approved = tx.keeps_rule(
    "the arms that are granted are those that were approved",
    grants_match_approvals(before, after),
  )
  proved require is_as_approved

  grants_last =
    tx.keeps_rule("granted arms are never changed or removed", grants_stay_unchanged(before, after))
  proved require grants_last

  // Rule 4 is a claim of `decisions.approve`.
}

// Each granted entry is compared with the register as it ends up, so this also covers two that
// arrive in one change.
fn grants_are_distinct(before: State, after: State) -> Bool {
  after.register.all_changes(before.register, (number, _, new_entry) => {
    entry = new_entry else return true
    entry.origin is :existing(_) or stands_apart(after, number, entry.design)
  })
}

fn stands_apart(db: State, number: Int, design: Design) -> Bool {
  claim result == (every other: Int {
    if other != number and db.register.row(other) is some(entry) {
      differences(design, entry.design) >= db.standard
    }
  })

  for row in db.register.all() {
    if row.key() != number and differences(design, row.value().design) < db.standard {
      return false
    }
  }

  true
}

// This goes by the new entries, which `grants_match_approvals` ties to the approvals.
fn earlier_has_priority(before: State, after: State) -> Bool {
  after.register.all_changes(before.register, (_, _, new_entry) => {
    entry = new_entry else return true
    :granted(id) = entry.origin else return true
    was = opened(before.applications.get(id) else return false)
    was.stage is :waiting(place) and is_first_with(before, entry.design, place)
  })
}

fn is_first_with(db: State, design: Design, place: Int) -> Bool {
  claim result == (every id: Text {
    if db.applications.row(id) is some(row)
        and opened(row).stage is :waiting(earlier)
        and earlier < place {
      differences(design, opened(row).proposal.design) >= db.standard
    }
  })

  for row in db.applications.all() {
    other = opened(row.value())
    is_ahead = other.stage is :waiting(other_place) and other_place < place
    if is_ahead and differences(design, other.proposal.design) < db.standard { return false }
  }

  true
}

// An approval and its entry in the register come together, and agree.
fn grants_match_approvals(before: State, after: State) -> Bool {
  has_entries = after.applications.all_changes(before.applications, (id, _, new_row) => {
    now = opened(new_row else return true)
    :approved(number) = now.stage else return true
    entry = after.register.get(number) else return false
    not before.register.has(number)
      and entry.origin == :granted(id)
      and entry.design == now.proposal.design
      and entry.bearer == now.proposal.bearer
  })

  has_entries and after.register.all_changes(before.register, (number, _, new_entry) => {
    :granted(id) = (new_entry else return true).origin else return true
    opened(after.applications.get(id) else return false).stage == :approved(number)
  })
}

fn grants_stay_unchanged(before: State, after: State) -> Bool {
  after.register.all_old_rows(before.register, entry => entry.origin is :existing(_))
}

// ## Decisions

pub fn guard_decisions(before: State, after: State, edit tx: Tx) {
  // Rule 5. That they saw it is claimed in decisions.stet.
  is_by_researcher = tx.keeps_rule(
    "only a researcher decides an application, as it stands, and never their own",
    only_researchers_decide(before, after, tx.user_id, roles.is_in_office(tx.role)),
  )
  proved require is_by_researcher

  // Rule 6
  held_up_ones_wait = tx.keeps_rule(
    "no application is returned while only one that's waiting ahead is in its way",
    held_up_applications_wait(before, after),
  )
  proved require held_up_ones_wait

  // Rule 7
  offers_are_clear = tx.keeps_rule(
    "a change that's offered with advice clears the register and the line",
    offered_designs_are_clear(before, after),
  )
  proved require offers_are_clear

  offers_are_suggested = tx.keeps_rule(
    "a change that's offered with advice is one that the applicant's own search suggests",
    offered_designs_are_suggested(before, after),
  )
  proved require offers_are_suggested

  offers_differ = tx.keeps_rule("no change is offered twice", offered_designs_differ(before, after))
  proved require offers_differ
}

fn only_researchers_decide(before: State, after: State, user_id: Str, is_in_office: Bool) -> Bool {
  after.applications.all_changes(before.applications, (_, old_row, new_row) => {
    row = new_row else return true
    if not is_decided(opened(row)) { return true }
    was = opened(old_row else return false)
    is_in_office
      and row.owner != user_id
      and was.stage is :waiting(_)
      and was.proposal == opened(row).proposal
  })
}

fn is_decided(application: Application) -> Bool { application.stage is :approved(_) | :returned(_) }

// An applicant can search the register for themselves. If they're clear of it and are still turned
// away for a clash, they've learned of a pending design.
fn held_up_applications_wait(before: State, after: State) -> Bool {
  after.applications.all_changes(before.applications, (_, old_row, new_row) => {
    if opened(new_row else return true).stage is not :returned(_) { return true }
    was = opened(old_row else return true)
    :waiting(place) = was.stage else return true
    design = was.proposal.design
    not is_clear_of_entries(before, design) or is_first_with(before, design, place)
  })
}

fn is_clear_of_entries(db: State, design: Design) -> Bool {
  claim result == db.is_clear_of_register(design)

  for row in db.register.all() {
    if differences(design, row.value().design) < db.standard { return false }
  }

  true
}

// A revision goes to the back, so an offer has to clear the whole line. The application that's
// being returned has left that.
fn offered_designs_are_clear(before: State, after: State) -> Bool {
  after.applications.all_changes(before.applications, (_, _, new_row) => {
    now = opened(new_row else return true)
    :returned(advice) = now.stage else return true
    advice.changes.all(offered => is_clear_of_all(after, offered))
  })
}

fn is_clear_of_all(db: State, design: Design) -> Bool {
  claim result == (db.is_clear_of_register(design) and db.is_clear_of_line(design, none))

  if not is_clear_of_entries(db, design) { return false }
  for row in db.applications.all() {
    other = opened(row.value())
    if other.stage is :waiting(_) and differences(design, other.proposal.design) < db.standard {
      return false
    }
  }

  true
}

// Any other offer would tell the applicant that those which they can find are spoken for.
fn offered_designs_are_suggested(before: State, after: State) -> Bool {
  after.applications.all_changes(before.applications, (_, _, new_row) => {
    now = opened(new_row else return true)
    :returned(advice) = now.stage else return true
    if advice.changes.is_empty() { return true }
    suggested = search.suggest_to_applicant(before, now.proposal.design, now.proposal.kept).changes
    advice.changes.all(offered => suggested.has(offered))
  })
}

fn offered_designs_differ(before: State, after: State) -> Bool {
  after.applications.all_changes(before.applications, (_, _, new_row) => {
    :returned(advice) = opened(new_row else return true).stage else return true
    advice.changes.all(offered => advice.changes.count(it => it == offered) == 1)
  })
}

// ## The register

pub fn guard_register(before: State, after: State, edit tx: Tx) {
  // Rule 8
  is_by_office = tx.keeps_rule(
    "only the office changes the register",
    only_office_changes_register(before, after, roles.is_in_office(tx.role)),
  )
  proved require is_by_office

  is_by_registrar = tx.keeps_rule(
    "only a registrar sets the standard",
    only_registrars_set_standard(before, after, tx.role),
  )
  proved require is_by_registrar

  // Rule 9
  numbers_are_new =
    tx.keeps_rule("an entry's number is never used again", entry_numbers_are_new(before, after))
  proved require numbers_are_new

  // Rule 10
  lines_last = tx.keeps_rule(
    "the register's history is never changed",
    amendments_stay_unchanged(before, after),
  )
  proved require lines_last

  adds_a_line = tx.keeps_rule(
    "each change to existing arms adds a line to the register's history",
    amendments_are_recorded(before, after),
  )
  proved require adds_a_line

  lines_are_true = tx.keeps_rule(
    "a line of the register's history tells of a real change, and is the office's",
    amendments_are_true(before, after, tx.user_id, tx.now),
  )
  proved require lines_are_true
}

fn only_office_changes_register(before: State, after: State, is_in_office: Bool) -> Bool {
  after.register.all_changes(before.register, (_, _, _) => is_in_office)
}

fn only_registrars_set_standard(before: State, after: State, role: Int) -> Bool {
  after.standard == before.standard or role >= Role.registrar.rank()
}

fn entry_numbers_are_new(before: State, after: State) -> Bool {
  after.last_entry >= before.last_entry
    and after.register.all_changes(before.register, (number, old_entry, _) => {
      old_entry is not none or before.last_entry < number <= after.last_entry
    })
}

fn amendments_stay_unchanged(before: State, after: State) -> Bool {
  after.amendments.all_old_rows(before.amendments, _ => false)
}

fn amendments_are_recorded(before: State, after: State) -> Bool {
  after.register.all_changes(before.register, (number, old_entry, new_entry) => {
    not is_amendment(old_entry, new_entry)
      or after.amendments.count_under(number) == before.amendments.count_under(number) + 1
  })
}

// A new line also comes after every earlier one.
fn amendments_are_true(before: State, after: State, user_id: Str, now: Moment) -> Bool {
  after.amendments.all_changes(before.amendments, ((number, line_number), _, new_line) => {
    line = new_line else return true
    (old_entry, new_entry) = (before.register.get(number), after.register.get(number))
    is_amendment(old_entry, new_entry)
      and before.amendments.size() < line_number <= after.amendments.size()
      and line.owner == office
      and opened(line)
        == Amendment { at: now, actor_id: user_id, before: old_entry, after: new_entry }
  })
}

// Whether existing arms were entered, corrected or removed.
fn is_amendment(old_entry: Entry?, new_entry: Entry?) -> Bool {
  old_entry != new_entry
    and (old_entry?.origin is some(:existing(_)) or new_entry?.origin is some(:existing(_)))
}

// ## Applications

pub fn guard_applications(before: State, after: State, edit tx: Tx) {
  // Rule 11
  is_by_applicant = tx.keeps_rule(
    "only its applicant files, revises or withdraws an application",
    only_applicants_apply(before, after, tx.user_id),
  )
  proved require is_by_applicant

  is_not_by_office = tx.keeps_rule(
    "the office's people don't file or revise an application",
    office_does_not_apply(before, after, tx),
  )
  proved require is_not_by_office

  closed_ones_last = tx.keeps_rule(
    "an approved or withdrawn application never changes",
    closed_stay_closed(before, after),
  )
  proved require closed_ones_last

  // Rule 12
  takes_last_place = tx.keeps_rule(
    "a new or revised design takes the last place in line",
    nobody_jumps_the_line(before, after),
  )
  proved require takes_last_place

  // Rule 13
  lines_last = tx.keeps_rule(
    "an application's history is never changed",
    history_stays_unchanged(before, after),
  )
  proved require lines_last

  // These two rest on `is_valid`, without which a revision could be given the place that it had.
  adds_a_line = moves_are_recorded(before, after, tx.now)
  tx.guard_rule("each move of an application is dated, and adds a line to its history", adds_a_line)
  lines_are_true = history_is_true(before, after, tx.user_id, tx.now)
  tx.guard_rule("a line of history tells of a real move, and is its applicant's", lines_are_true)
  if not tx.skips_proof {
    proved require if before.is_valid() { adds_a_line }
    proved require if before.is_valid() { lines_are_true }
  }

  // Rule 14
  is_within_limits = tx.keeps_rule(
    "an applicant can't file or revise without end",
    applicants_stay_within_limits(before, after),
  )
  proved require is_within_limits

  // Rule 15 is a claim of `people.give_role`, and 16 and 17 are claimed in applications.stet.
}

fn only_applicants_apply(before: State, after: State, user_id: Str) -> Bool {
  after.applications.all_changes(before.applications, (_, old_row, new_row) => {
    row = new_row else return false
    (old_row?.owner else row.owner) == row.owner
      and (is_decided(opened(row)) or row.owner == user_id)
  })
}

// `tx.role` is from when the request arrived, and a role may have been given since.
fn office_does_not_apply(before: State, after: State, tx: Tx) -> Bool {
  has_joined_office = tx.members.get(tx.user_id) is some(it) and roles.is_in_office(it.role)
  not (roles.is_in_office(tx.role) or has_joined_office)
    or nothing_is_filed_or_revised(before, after)
}

// Filing and revising are the only changes that leave an application waiting, or reword it.
fn nothing_is_filed_or_revised(before: State, after: State) -> Bool {
  after.applications.all_changes(before.applications, (_, old_row, new_row) => {
    now = opened(new_row else return true)
    was = opened(old_row else return false)
    now.stage is not :waiting(_) and now.proposal == was.proposal
  })
}

fn closed_stay_closed(before: State, after: State) -> Bool {
  after.applications.all_old_rows(
    before.applications,
    row => opened(row).stage is :waiting(_) | :returned(_),
  )
}

// A design keeps the place that it had, or else takes one that has never been given.
fn nobody_jumps_the_line(before: State, after: State) -> Bool {
  after.last_place >= before.last_place
    and after.applications.all_changes(before.applications, (_, old_row, new_row) => {
      now = opened(new_row else return true)
      :waiting(place) = now.stage else return true
      if before.last_place < place <= after.last_place { return true }
      was = opened(old_row else return false)
      was.stage == now.stage and was.proposal.design == now.proposal.design
    })
}

fn history_stays_unchanged(before: State, after: State) -> Bool {
  after.history.all_old_rows(before.history, _ => false)
}

// A move adds just one line to the history. It also sets `since`, by which a researcher's screen
// is known to be out of date.
fn moves_are_recorded(before: State, after: State, now: Moment) -> Bool {
  after.applications.all_changes(before.applications, (id, old_row, new_row) => {
    row = new_row else return true
    if not has_moved(old_row, row) {
      return old_row.map(it => opened(it).since) == opened(row).since
    }

    opened(row).since == now and after.history.count_under(id) == before.history.count_under(id) + 1
  })
}

// A new line of history tells of a move that this change made, and belongs to the applicant.
fn history_is_true(before: State, after: State, user_id: Str, now: Moment) -> Bool {
  after.history.all_changes(before.history, ((id, _), _, new_line) => {
    line = new_line else return true
    row = after.applications.get(id) else return false
    Application { proposal, stage, .. } = opened(row)
    has_moved(before.applications.get(id), row)
      and line.owner == row.owner
      and opened(line) == Step { at: now, actor_id: user_id, design: proposal.design, stage }
  })
}

// An application moves when it's filed, and whenever its stage or its place changes.
fn has_moved(old_row: Private<Application>?, new_row: Private<Application>) -> Bool {
  opened(old_row else return true).stage != opened(new_row).stage
}

// These are the two ways in which an applicant adds rows. Any other move leaves the line, so it can
// only come once for each place that's taken.
fn applicants_stay_within_limits(before: State, after: State) -> Bool {
  after.applications.all_changes(before.applications, (id, old_row, new_row) => {
    row = new_row else return true
    if old_row is none {
      return after.applications.count_by(it => it.applicant, row.owner) <= most_applications
    }

    rejoins = has_moved(old_row, row) and opened(row).stage is :waiting(_)
    not rejoins or before.history.count_under(id) < full_history
  })
}

// ## Secrets and names

pub fn guard_notes_and_names(before: State, after: State, edit tx: Tx) {
  // Rule 18 is about replies, which no rule here can see. access.stet and privacy.stet have it.

  // Rule 19
  notes_are_the_offices = tx.keeps_rule(
    "only the office adds a note, and nobody changes one",
    only_office_adds_notes(before, after, roles.is_in_office(tx.role)),
  )
  proved require notes_are_the_offices

  // This one is checked on every change, but isn't proved.
  tx.guard_rule(
    "only the office can set someone else's name",
    only_office_names_others(before, after, tx.user_id, roles.is_in_office(tx.role)),
  )
}

fn only_office_adds_notes(before: State, after: State, is_in_office: Bool) -> Bool {
  after.notes.all_changes(before.notes, (_, old_note, new_note) => {
    is_in_office and old_note is none and new_note?.owner == office
  })
}

fn only_office_names_others(before: State, after: State, user_id: Str, is_in_office: Bool) -> Bool {
  after.names.all_changes(before.names, (id, _, _) => id == user_id) or is_in_office
}

// ## Invariants

pub fn nobody_is_past_last_place(db: State) -> Bool {
  claim result == db.has_valid_places()

  past = db.applications.all_by(it => it.place).after(db.last_place).keys()
  prove every id: Text {
    past.has(id)
      == (db.application(id) is some(it) and it.stage is :waiting(place) and place > db.last_place)
  }

  prove if past.size > 0 { past.has(past[0]) }
  past.is_empty()
}

pub fn no_entry_is_past_last(db: State) -> Bool {
  claim result == db.has_valid_numbers()

  past = db.register.all().after(db.last_entry).keys()
  prove every number: Int {
    past.has(number) == (db.register.row(number) is not none and number > db.last_entry)
  }

  past.is_empty()
}
