// What the server saves, and the rules that every change has to follow.
part terms

import server/members
import server/private_rows { Private }
import server/saved_state
import server/store
import ../share/comparing { Standard }
import ./records { Amendment, Application, Entry, Note, Step, UserName }
import ./roles
import ./roles { Role }
import ./rules

pub type State {
  // By user id. Show these to others, and not email addresses.
  pub names: store.Table<Text, UserName> = store.Table(),

  // How many features must differ.
  pub standard: Standard = 2,

  // The recorded arms, by entry number. Everyone who is signed in may read them.
  pub register: store.Table<Int, Entry> = store.Table(),

  // An entry's number is never used again, even if the entry is removed.
  pub last_entry: Int = 0,

  // By entry number and line number. Lines are counted from 1 across all entries, and belong to the
  // office.
  pub amendments: store.Table<(Int, Int), Private<Amendment>> = store.Table(),

  // By id. Each belongs to its applicant, and access.stet says who else may open it.
  pub applications: store.Table<Text, Private<Application>, store.InMemory, ApplicationIndexes> =
    store.Table(),

  // The last place in line that has been given.
  pub last_place: Int = 0,

  // By application id and step id, and private in the same way.
  pub history: store.Table<(Text, Text), Private<Step>> = store.Table(),

  // By application id and note id. They belong to the office.
  pub notes: store.Table<(Text, Text), Private<Note>> = store.Table(),
}

// The owner of every note and amendment. No account has this id.
pub const office = "office"

// Only waiting applications have a place, so that index is the line.
pub data ApplicationIndexes { applicant: store.Index<Text>, place: store.Index<Int> }

pub ApplicationIndexes is store.Indexes<Text, Private<Application>> {
  fn add_keys(edit self, _id: Text, stored: Private<Application>) {
    @applicant.add(stored.owner)
    if stored.read_for_index(@place).stage is :waiting(place) { @place.add_unique(place) }
  }
}

pub State is store.Tables

pub const database = saved_state.Database<State>.new()

// Users sign in with an email address that they've shown is theirs. Their session is in a cookie.
pub const store_options: saved_state.Options = saved_state.Options {
  members: members.Options {
    token_transport: :cookie,
    names: :confirmed_emails,
    top_role: Role.registrar.rank(),  // so that a registrar who leaves can be removed by another
  },
}

pub State is saved_state.Stored {
  keeps_members = true
  keeps_jobs = true
  staff_role = Role.researcher.rank()

  // This runs after every change, whichever mutation or job made it. If a rule is broken, nothing
  // is saved. Each `proved require` has `stet prove` show that no change can break that rule.
  fn rules(before: State, after: State, edit tx: saved_state.Tx) {
    State {
      names,
      standard,
      register,
      last_entry,
      amendments,
      applications: _,
      last_place: _,
      history,
      notes,
    } = after

    is_in_office = roles.is_in_office(tx.role)

    only_own_name = names.all_changes(before.names, (id, _, _) => id == tx.user_id)
    tx.guard_rule("only the office can set someone else's name", only_own_name or is_in_office)

    may_set_standard = standard == before.standard or tx.role >= Role.registrar.rank()
    kept_standard = tx.keeps_rule("only a registrar sets the standard", may_set_standard)
    proved require kept_standard

    office_keeps_register = register.all_changes(before.register, (_, _, _) => is_in_office)
    kept_register = tx.keeps_rule("only the office changes the register", office_keeps_register)
    proved require kept_register

    grants_last = register.all_old_rows(before.register, entry => entry.origin is :existing(_))
    kept_grants = tx.keeps_rule("granted arms are never changed or removed", grants_last)
    proved require kept_grants

    numbers_are_new = last_entry >= before.last_entry
      and register.all_changes(before.register, (number, old_entry, _) => {
        old_entry is not none or before.last_entry < number <= last_entry
      })

    kept_numbers = tx.keeps_rule("an entry's number is never used again", numbers_are_new)
    proved require kept_numbers

    amendments_last = amendments.all_old_rows(before.amendments, _ => false)
    kept_amendments = tx.keeps_rule("the register's history is never changed", amendments_last)
    proved require kept_amendments

    kept_trace = tx.keeps_rule(
      "each change to existing arms adds a line to the register's history",
      rules.amendments_are_recorded(before, after),
    )
    proved require kept_trace

    kept_truth = tx.keeps_rule(
      "a line of the register's history tells of a real change, and is the office's",
      rules.amendments_are_true(before, after, tx.user_id, tx.now),
    )
    proved require kept_truth

    kept_distance = tx.keeps_rule(
      "no design is approved while it's too close to recorded arms",
      rules.grants_are_distinct(before, after),
    )
    proved require kept_distance

    kept_priority = tx.keeps_rule(
      "no design is approved while it's too close to one that's waiting ahead",
      rules.earlier_has_priority(before, after),
    )
    proved require kept_priority

    kept_waiting = tx.keeps_rule(
      "no application is returned while only one that's waiting ahead is in its way",
      rules.held_up_applications_wait(before, after),
    )
    proved require kept_waiting

    kept_matching = tx.keeps_rule(
      "the arms that are granted are those that were approved",
      rules.grants_match_approvals(before, after),
    )
    proved require kept_matching

    kept_deciders = tx.keeps_rule(
      "only a researcher decides an application, as it stands, and never their own",
      rules.only_researchers_decide(before, after, tx.user_id, is_in_office),
    )
    proved require kept_deciders

    kept_advice = tx.keeps_rule(
      "a change that's offered with advice clears the register and the line",
      rules.offered_changes_are_clear(before, after),
    )
    proved require kept_advice

    kept_to_search = tx.keeps_rule(
      "a change that's offered with advice is one that the applicant's own search suggests",
      rules.offered_changes_are_suggested(before, after),
    )
    proved require kept_to_search

    kept_variety =
      tx.keeps_rule("no change is offered twice", rules.offered_changes_differ(before, after))
    proved require kept_variety

    kept_ownership = tx.keeps_rule(
      "only its applicant files, revises or withdraws an application",
      rules.only_applicants_apply(before, after, tx.user_id),
    )
    proved require kept_ownership

    // `tx.role` is from when the request arrived, and a role may have been given since.
    has_joined_office = tx.members.get(tx.user_id) is some(it) and roles.is_in_office(it.role)
    kept_impartial = tx.keeps_rule(
      "the office's people don't file or revise an application",
      not (is_in_office or has_joined_office) or rules.nothing_is_filed_or_revised(before, after),
    )
    proved require kept_impartial

    kept_line = tx.keeps_rule(
      "a new or revised design takes the last place in line",
      rules.nobody_jumps_the_line(before, after),
    )
    proved require kept_line

    kept_limits = tx.keeps_rule(
      "an applicant can't file or revise without end",
      rules.applicants_stay_within_limits(before, after),
    )
    proved require kept_limits

    kept_closed = tx.keeps_rule(
      "an approved or withdrawn application never changes",
      rules.closed_stay_closed(before, after),
    )
    proved require kept_closed

    history_lasts = history.all_old_rows(before.history, _ => false)
    kept_history = tx.keeps_rule("an application's history is never changed", history_lasts)
    proved require kept_history

    // These two rest on `is_valid`, without which a revision could be given the place that it had.
    moves_are_recorded = rules.moves_are_recorded(before, after, tx.now)
    tx.guard_rule(
      "each move of an application is dated, and adds a line to its history",
      moves_are_recorded,
    )
    history_is_true = rules.history_is_true(before, after, tx.user_id, tx.now)
    tx.guard_rule("a line of history tells of a real move, and is its applicant's", history_is_true)
    if not tx.skips_proof {
      proved require if before.is_valid() { moves_are_recorded }
      proved require if before.is_valid() { history_is_true }
    }

    notes_are_the_offices = notes.all_changes(before.notes, (_, old_note, new_note) => {
      is_in_office and old_note is none and new_note?.owner == office
    })

    kept_notes =
      tx.keeps_rule("only the office adds a note, and nobody changes one", notes_are_the_offices)
    proved require kept_notes

    // So the guards in `invariants` never refuse a change.
    if not tx.skips_proof {
      proved require if before.is_valid() { after.is_valid() }
    }
  }

  // These run after every change too, and a new release tests them on the rows that it starts with.
  fn invariants(before: State, after: State, edit checks: saved_state.Checks) {
    checks.guard_rule(
      "nobody is waiting beyond the last place",
      rules.nobody_is_past_last_place(after),
    )
    checks.guard_rule("no entry is beyond the last number", rules.no_entry_is_past_last(after))
    proved require if before.is_valid() and checks.have_passed() { after.is_valid() }
  }
}
