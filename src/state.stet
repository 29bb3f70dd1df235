// What the server saves, and the rules that every change has to follow.
part terms

import server/members
import server/private_rows { Private }
import server/saved_state
import server/store
import ../share/comparing { Standard }
import ./records { Amendment, Application, Entry, Note, Step, UserName }
import ./roles { Role }
import ./rules

pub type State {
  // By user id. Show these to others, and not email addresses.
  pub names: store.Table<Text, UserName> = store.Table(),

  // How many features must differ.
  pub standard: Standard = 2,

  // The recorded arms, by entry number. Everyone who is signed in may read them.
  pub register: store.Table<Int, Entry> = store.Table(),

  // An entry's number is never used again, even if the entry is removed.
  pub last_entry: Int = 0,

  // By entry number and line number. Lines are counted from 1 across all entries, and belong to the
  // office.
  pub amendments: store.Table<(Int, Int), Private<Amendment>> = store.Table(),

  // By id. Each belongs to its applicant, and access.stet says who else may open it.
  pub applications: store.Table<Text, Private<Application>, store.InMemory, ApplicationIndexes> =
    store.Table(),

  // The last place in line that has been given.
  pub last_place: Int = 0,

  // By application id and step id, and private in the same way.
  pub history: store.Table<(Text, Text), Private<Step>> = store.Table(),

  // By application id and note id. They belong to the office.
  pub notes: store.Table<(Text, Text), Private<Note>> = store.Table(),
}

// The owner of every note and amendment. No account has this id.
pub const office = "office"

// Only waiting applications have a place, so that index is the line.
pub data ApplicationIndexes { applicant: store.Index<Text>, place: store.Index<Int> }

pub ApplicationIndexes is store.Indexes<Text, Private<Application>> {
  fn add_keys(edit self, _id: Text, stored: Private<Application>) {
    @applicant.add(stored.owner)
    if stored.read_for_index(@place).stage is :waiting(place) { @place.add_unique(place) }
  }
}

pub State is store.Tables

pub const database = saved_state.Database<State>.new()

// Users sign in with an email address that they've shown is theirs. Their session is in a cookie.
pub const store_options: saved_state.Options = saved_state.Options {
  members: members.Options {
    token_transport: :cookie,
    names: :confirmed_emails,
    top_role: Role.registrar.rank(),  // so that a registrar who leaves can be removed by another
  },
}

pub State is saved_state.Stored {
  keeps_members = true
  keeps_jobs = true
  staff_role = Role.researcher.rank()

  // This runs after every change, whichever mutation or job made it. If a rule is broken, nothing
  // is saved. The groups are those of NOTES.md, and rules.stet has them in this order.
  fn rules(before: State, after: State, edit tx: saved_state.Tx) {
    // A new field won't compile until it's listed here, so give it its rules then.
    State {
      names: _,
      standard: _,
      register: _,
      last_entry: _,
      amendments: _,
      applications: _,
      last_place: _,
      history: _,
      notes: _,
    } = after

    rules.guard_grants(before, after, edit tx)
    rules.guard_decisions(before, after, edit tx)
    rules.guard_register(before, after, edit tx)
    rules.guard_applications(before, after, edit tx)
    rules.guard_notes_and_names(before, after, edit tx)

    // So the guards in `invariants` never refuse a change.
    if not tx.skips_proof {
      proved require if before.is_valid() { after.is_valid() }
    }
  }

  // These run after every change too, and a new release tests them on the rows that it starts with.
  fn invariants(before: State, after: State, edit checks: saved_state.Checks) {
    checks.guard_rule(
      "nobody is waiting beyond the last place",
      rules.nobody_is_past_last_place(after),
    )
    checks.guard_rule("no entry is beyond the last number", rules.no_entry_is_past_last(after))
    proved require if before.is_valid() and checks.have_passed() { after.is_valid() }
  }
}
