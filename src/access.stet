// Who may see and do what. Applications, their history, the notes on them and the register's
// history are private rows, which only the functions here can open. Queries and mutations get them
// from these.
import calls
import server/backend { Staff, Tx, User }
import server/private_rows { Private }
import ../share/comparing { Features }
import ../share/design { Design }
import ./records { Amendment, Application, Bearer, Note, Step }
import ./roles
import ./state { State }

// An application that has been opened for someone who may see it.
pub data Case { id: Text, applicant_id: Text, application: Application }

// What a search needs of a waiting application. A crowd's statements or advice won't fit in a
// request's memory, so the office gets the line in this form, and a Case only one at a time.
pub data InLine { id: Text, place: Int, bearer: Bearer, design: Design, kept: Features }

const no_such_application = "There's no such application."

// This goes by the saved account. `tx.role` is from when a request arrived, so it misses a role
// that has been given since.
pub fn is_in_office_now(tx: Tx, user_id: Str) -> Bool {
  tx.members.get(user_id) is some(member) and roles.is_in_office(member.role)
}

// ## Applicants

// Returns none if the row is someone else's.
pub fn own<T>(user: User, stored: Private<T>) -> read T? {
  from stored
  claim (result is not none) == (stored.owner == user.id)

  stored.read(private_rows.read_as(user.id))
}

// The office can see the line, so it would be unfair for its people to design around it.
pub fn check_may_apply(tx: Tx) {
  if roles.is_in_office(tx.role) or is_in_office_now(tx, tx.user_id) {
    fail calls.forbidden("People who work in the office can't file or revise an application.")
  }
}

// Someone else's application is refused just as if it didn't exist.
pub fn own_case(db: State, user: User, id: Str) -> Case {
  stored = db.applications.get(id) else fail calls.not_found(no_such_application)
  application = own(user, stored) else fail calls.not_found(no_such_application)
  Case { id, applicant_id: stored.owner, application }
}

pub fn own_cases(db: State, user: User) -> List<Case> {
  db.applications.all_with_key(it => it.applicant, user.id).keys().map(id => own_case(db, user, id))
}

pub fn own_history(db: State, user: User, id: Str) -> List<Step> {
  db.history.all().under(id).values().filter_map(stored => copy own(user, stored))
}

// ## The office

// This opens anyone's row, so each function that leads here takes a Staff or tests the user's role.
fn open_any<T: Copy + Owned>(stored: Private<T>) -> T {
  stored.read(private_rows.read_as(stored.owner)) else panic("that's its owner's reader")
}

fn open_line(db: State) -> List<InLine> {
  // The index leaves out nobody who is waiting, has nobody else, and is in order.
  claim every id: Text {
    if saved_in_line(db, id) is some(waiting) { result.has(waiting) }
  }

  claim every waiting in result { saved_in_line(db, waiting.id) == waiting }
  claim every j in 0..result.size {
    every i in 0..j {
      if db.place_of(result[i].id) is some(first) and db.place_of(result[j].id) is some(second) {
        first <= second
      }
    }
  }

  ids = db.applications.all_by(it => it.place).keys()
  prove every j in 0..ids.size {
    every i in 0..j {
      if db.place_of(ids[i]) is some(first) and db.place_of(ids[j]) is some(second) {
        first <= second
      }
    }
  }

  ids.map(id => open_in_line(db, id))
}

fn open_in_line(db: State, id: Str) -> InLine {
  claim saved_in_line(db, id) == result

  Application { proposal, stage, .. } = open_any(db.applications.get(id) else panic("it's indexed"))
  :waiting(place) = stage else panic("it has a place")
  InLine { id, place, bearer: proposal.bearer, design: proposal.design, kept: proposal.kept }
}

pub spec fn saved_in_line(db: State, id: Str) -> InLine? {
  proposal = (try db.application(id)).proposal
  InLine {
    id,
    place: try db.place_of(id),
    bearer: proposal.bearer,
    design: proposal.design,
    kept: proposal.kept,
  }
}

// The waiting applications, from the front of the line to the back.
pub fn line(db: State, _staff: Staff) -> List<InLine> { open_line(db) }

pub fn line_seen_by(db: State, user: User) -> List<InLine>? {
  claim (result is not none) == (user.role >= roles.Role.researcher.rank())

  if roles.is_in_office(user.role) { open_line(db) } else { none }
}

pub fn case(db: State, _staff: Staff, id: Str) -> Case {
  stored = db.applications.get(id) else fail calls.not_found(no_such_application)
  Case { id, applicant_id: stored.owner, application: open_any(stored) }
}

pub fn case_to_decide(db: State, staff: Staff, tx: Tx, id: Str) -> Case {
  found = case(db, staff, id)
  if found.applicant_id == tx.user_id {
    fail calls.forbidden("This is your own application, so another researcher has to decide it.")
  }

  found
}

// Someone in the office could clear the way for an application of their own.
pub fn check_may_join_office(db: State, _staff: Staff, applicant_id: Str) {
  claim fails == db.has_open_application(applicant_id)

  for id in db.applications.all_with_key(it => it.applicant, applicant_id).keys() {
    stored = db.applications.get(id) else panic("it's indexed")
    if open_any(stored).stage is :waiting(_) | :returned(_) {
      fail calls.invalid(
        "This person has an open application. It must be decided or withdrawn first."
      )
    }
  }
}

pub fn history(db: State, _staff: Staff, id: Str) -> List<Step> {
  db.history.all().under(id).map(row => open_any(row.value()))
}

pub fn notes(db: State, _staff: Staff, id: Str) -> List<Note> {
  db.notes.all().under(id).map(row => open_any(row.value()))
}

pub fn amendment(db: State, _staff: Staff, number: Int, line_number: Int) -> Amendment {
  open_any(db.amendments.get((number, line_number)) else fail calls.not_found())
}
