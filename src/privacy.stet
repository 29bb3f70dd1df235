// Proves that an applicant can't feel out someone else's design or advice, a note or the register's
// history. Each function makes a call with a secret and without it, and compares the replies.
// Nothing calls them.
// privacy.tests tries every route, including those that aren't here.
import calls { Edit, Seen }
import server/backend { Tx, User }
import server/private_rows { Private }
import ../share/comparing { Features }
import ../share/design { Design }
import ./applications
import ./applications { OwnApplication }
import ./findings { Findings }
import ./records { Amendment, Application, Note, Proposal, Step }
import ./register
import ./roles { Role }
import ./search
import ./shown { ShownApplication, ShownStage }
import ./state { State }

// A row that's added, or put in place of another. An application may be at any stage, so this
// covers those that were returned, with their advice, and those that were withdrawn. A design that
// was replaced is in the history.
pub type Secret =
  | application(id: Text, row: Private<Application>)
  | history(id: Text, step_id: Text, row: Private<Step>)
  | note(id: Text, note_id: Text, row: Private<Note>)
  | amendment(number: Int, line_number: Int, row: Private<Amendment>)

fn plant(edit db: State, secret: Secret) {
  match secret {
    :application(id, row) => db.applications.put(id, row)
    :history(id, step_id, row) => db.history.put((id, step_id), row)
    :note(id, note_id, row) => db.notes.put((id, note_id), row)
    :amendment(number, line_number, row) => db.amendments.put((number, line_number), row)
  }
}

fn is_users_own(db: State, user: User, secret: Secret) -> Bool {
  match secret {
    :application(id, row) => row.owner == user.id or db.applications.get(id)?.owner == user.id
    :history(id, _, _) => db.applications.get(id)?.owner == user.id
    :note(_, _, _) | :amendment(_, _, _) => false
  }
}

// A refusal could give a secret away too.
type Outcome<T, E> = replied(T) | refused(E)

fn outcome<T, E>(call: fn() -> T fails E) -> Outcome<T, E> {
  :replied(call() catch failure { return :refused(failure) })
}

// An applicant's search finds just what it did before, even if the secret is their own.
pub fn search_keeps_secrets(
  edit db: State,
  user: User,
  tried: Design,
  kept: Features,
  secret: Secret,
) -> Bool fails nothing {
  claim result

  if user.role >= Role.researcher.rank() { return true }
  before = searches(db, user, tried, kept)
  plant(edit db, secret)
  before is not none and before == searches(db, user, tried, kept)
}

// Returns none for a refusal.
fn searches(db: State, user: User, tried: Design, kept: Features) -> (Findings, Findings)? {
  (
    search.look_up(user, db, tried, kept: kept),
    search.in_register(user, db, tried, kept: kept),
  ) catch _ {
    return none
  }
}

pub fn register_keeps_secrets(
  edit db: State,
  user: User,
  number: Int,
  secret: Secret,
) -> ProofOnly<Bool> fails nothing {
  claim result

  before = (outcome(() => register.list(user, db)), outcome(() => register.entry(user, db, number)))
  plant(edit db, secret)
  after = (outcome(() => register.list(user, db)), outcome(() => register.entry(user, db, number)))
  proof_only(identical(before, after))
}

// This leaves out the application's position, which is meant to tell how many are ahead. It also
// leaves out other people's history, since a proof can't compare walks of a table that has changed.
// `access.own` only opens the user's own lines of that.
pub fn application_keeps_secrets(
  edit db: State,
  user: User,
  asked_id: Text,
  secret: Secret,
) -> ProofOnly<Bool> fails nothing {
  claim result

  if is_users_own(db, user, secret) or secret is :history(_, _, _) { return proof_only(true) }
  before = outcome(() => without_position(applications.one(user, db, asked_id)))
  plant(edit db, secret)
  after = outcome(() => without_position(applications.one(user, db, asked_id)))
  proof_only(identical(before, after))
}

fn without_position(take own: OwnApplication) -> OwnApplication {
  if own.summary.status is :waiting(_) { own.summary.status = :waiting(0) }
  own
}

pub fn offers_keep_secrets(
  edit db: State,
  user: User,
  asked_id: Text,
  secret: Secret,
) -> ProofOnly<Bool> fails nothing {
  claim result

  if is_users_own(db, user, secret) { return proof_only(true) }
  before = outcome(() => applications.offers(user, db, asked_id))
  plant(edit db, secret)
  after = outcome(() => applications.offers(user, db, asked_id))
  proof_only(identical(before, after))
}

pub fn sending_an_offer_keeps_secrets(
  edit db: State,
  tx: Tx,
  user: User,
  seen: Seen<ShownStage>,
  offered: Design,
  secret: Secret,
) -> ProofOnly<Bool> fails nothing {
  claim result

  if is_users_own(db, user, secret) { return proof_only(true) }
  before = dry_run(
    db,
    tx,
    (state, run) => applications.send_offer(user, edit state, edit run, seen, offered),
  )
  spec was = db
  plant(edit db, secret)
  prove if was.applications.row(seen.value.id)?.owner == user.id {
    identical(db.applications.row(seen.value.id), was.applications.row(seen.value.id))
      and db.history.count_under(seen.value.id) == was.history.count_under(seen.value.id)
  }

  after = dry_run(
    db,
    tx,
    (state, run) => applications.send_offer(user, edit state, edit run, seen, offered),
  )
  proof_only(identical(before, after))
}

pub fn revising_keeps_secrets(
  edit db: State,
  tx: Tx,
  user: User,
  seen: Seen<ShownStage>,
  change: Edit<Proposal>,
  secret: Secret,
) -> ProofOnly<Bool> fails nothing {
  claim result

  if is_users_own(db, user, secret) { return proof_only(true) }
  before =
    dry_run(db, tx, (state, run) => applications.revise(user, edit state, edit run, seen, change))
  spec was = db
  plant(edit db, secret)
  prove if was.applications.row(seen.value.id)?.owner == user.id {
    identical(db.applications.row(seen.value.id), was.applications.row(seen.value.id))
      and db.history.count_under(seen.value.id) == was.history.count_under(seen.value.id)
  }

  after =
    dry_run(db, tx, (state, run) => applications.revise(user, edit state, edit run, seen, change))
  proof_only(identical(before, after))
}

pub fn withdrawing_keeps_secrets(
  edit db: State,
  tx: Tx,
  user: User,
  seen: Seen<ShownApplication>,
  secret: Secret,
) -> ProofOnly<Bool> fails nothing {
  claim result

  if is_users_own(db, user, secret) { return proof_only(true) }
  before = dry_run(db, tx, (state, run) => applications.withdraw(user, edit state, edit run, seen))
  plant(edit db, secret)
  after = dry_run(db, tx, (state, run) => applications.withdraw(user, edit state, edit run, seen))
  proof_only(identical(before, after))
}

fn dry_run<T, E>(db: State, tx: Tx, mutate: fn(edit State, edit Tx) -> T fails E) -> Outcome<T, E> {
  var state = copy db, run = copy tx

  // allow(lost-edit): only the reply is wanted.
  :replied(mutate(edit state, edit run) catch failure { return :refused(failure) })
}
