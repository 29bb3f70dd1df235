// The register of recorded arms, which everyone who is signed in may read.
import calls { Edit, Seen }
import unicode
import server/backend { Staff, Tx, User }
import server/private_rows { Private }
import ../share/design { Design }
import ./records { Amendment, Bearer, Entry, Source }
import ./state { State }

// `source` is none for arms that this office granted.
pub data RecordedArms {
  key number: Int,
  bearer: Bearer,
  design: Design,
  source: Source?,
  recorded_at: Moment,
}

// What a researcher enters about arms that somebody already bears.
pub data ExistingArms { bearer: Bearer, source: Source, design: Design }

const grants_are_final = "Arms that this office granted can't be changed or removed."

fn shown(number: Int, entry: Entry) -> RecordedArms {
  source: Source? = if entry.origin is :existing(found_in) { found_in } else { none }
  Entry { bearer, design, recorded_at, .. } = entry
  RecordedArms { number, bearer, design, source, recorded_at }
}

export query list(_user: User, db: State) -> List<RecordedArms> {
  db.register.all().map(row => shown(row.key(), row.value()))
}

export query entry(_user: User, db: State, number: Int) -> RecordedArms {
  shown(number, saved_entry(db, number))
}

fn saved_entry(db: State, number: Int) -> Entry {
  db.register.get(number) else fail calls.not_found("The register has no entry No. {number}.")
}

// Returns the new entry's number.
export mutation enter(_staff: Staff, edit db: State, edit tx: Tx, arms: ExistingArms) -> Int {
  claim if succeeds {
    (old db).register.row(result) is none
      and db.register.row(result) == Entry {
        bearer: arms.bearer,
        design: arms.design,
        origin: :existing(arms.source),
        recorded_at: old tx.now,
      }
      and db.register.differs_only_at(old db.register, result)
  }

  db.last_entry += 1
  number = db.last_entry
  check_is_new(db, number, arms)
  ExistingArms { bearer, source, design } = arms
  entry = Entry { bearer, design, origin: :existing(source), recorded_at: tx.now }
  db.register.insert(number, entry)
  add_to_history(edit db, tx, number, none, entry)
  number
}

// Gives an entry as the form for correcting it needs it.
export query existing_arms(_staff: Staff, db: State, number: Int) -> ExistingArms {
  as_existing(saved_entry(db, number))
}

export mutation correct(
  _staff: Staff,
  edit db: State,
  edit tx: Tx,
  number: Int,
  change: Edit<ExistingArms>,
) -> ExistingArms {
  claim if succeeds {
    (old db).register.row(number) is some(was)
      and was.origin is :existing(source)
      and change.over(ExistingArms { bearer: was.bearer, source, design: was.design }) == result
      and db.register.row(number) == Entry {
        ..was,
        bearer: result.bearer,
        design: result.design,
        origin: :existing(result.source),
      }
  }

  claim db.register.differs_only_at(old db.register, number)

  saved = saved_entry(db, number)
  arms = change.over(as_existing(saved))
  check_is_new(db, number, arms)
  ExistingArms { bearer, source, design } = arms
  corrected = Entry { ..saved, bearer, design, origin: :existing(source) }
  if corrected != saved {
    db.register.put(number, corrected)
    add_to_history(edit db, tx, number, saved, corrected)
  }

  arms
}

export mutation remove(_staff: Staff, edit db: State, edit tx: Tx, seen: Seen<RecordedArms>) {
  // Arms only leave the register if they're the ones that the researcher saw.
  claim if succeeds and (old db).register.row(seen.value.number) is some(was) {
    was.bearer == seen.value.bearer
      and was.design == seen.value.design
      and db.register.row(seen.value.number) is none
  }

  claim db.register.differs_only_at(old db.register, seen.value.number)

  number = seen.value.number
  saved = db.register.get(number) else return
  if saved.origin is :granted(_) { fail calls.forbidden(grants_are_final) }
  seen.check_unchanged(shown(number, saved))
  db.register.remove(number)
  add_to_history(edit db, tx, number, saved, none)
}

fn add_to_history(edit db: State, tx: Tx, number: Int, before: Entry?, after: Entry?) {
  amendment = Amendment { at: tx.now, actor_id: tx.user_id, before, after }
  db.amendments.insert((number, db.amendments.size() + 1), Private(state.office, amendment))
}

// Refuses arms that this office granted.
pub fn as_existing(entry: Entry) -> ExistingArms {
  :existing(source) = entry.origin else fail calls.forbidden(grants_are_final)
  ExistingArms { bearer: entry.bearer, source, design: entry.design }
}

// Two researchers may be working through the same roll of arms.
fn check_is_new(db: State, number: Int, arms: ExistingArms) {
  for row in db.register.all() {
    if row.key() == number { continue }
    entry = row.value()
    if entry.design == arms.design
        and unicode.name_key(entry.bearer) == unicode.name_key(arms.bearer) {
      fail calls.invalid("These arms are already recorded under that name, as No. {row.key()}.")
    }
  }
}
