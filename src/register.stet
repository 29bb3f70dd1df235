// The register of recorded arms, which everyone who is signed in may read.
import calls
import unicode
import server/backend { Staff, Tx, User }
import ../share/design { Design }
import ./records { Bearer, Entry, Source }
import ./state { State }

// `source` is none for arms that this office granted.
pub data RecordedArms {
  key number: Int,
  bearer: Bearer,
  design: Design,
  source: Source?,
  recorded_at: Moment,
}

// What a researcher enters about arms that somebody already bears.
pub data ExistingArms { bearer: Bearer, source: Source, design: Design }

fn shown(number: Int, entry: Entry) -> RecordedArms {
  source: Source? = if entry.origin is :existing(found_in) { found_in } else { none }
  Entry { bearer, design, recorded_at, .. } = entry
  RecordedArms { number, bearer, design, source, recorded_at }
}

export query list(_user: User, db: State) -> List<RecordedArms> {
  db.register.all().map(row => shown(row.key(), row.value()))
}

export query entry(_user: User, db: State, number: Int) -> RecordedArms {
  shown(number, saved_entry(db, number))
}

fn saved_entry(db: State, number: Int) -> Entry {
  db.register.get(number) else fail calls.not_found("The register has no entry No. {number}.")
}

// Returns the new entry's number.
export mutation enter(_staff: Staff, edit db: State, edit tx: Tx, arms: ExistingArms) -> Int {
  check_is_new(db, arms)
  ExistingArms { bearer, source, design } = arms
  db.last_entry += 1
  db.register.insert(db.last_entry, Entry {
    bearer,
    design,
    origin: :existing(source),
    recorded_at: tx.now,
  })

  db.last_entry
}

// Two researchers may be working through the same roll of arms.
fn check_is_new(db: State, arms: ExistingArms) {
  for row in db.register.all() {
    entry = row.value()
    if entry.design == arms.design
        and unicode.name_key(entry.bearer) == unicode.name_key(arms.bearer) {
      fail calls.invalid("These arms are already recorded under that name, as No. {row.key()}.")
    }
  }
}
