// The history of existing arms, which stays within the office.
import fields
import server/backend { Staff }
import ./access
import ./account
import ./register
import ./register { ExistingArms }
import ./state { State }

pub data ShownAmendment {
  key line_number: Int,
  at: Moment,
  actor: Text,
  number: Int,
  is_in_register: Bool,
  before: ExistingArms?,
  after: ExistingArms?,
}

pub ShownAmendment is fields.Fields

pub type PageSize = Int where 1 <= it <= 1_000, "Ask for 1 to 1,000 lines."

pub data HistoryPage { rows: List<ShownAmendment>, total: Int }

// Gives one entry's lines, or else everyone's, newest first. They come a page at a time, so that
// nobody can put the history out of reach by adding to it.
export query list(
  staff: Staff,
  db: State,
  entry: Int?,
  offset: Size,
  limit: PageSize,
) -> HistoryPage {
  walk = if entry is some(number) { db.amendments.all().under(number) } else { db.amendments.all() }
  keys = walk.keys().sorted_by(((_, line_number)) => -line_number)
  wanted = keys[min(offset, keys.size)..min(offset + limit, keys.size)]
  HistoryPage {
    rows: wanted.map(((number, line_number)) => shown(db, staff, number, line_number)),
    total: keys.size,
  }
}

fn shown(db: State, staff: Staff, number: Int, line_number: Int) -> ShownAmendment {
  amendment = access.amendment(db, staff, number, line_number)
  ShownAmendment {
    line_number,
    at: amendment.at,
    actor: account.name_of(db, amendment.actor_id),
    number,
    is_in_register: db.register.has(number),
    before: amendment.before.map(entry => register.as_existing(entry)),
    after: amendment.after.map(entry => register.as_existing(entry)),
  }
}
