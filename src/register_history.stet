// The history of existing arms, which stays within the office.
import fields
import extra/data_table { Query, ServerPage }
import server/backend { Staff }
import ./access
import ./account
import ./register
import ./register { ExistingArms }
import ./state { State }

pub data ShownAmendment {
  key line_number: Int,
  at: Moment,
  actor: Text,
  number: Int,
  is_in_register: Bool,
  before: ExistingArms?,
  after: ExistingArms?,
}

pub ShownAmendment is fields.Fields

// Gives one entry's lines, or else everyone's, newest first. They come a page at a time, so that
// nobody can put the history out of reach by adding to it.
export query list(
  staff: Staff,
  db: State,
  entry: Int?,
  query: Query,
) -> ServerPage<ShownAmendment> {
  walk = if entry is some(number) { db.amendments.all().under(number) } else { db.amendments.all() }
  page = query.page_of(walk.keys().sorted_by(((_, line_number)) => -line_number))
  ServerPage {
    rows: page.rows.map(((number, line_number)) => shown(db, staff, number, line_number)),
    total: page.total,
    query: page.query,
  }
}

fn shown(db: State, staff: Staff, number: Int, line_number: Int) -> ShownAmendment {
  amendment = access.amendment(db, staff, number, line_number)
  ShownAmendment {
    line_number,
    at: amendment.at,
    actor: account.name_of(db, amendment.actor_id),
    number,
    is_in_register: db.register.has(number),
    before: amendment.before.map(entry => register.as_existing(entry)),
    after: amendment.after.map(entry => register.as_existing(entry)),
  }
}
