// Who has entered, corrected and removed existing arms. Only the office can read this.
import locale
import extra/data_table { Query }
import ../../src/account
import ../../src/register { ExistingArms }
import ../../src/register_history { ShownAmendment }
import ./layout { Shell }
import ./shield { NamedShield }

view RegisterHistoryScreen() at "/register/history" in Shell {
  live _allowed = await Server.account.check_in_office()

  <title>"History of the register"</title>
  <header>
    <hgroup>
      <h1>"History of the register"</h1>
      <p>"Each time that existing arms were entered, corrected or removed, newest first."</p>
    </hgroup>
  </header>
  <Amendments entry={none}/>
}

// Shows one entry's lines, or else all of them.
pub view Amendments(entry: Int?) {
  var query = Query {}
  live found = Server.register_history.list(entry, @query.offset(), @query.limit())
  live columns = [
    data_table.column("what", "Change", sortable: false, cell_class: "wrap"),
    data_table.column(
      "entry",
      "Entry",
      sortable: false,
      hidden: entry is not none,
      cell_class: "card-top",
    ),
    data_table.column("before", "Before", sortable: false, cell_class: "wrap"),
    data_table.column("after", "After", sortable: false, cell_class: "wrap"),
  ]
  live table = data_table.table(
    @found?.rows,
    line => "{line.line_number}",
    @columns,
    @query,
    server_total: @found?.total else 0,
    on.query: @query = value,
  )

  <data_table.Table
    table={@table}
    label="Changes"
    empty="No change has been recorded."
    class="amendments"
  >
    view cell(line, field) {
      match field {
        "what" => <div>
          <strong class="what">"{verb(line)} by {line.actor}"</strong>
          <small class="when">{locale.date_time(line.at)}</small>
        </div>
        "entry" => if line.is_in_register {
          <a class="entry" href="/register/{line.number}">"No. {line.number}"</a>
        } else {
          <span class="entry">"No. {line.number}"</span>
        }
        "before" => <Arms arms={line.before} class="before"/>
        else => <Arms arms={line.after} class="after"/>
      }
    }
  </data_table.Table>
  <data_table.Footer table={@table}/>
}

fn verb(line: ShownAmendment) -> Text {
  match (line.before, line.after) {
    (none, _) => "Entered"
    (_, none) => "Removed"
    else => "Corrected"
  }
}

view Arms(arms: ExistingArms?, ...div) {
  <div ...>
    if arms is some(known) {
      <NamedShield design={known.design}>{known.bearer}</NamedShield>
      <small class="source">"Source: {known.source}"</small>
    } else {
      <span class="muted">"Not in the register"</span>
    }
  </div>
}
