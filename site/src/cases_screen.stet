// The office's list of applications, which opens on the line.
import fields
import locale
import extra/data_table
import widgets/tabs
import ../../share/statuses { ShortStatus }
import ../../src/cases { ListedCase }
import ./layout { Shell }
import ./progress_views { StatusBadge }
import ./shield { NamedShield }
import ./wording

table Tray | label: Str | when_empty: Str {
  waiting  | "In line"  | "Nobody is waiting."
  returned | "Returned" | "No application is back with its applicant."
  closed   | "Closed"   | "No application has been approved or withdrawn yet."
}

table tray_of(status: ShortStatus) -> Tray {
  :waiting(_)             => :waiting
  :returned               => :returned
  :approved or :withdrawn => :closed
}

view CasesScreen(edit tray: Tray = :waiting) at "/cases" in Shell {
  live all = await Server.cases.list()
  live ready = @all.count(is_ready)

  <title>"Applications"</title>
  <header>
    <hgroup>
      <h1>"Applications"</h1>
      <p>"{@ready.with_noun("application is", "applications are")} clear to approve."</p>
    </hgroup>
  </header>
  <tabs.Tabs
    id="trays"
    aria-label="Stages"
    items={Tray.all}
    selected={@tray}
    on.select={@tray = value}
  >
    view label(item) {
      "{item.label} ({@all.count(it => tray_of(it.status) == item)})"
    }
  </tabs.Tabs>
  <tabs.Panel id="trays" class="stack">
    <CaseTable key={@tray} tray={@tray} listed={@all.filter(it => tray_of(it.status) == @tray)}/>
  </tabs.Panel>
}

fn is_ready(listed: ListedCase) -> Bool {
  listed.obstacles is some(found) and found.recorded == 0 and found.ahead == 0
}

// `index` finds the rest in the list that the row came from.
data Row { index: Int, id: Text, bearer: Text, words: Text, applicant: Text, since: Moment }

Row is fields.Fields

fn Row.new(index: Int, listed: ListedCase) -> Row {
  ListedCase { id, bearer, design, applicant, since, .. } = listed
  Row { index, id, bearer, words: wording.describe(design), applicant, since }
}

view CaseTable(tray: Tray, listed: List<ListedCase>) {
  live rows = List.filled_by(listed.size, index => Row(index, listed[index]))
  live columns = [
    data_table.column("bearer", "Arms for", cell_class: "wrap", also_shows: ["words"]),
    data_table.column("status", "Status", has_data: false),
    data_table.column("applicant", "Applicant", cell_class: "wrap"),
    data_table.column("since", "Since"),
    data_table.column("findings", "Findings", hidden: tray is not :waiting, has_data: false),
  ]
  live table = data_table.table(@rows, row => row.id, @columns)

  <data_table.Search table={@table}/>
  <data_table.Table table={@table} label={tray.label} empty={tray.when_empty}>
    view cell(row, field) {
      case = listed.get(row.index) else return
      match field {
        "bearer" => <NamedShield design={case.design}>
          <a class="row-link" href="/cases/{row.id}">{row.bearer}</a>
        </NamedShield>
        "status" => <StatusBadge status={case.status}/>
        "since" => "{locale.moment_date(row.since)}"
        "findings" => if case.obstacles is some(found) { <Obstacles found={found}/> }
        else => "{@table.cell_text(row, field)}"
      }
    }
  </data_table.Table>
  <data_table.Footer table={@table}/>
}

view Obstacles(found: cases.Obstacles) {
  if found.recorded > 0 {
    <span class="status danger">"Too close to {found.recorded} in the register"</span>
  } else if found.ahead > 0 {
    <span class="status warning">"Too close to {found.ahead} ahead in line"</span>
  } else {
    <span class="status success">"Clear"</span>
  }
}
