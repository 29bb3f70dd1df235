// The register, with every recorded coat of arms.
import fields
import locale
import extra/data_table { DataTable }
import ../../share/design { Design }
import ../../src/account
import ../../src/register { RecordedArms }
import ./layout { Shell }
import ./shield { NamedShield }
import ./wording

// `words` is there so that a search finds "three gold stars" and "Azure" alike.
data Row {
  number: Int,
  bearer: Text,
  design: Design,
  words: Text,
  background: Text,
  emblem: Text,
  origin: Text,
  recorded_at: Moment,
}

Row is fields.Fields

fn Row.new(arms: RecordedArms) -> Row {
  RecordedArms { number, bearer, design, source, recorded_at } = arms
  Row {
    number,
    bearer,
    design,
    words: "{wording.describe(design)} {wording.blazon(design)}",
    background: design.background.label,
    emblem: design.emblem.label,
    origin: if source is none { "Granted here" } else { "Existing arms" },
    recorded_at,
  }
}

view RegisterScreen() at "/register" in Shell {
  live entries = await Server.register.list()
  live me = await Server.account.me()
  live rows = @entries.map(arms => Row(arms))
  live columns = [
    data_table.column("bearer", "Arms of", cell_class: "wrap", also_shows: ["words"]),
    data_table.column("number", "No."),
    data_table.column("background", "Background", filter: true, cell_class: "wide-only"),
    data_table.column("emblem", "Emblem", filter: true, cell_class: "wide-only"),
    data_table.column("origin", "Origin", filter: true),
    data_table.column("recorded_at", "Recorded"),
  ]
  live table = data_table.table(@rows, row => "{row.number}", @columns, default_sort: "bearer")

  <title>"The register"</title>
  <header>
    <hgroup>
      <h1>"The register"</h1>
      <p>"{@entries.size.with_noun("coat of arms", "coats of arms")} on record"</p>
    </hgroup>
    if @me.is_in_office {
      <a class="button" href="/register/history">"History"</a>
      <a class="button primary" href="/enter">"Enter existing arms"</a>
    }
  </header>
  <DataTable table={@table} label="Recorded arms" empty="No arms have been recorded yet.">
    view cell(row, field) {
      match field {
        "bearer" => <NamedShield design={row.design}>
          <a class="row-link" href="/register/{row.number}">{row.bearer}</a>
        </NamedShield>
        "recorded_at" => "{locale.moment_date(row.recorded_at)}"
        else => "{@table.cell_text(row, field)}"
      }
    }
  </DataTable>
}
