// Shows how far an application has got, to its applicant and to the office alike.
import locale
import ../../share/statuses { ShortStatus }
import ../../src/progress { Event }
import ../../src/records { Proposal }
import ./shield { Portrait, Shield }
import ./wording

// An application's proposal, with `children` beside it and its `papers` below it. On a phone the
// papers come last.
pub view Dossier(proposal: Proposal, papers: view(), children: view()) {
  <div class="workbench dossier">
    <div class="card stack">
      <Portrait design={proposal.design}/>
      kept = proposal.kept.list()
      if not kept.is_empty() {
        <p class="kept">"Marked to keep: {wording.features(kept)}."</p>
      }
      if not proposal.statement.is_blank() { <p class="prose">{proposal.statement}</p> }
    </div>
    <div class="stack beside">children()</div>
    <div class="stack">papers()</div>
  </div>
}

pub view StatusBadge(status: ShortStatus) {
  match status {
    :waiting(position) => <span class="badge hue-1">"{ordinal(position)} in line"</span>
    :returned => <span class="badge warning">"Returned"</span>
    :approved => <span class="badge success">"Approved"</span>
    :withdrawn => <span class="badge">"Withdrawn"</span>
  }
}

pub fn ordinal(number: Int) -> Text {
  ending = match (number % 100, number % 10) {
    (11..=13, _) => "th"
    (_, 1) => "st"
    (_, 2) => "nd"
    (_, 3) => "rd"
    else => "th"
  }

  "{number}{ending}"
}

expect [1, 2, 3, 4, 11, 12, 21, 113].map(ordinal).join(" ")
  == "1st 2nd 3rd 4th 11th 12th 21st 113th"

pub view Granted(entry: Int, since: Moment) {
  <div class="card stack granted">
    <h2>"These arms are granted"</h2>
    <p>
      "They were approved on {locale.moment_date(since, :long)}, and are No. {entry} in the register."
    </p>
    <a class="button" href="/register/{entry}">"See the entry"</a>
  </div>
}

// The newest comes first.
pub view History(events: [Event]) {
  <div class="stack">
    <h2>"History"</h2>
    <ol class="history">
      for i, event in reverse events key i { <HistoryRow entry={event}/> }
    </ol>
  </div>
}

view HistoryRow(entry: Event) {
  live title = match entry.happening {
    :filed => "Filed"
    :revised => "Revised"
    :returned(_) => "Returned"
    :approved => "Approved"
    :withdrawn => "Withdrawn"
  }

  <li>
    <Shield design={entry.design}/>
    <div>
      <strong>"{@title} by {entry.actor}"</strong>
      <small>"{locale.date_time(entry.at)} · {wording.describe(entry.design)}"</small>
      if entry.happening is :returned(advice) { <p class="prose">{advice}</p> }
    </div>
  </li>
}
