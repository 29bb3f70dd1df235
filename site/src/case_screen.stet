// One application as the office sees it, with its search and the decision to make.
import ../../src/cases
import ../../src/notes
import ../../src/shown { ShownApplication }
import ./decision_views { Decision }
import ./layout { Shell }
import ./notes_view { Notes }
import ./progress_views { Dossier, Granted, History, StatusBadge }

view CaseScreen(id: Text) at "/cases/{id}" in Shell {
  live file = await Server.cases.file(id)
  live written = await Server.notes.list(id)
  live summary = @file.summary

  <title>"Application for {@summary.proposal.bearer}"</title>
  <header>
    <hgroup>
      <p class="eyebrow">"Application from {@file.applicant}"</p>
      <h1>{@summary.proposal.bearer} " " <StatusBadge status={@summary.status.short()}/></h1>
    </hgroup>
  </header>
  <Dossier proposal={@summary.proposal}>
    if @file.is_own {
      <p class="alert">
        "This is "
        <a href="/applications/{id}">"your own application"</a>
        ", so only another researcher can decide it."
      </p>
    }
    if @file.findings is some(findings) {
      <Decision
        shown={ShownApplication { id, proposal: @summary.proposal, since: @summary.since }}
        findings={findings}
        must_wait={@file.must_wait}
        may_decide={not @file.is_own}
      />
    }
    match @summary.status {
      :waiting(_) => {}
      :returned(_) => <p class="alert warning">
        "This is back with its applicant. If they send it again, it will join the back of the line."
      </p>
      :approved(entry) => <Granted entry={entry} since={@summary.since}/>
      :withdrawn => <p class="alert">"The applicant withdrew this application."</p>
    }
    if @summary.status is not :waiting(_) { <a href="/cases">"Back to the line"</a> }

    view papers() {
      <Notes id={id} written={@written}/>
      <History events={@file.events}/>
    }
  </Dossier>
}
