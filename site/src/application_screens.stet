// An applicant's own applications.
import calls
import locale
import widgets/dialog
import ../../share/comparing { all_features }
import ../../src/account
import ../../src/applications
import ../../src/progress { Summary }
import ../../src/records { Advice }
import ../../src/search
import ../../src/shown { ShownApplication }
import ./findings_views { TooClose, Verdict }
import ./layout { Shell }
import ./offer_views { Offers }
import ./progress_views { Dossier, Granted, History, StatusBadge }
import ./shield { Shield }
import ./wording

view ApplicationsScreen() at "/applications" in Shell {
  live mine = await Server.applications.mine()

  <title>"Your applications"</title>
  <header>
    <h1>"Your applications"</h1>
    <a class="button primary" href="/apply">"New application"</a>
  </header>
  if @mine.is_empty() {
    <p class="empty">
      "You haven't applied for any arms yet. Try some designs at the search desk, and apply for one that's clear."
    </p>
  }
  <div class="gallery">
    for summary in @mine {
      <a class="card" href="/applications/{summary.id}" aria-label={summary.proposal.bearer}>
        <Shield design={summary.proposal.design}/>
        <h2>{summary.proposal.bearer}</h2>
        <small class="muted">{wording.describe(summary.proposal.design)}</small>
        <StatusBadge status={summary.status.short()}/>
      </a>
    }
  </div>
}

view ApplicationScreen(id: Text) at "/applications/{id}" in Shell {
  live own = await Server.applications.one(id)
  live offers = await Server.applications.offers(id)
  live me = await Server.account.me()
  live summary = @own.summary

  <title>"Application for {@summary.proposal.bearer}"</title>
  <header>
    <hgroup>
      <p class="eyebrow">"Your application"</p>
      <h1>{@summary.proposal.bearer} " " <StatusBadge status={@summary.status.short()}/></h1>
    </hgroup>
    if @summary.status is :waiting(_) | :returned(_) {
      <WithdrawButton
        shown={ShownApplication { id, proposal: @summary.proposal, since: @summary.since }}
      />
      if not @me.is_in_office {
        <a class="button primary" href="/applications/{id}/revise">"Revise"</a>
      }
    }
  </header>
  <Dossier proposal={@summary.proposal}>
    match @summary.status {
      :waiting(position) => <Waiting summary={@summary} ahead={position - 1}/>
      :returned(advice) => <Returned summary={@summary} advice={advice}>
        if not @offers.is_empty() {
          <Offers summary={@summary} offers={@offers} may_revise={not @me.is_in_office}/>
        }
      </Returned>
      :approved(entry) => <Granted entry={entry} since={@summary.since}/>
      :withdrawn => <p class="alert">
        "You withdrew this application on {locale.moment_date(@summary.since, :long)}."
      </p>
    }

    view papers() {
      <History events={@own.events}/>
    }
  </Dossier>
}

view Waiting(summary: Summary, ahead: Int) {
  <hgroup>
    <h2>"Waiting for a researcher"</h2>
    <p>
      "This design has held its place since {locale.moment_date(summary.since, :long)}. "
      match ahead {
        0 => "No application is ahead of it."
        1 => "One application is ahead of it."
        else => "{ahead} applications are ahead of it."
      }
    </p>
  </hgroup>
  <RegisterCheck summary={summary}/>
}

view Returned(summary: Summary, advice: Advice, children: view()) {
  <div class="card stack advice">
    <h2>"The office's advice"</h2>
    <p class="prose">{advice.text}</p>
    <small>"This application is out of the line until you revise it and send it again."</small>
  </div>
  children()
  <RegisterCheck summary={summary} is_quiet_if_clear={true}/>
}

view RegisterCheck(summary: Summary, is_quiet_if_clear: Bool = false) {
  // Suggestions are left to the screen for revising.
  live findings = Server.search.in_register(summary.proposal.design, kept: all_features)

  if @findings is some(findings) and not (is_quiet_if_clear and findings.too_close.is_empty()) {
    <Verdict findings={findings}/>
    <TooClose findings={findings}/>
  }
}

view WithdrawButton(shown: ShownApplication) {
  live decision = calls.deciding_on(shown)

  fn withdraw() {
    detail = "This can't be undone, and the design loses any place that it has in line."
    if await dialog.confirm(
      "Withdraw this application?",
      detail: detail,
      accept: "Withdraw it",
      is_destructive: true,
    ) {
      await Server.applications.withdraw(@decision.seen)
    }
  }

  <button class="ghost" on.click={await withdraw()}>"Withdraw"</button>
}
