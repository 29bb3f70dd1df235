// The search on a waiting application, and the two ways for a researcher to decide it.
import calls
import widgets/dialog
import ../../src/decisions
import ../../src/findings { Findings }
import ../../src/shown { ShownApplication, ShownVerdict }
import ./advice_form { AdviceForm, returning }
import ./findings_views { Rivals, SimilarArms, TooClose, Verdict }
import ./suggestion_views { SuggestedDesigns }
import ./wording

pub view Decision(shown: ShownApplication, findings: Findings, must_wait: Bool, may_decide: Bool) {
  live is_clear = findings.too_close.is_empty()
  live approval = approving(shown)
  live verdict = ShownVerdict { filing: shown, is_clear: @is_clear }
  live advice = returning(@verdict, must_wait, findings.suggestions.changes)

  <Verdict findings={findings}>
    if may_decide and not must_wait and not @advice.is_writing {
      <span class="row">
        if @is_clear {
          <button class="primary" on.click={await @approval.ask_and_grant()}>"Approve"</button>
        }
        <button class.primary={not @is_clear} on.click={@advice.begin()}>
          "Return with advice"
        </button>
      </span>
    }
  </Verdict>
  if must_wait {
    <p class="alert warning">
      "This application has to wait. It's clear of the register, but too close to one that came earlier, and returning it would give away that design. It keeps its place, and can be decided once nothing ahead is too close."
    </p>
  }
  <TooClose findings={findings}/>
  if not @is_clear and not must_wait {
    <p class="muted">
      "Suggestions come from the applicant's own search of the register, with their marks."
      if not findings.suggestions.changes.is_empty() {
        " These clear the whole line too. Pick up to three to send with your advice."
      }
    </p>
    <SuggestedDesigns
      findings={findings}
      offered={@advice.offered}
      on.choose={@advice.toggle(value)}
    />
  }
  if @advice.is_writing {
    <AdviceForm findings={findings} advice={@advice}/>
  }
  if not findings.held_up.is_empty() {
    <hgroup>
      <h2>"Held up behind this one"</h2>
      <p>"These came later, and are too close to it. This one has priority."</p>
    </hgroup>
    <Rivals design={findings.design} rivals={findings.held_up} class="held-up"/>
  }
  <SimilarArms findings={findings}/>
}

// This outlasts the button, so that it also knows of a change that came while that was hidden.
helper approving(shown: ShownApplication) {
  live decision = calls.deciding_on(shown)

  pub fn ask_and_grant() {
    detail = "{wording.describe(shown.proposal.design)}. A grant can't be undone."
    if await dialog.confirm(
      "Grant these arms to {shown.proposal.bearer}?",
      detail: detail,
      accept: "Grant them",
    ) {
      _ = await Server.decisions.approve(@decision.seen)
    }
  }
}
