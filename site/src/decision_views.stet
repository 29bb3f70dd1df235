// The search on a waiting application, and the two ways for a researcher to decide it.
import calls
import widgets/dialog
import ../../share/comparing { most_offered }
import ../../share/design { Design }
import ../../src/decisions
import ../../src/findings { Findings }
import ../../src/records { Advice, AdviceText }
import ../../src/shown { ShownApplication, ShownVerdict }
import ./findings_views { Rivals, SimilarArms, TooClose, Verdict }
import ./shield { Shield }
import ./suggestion_views { SuggestedDesigns }
import ./watching { changed_elsewhere, SendButton, watching }
import ./wording

pub view Decision(shown: ShownApplication, findings: Findings, must_wait: Bool, may_decide: Bool) {
  live decision = calls.deciding_on(shown)
  live is_clear = findings.too_close.is_empty()
  live verdict = ShownVerdict { filing: shown, is_clear: @is_clear }
  var is_returning = false
  live watch = watching((@verdict, @is_returning and must_wait))
  var picked = List<Design>()

  // A change that was picked may stop clearing the design, as others apply. It's then lost, but
  // stays in `picked` until the researcher has been told. A press that has waited for the server
  // still sees the `findings` that it began with, so `lost` is a var.
  var lost = List<Design>()
  live offered = newest(@picked.filter(changed => not @lost.has(changed)))

  task notice_loss {
    restart on findings.suggestions.changes

    @lost = @picked.filter(changed => not findings.suggestions.changes.has(changed))
    if not @lost.is_empty() { @watch.add_news() }
  }

  // Lost ones count as the oldest, so one that comes free again pushes out no other.
  fn toggle(changed: Design) {
    attached = if @offered.has(changed) {
      @offered.filter(it => it != changed)
    } else {
      newest(@offered + [changed])
    }

    @picked = @lost + attached
  }

  fn approve() {
    detail = "{wording.describe(shown.proposal.design)}. A grant can't be undone."
    if await dialog.confirm(
      "Grant these arms to {shown.proposal.bearer}?",
      detail: detail,
      accept: "Grant them",
    ) {
      _ = await Server.decisions.approve(@decision.seen)
    }
  }

  fn send_back(advice: Advice) {
    // allow(unchecked-edit): `watch` stops the press if this has changed since it was read.
    seen = calls.Seen.of(@verdict)
    await @watch.unless_changed(() => {
      await Server.decisions.return_with_advice(seen, advice)
    }) catch error {
      if error.code != changed_elsewhere { fail error }
      named = @lost.map(it => "“{wording.describe(it)}” can't be attached now.").join(" ")
      (@picked, @lost) = (@offered, [])
      if named.is_empty() { fail error }
      fail calls.invalid(
        "That wasn't saved, because this has changed since you opened it. {named} Please check your advice and try again."
      )
    }
  }

  <Verdict design={shown.proposal.design} findings={findings}>
    if may_decide and not must_wait and not @is_returning {
      <span class="row">
        if @is_clear {
          <button class="primary" on.click={await approve()}>"Approve"</button>
        }
        <button class.primary={not @is_clear} on.click={@is_returning = true}>
          "Return with advice"
        </button>
      </span>
    }
  </Verdict>
  if must_wait {
    <p class="alert warning">
      "This application has to wait. It's clear of the register, but too close to one that came earlier, and returning it would give away that design. It keeps its place, and can be decided once nothing ahead is too close."
    </p>
  }
  <TooClose design={shown.proposal.design} findings={findings}/>
  if not @is_clear and not must_wait {
    <p class="muted">
      "Suggestions come from the applicant's own search of the register, with their marks."
      if not findings.suggestions.changes.is_empty() {
        " These clear the whole line too. Pick up to three to send with your advice."
      }
    </p>
    <SuggestedDesigns findings={findings} offered={@offered} on.choose={toggle(value)}/>
  }
  if @is_returning and not must_wait {
    <AdviceForm
      findings={findings}
      offered={@offered}
      on.send={await send_back(value)}
      on.cancel={@is_returning = false}
    />
  }
  if not findings.held_up.is_empty() {
    <hgroup>
      <h2>"Held up behind this one"</h2>
      <p>"These came later, and are too close to it. This one has priority."</p>
    </hgroup>
    <Rivals design={findings.design} rivals={findings.held_up} class="held-up"/>
  }
  <SimilarArms design={shown.proposal.design} findings={findings}/>
}

fn newest(picks: [Design]) -> List<Design> { picks[max(0, picks.size - most_offered)..] }

view AdviceForm(findings: Findings, offered: List<Design>, on.send: Advice, on.cancel) {
  fn send(text: AdviceText) { await on.send(Advice { text, changes: offered }) }

  // allow(unchecked-edit): the advice starts from suggested wording, and replaces nothing.
  <form class="card" on.submit={await send(form)}>
    <h2>"Return with advice"</h2>
    if findings.too_close.any(rival => rival.standing is :waiting(_, _)) {
      <p class="alert warning">
        "An earlier application is in the way too. Saying so tells the applicant about its design, and so does each change that you attach. You can leave this one in line until that one is decided."
      </p>
    }
    <div>
      <label>
        "Advice"
        <textarea name="text" rows="3" required autofocus value={usual_advice(findings)}></textarea>
      </label>
    </div>
    <p class="muted">
      "The applicant will read this, so don't name or describe anyone else's pending design. The application will leave the line."
    </p>
    if not offered.is_empty() {
      <ul class="offered">
        for changed in offered key changed {
          <li><Shield design={changed}/>{wording.change(findings.design, changed)}</li>
        }
      </ul>
    }
    <footer>
      <SendButton>"Return it"</SendButton>
      <button type="button" on.click={on.cancel()}>"Cancel"</button>
    </footer>
  </form>
}

// A first draft, from the register alone. Even a mention of a pending clash would describe it.
fn usual_advice(findings: Findings) -> Text {
  recorded = findings.too_close.filter(rival => rival.standing is :recorded(_))
  closest = recorded.first() else return ""
  others = if recorded.size > 1 {
    ", and to {(recorded.size - 1).with_noun("other", "others")} in the register"
  } else {
    ""
  }

  "Your design is too close to the arms of {closest.bearer}{others}."
}
