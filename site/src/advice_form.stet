// Returning an application with advice.
import calls
import ../../share/design { Design }
import ../../share/refusals { changed_elsewhere }
import ../../src/decisions
import ../../src/findings { Findings }
import ../../src/records { Advice, AdviceText }
import ../../src/shown { ShownVerdict }
import ./picks { Picks }
import ./shield { Shield }
import ./watching { SendButton, stopped_press, watching }
import ./wording

// This lasts as long as the file's search is shown, and not just the form, so a change from before
// the advice was begun stops a press too.
pub helper returning(verdict: ShownVerdict, must_wait: Bool, suggested: [Design]) {
  var has_begun = false
  var picks = Picks()
  pub live is_writing = @has_begun and not must_wait
  pub live offered = @picks.offered()

  // The form is hidden while the application has to wait, and comes back if that ends. The verdict
  // has then changed and changed back, which `verdict` doesn't show, since it was never clear.
  live is_interrupted = @has_begun and must_wait
  live watch = watching((verdict, @is_interrupted))

  // A press that has waited for the server still sees the `suggested` that it began with, so what's
  // lost has to be stored, and can't be a live value.
  task notice_loss {
    restart on suggested

    @picks.mark_lost(suggested)
    if not @picks.lost().is_empty() { @watch.add_news() }
  }

  pub fn toggle(design: Design) { @picks.toggle(design) }
  pub fn begin() { @has_begun = true }
  pub fn cancel() { @has_begun = false }

  pub fn send(text: AdviceText) {
    advice = Advice { text, changes: @offered }

    // allow(unchecked-edit): `watch` stops the press if this has changed since it was read.
    seen = calls.Seen.of(verdict)
    await @watch.unless_changed(() => {
      await Server.decisions.return_with_advice(seen, advice)
    }) catch error {
      if error.code != changed_elsewhere { fail error }
      named = @picks.lost().map(it => "“{wording.describe(it)}” can't be attached now.").join(" ")
      @picks.forget_lost()
      if named.is_empty() { fail error }
      fail stopped_press("{named} Please check your advice and try again.")
    }
  }
}

pub view AdviceForm(findings: Findings, advice: returning) {
  // allow(unchecked-edit): the advice starts from suggested wording, and replaces nothing.
  <form class="card" on.submit={await advice.send(form)}>
    <h2>"Return with advice"</h2>
    if findings.too_close.any(rival => rival.standing is :waiting(_, _)) {
      <p class="alert warning">
        "An earlier application is in the way too. Saying so tells the applicant about its design, and so does each change that you attach. You can leave this one in line until that one is decided."
      </p>
    }
    <div>
      <label>
        "Advice"
        <textarea name="text" rows="3" required autofocus value={usual_advice(findings)}></textarea>
      </label>
    </div>
    <p class="muted">
      "The applicant will read this, so don't name or describe anyone else's pending design. The application will leave the line."
    </p>
    if not advice.offered.is_empty() {
      <ul class="offered">
        for design in advice.offered key design {
          <li><Shield design={design}/>{wording.change(findings.design, design)}</li>
        }
      </ul>
    }
    <footer>
      <SendButton>"Return it"</SendButton>
      <button type="button" on.click={advice.cancel()}>"Cancel"</button>
    </footer>
  </form>
}

// A first draft, from the register alone. Even a mention of a pending clash would describe it.
fn usual_advice(findings: Findings) -> Text {
  recorded = findings.too_close.filter(rival => rival.standing is :recorded(_))
  closest = recorded.first() else return ""
  others = if recorded.size > 1 {
    ", and to {(recorded.size - 1).with_noun("other", "others")} in the register"
  } else {
    ""
  }

  "Your design is too close to the arms of {closest.bearer}{others}."
}
