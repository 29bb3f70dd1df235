// The design in a form that edits a saved one. Such a form shows a `drafted_design`, and ends with
// a `DraftFooter`.
import editing { Draft }
import notices
import notices { Notice }
import ../../share/comparing { Feature }
import ../../share/design { Design }
import ./watching { SendButton }

// A draft takes in someone else's change a feature at a time, which can leave its emblem the color
// of its background. `on.mend` is then given the draft's design with the form's own two colors put
// back, and has to store that. So the draft is always the `design` that's shown.
pub helper drafted_design(draft: Draft<Design>, on.mend: Design) {
  var last = draft.value() else panic("a draft starts from a whole design")
  var mended: Design? = none
  var put_back: Feature? = none
  pub live design = draft.value() else @last
  pub live has_collided = @mended == @design

  task mend {
    restart on draft

    if draft.value() is some(whole) {
      @last = whole
      return
    }

    is_background = draft.background.value() != @last.background
    @put_back = if is_background { :background } else { :emblem_color }
    var repaired = copy draft
    repaired.background.set(@last.background)
    repaired.emblem_color.set(@last.emblem_color)
    @last = repaired.value() else panic("only the two colors can collide")
    @mended = @last
    on.mend(@last)
  }

  // The form takes a color that was put back for an edit, so the press that's stopped asks whose to
  // keep. Pressing again keeps the one that's shown.
  pub fn keep_own_color() {
    feature = @put_back else return
    question = notices.all.first_where(notice => is_about(notice, feature)) else return
    question.choose(:keep_mine)
    @put_back = none
  }
}

// A notice only gives its field as a path into the form's record. Each record that's edited here
// has a `design`, whose fields are named as the features are.
fn is_about(notice: Notice, feature: Feature) -> Bool { notice.field == "design.{feature.name}" }

// Tells of a collision, and then draws `children` and the form's buttons. The color has to be kept
// as Save is clicked, since by `on.submit` it's too late to answer. Say `is_watched` if the form
// saves through `watching`.
pub view DraftFooter(
  drafted: drafted_design,
  label: Str,
  is_watched: Bool = false,
  disabled: Bool = false,
  on.cancel,
  children: view() = view() {},
) {
  if drafted.has_collided {
    <p class="alert warning">
      "A change that was saved meanwhile collides with your choices, so this form keeps yours."
    </p>
  }
  children()
  <footer>
    if is_watched {
      <SendButton disabled={disabled} on.click={drafted.keep_own_color()}>{label}</SendButton>
    } else {
      <button class="primary" disabled={disabled} on.click={drafted.keep_own_color()}>
        {label}
      </button>
    }
    <button type="button" on.click={on.cancel()}>"Cancel"</button>
  </footer>
}
