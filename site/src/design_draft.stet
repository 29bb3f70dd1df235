// The design in a form that edits a saved one.
import editing { Draft }
import notices
import ../../share/design { Design }

// A draft takes in someone else's change a feature at a time, which can leave its emblem the color
// of its background. `on.mend` is then given the draft's design with the form's own two colors put
// back, and has to store that. So the draft is always the `design` that's shown.
pub helper drafted_design(draft: Draft<Design>, on.mend: Design) {
  var last = draft.value() else panic("a draft starts from a whole design")
  var mended: Design? = none
  var field_put_back: Text? = none
  pub live design = draft.value() else @last
  pub live has_collided = @mended == @design

  task mend {
    restart on draft

    if draft.value() is some(whole) {
      @last = whole
      return
    }

    is_background = draft.background.value() != @last.background
    @field_put_back = if is_background { "design.background" } else { "design.emblem_color" }
    var repaired = copy draft
    repaired.background.set(@last.background)
    repaired.emblem_color.set(@last.emblem_color)
    @last = repaired.value() else panic("only the two colors can collide")
    @mended = @last
    on.mend(@last)
  }

  // The form takes a color that was put back for an edit, so the press that's stopped asks whose to
  // keep. Call this as Save is clicked, so that pressing again keeps the one that's shown. By
  // `on.submit` it's too late to answer.
  pub fn keep_own_color() {
    for notice in notices.all {
      if @field_put_back is some(field) and notice.field == field {
        notice.choose(:keep_mine)
        @field_put_back = none
      }
    }
  }
}

pub view CollisionNotice() {
  <p class="alert warning">
    "A change that was saved meanwhile collides with your choices, so this form keeps yours."
  </p>
}
