// Stops a press if what a form rests on has changed while it was being filled in.
import calls
import ../../share/refusals { changed_elsewhere }

// What a person is told when their press is stopped.
pub fn stopped_press(what_next: Str) -> calls.CallError {
  calls.invalid("That wasn't saved, because this has changed since you opened it. {what_next}")
}

// `calls.deciding_on` takes whatever comes with the answer to a save or a sign-in for the person's
// own change. That suits a dialog, but a form can stay open through either. So this counts every
// change of `shown`, even one that's undone.
pub helper watching<T: Owned + Copy + Equal>(shown: T) {
  var last = shown
  var has_news = false

  task notice_change {
    restart on shown

    if shown != @last { (@last, @has_news) = (shown, true) }
  }

  // For a change that `shown` doesn't have.
  pub fn add_news() { @has_news = true }

  // Runs `save`, unless there's a change that the person hasn't been told of.
  pub fn unless_changed(save: fn() fails calls.CallError) {
    if @has_news {
      @has_news = false
      fail stopped_press("Please check it and try again.").with_code(changed_elsewhere)
    }

    // If the server knew first, its refusal tells them, and brings the change to the screen.
    await save() catch error {
      await next_draw()
      if error.code == changed_elsewhere { @has_news = false }
      fail error
    }
  }
}

const double_press_ms = 500.0

// The button of a form that's watched. Stet only drops the rest of a double press if its first half
// called the server, so the second half would send what the first had stopped.
pub view SendButton(children: view(), ...button) {
  var pressed_at: F64? = none

  <button
    class="primary"
    on.click={
      // Only a mouse's clicks are counted for us.
      is_doubled = if event.touch or event.click_count == 0 {
        @pressed_at is some(last) and event.time_stamp - last < double_press_ms
      } else {
        event.click_count > 1
      }

      if is_doubled { event.prevent_default() } else { @pressed_at = event.time_stamp }
    }
    ...
  >
    children()
  </button>
}
