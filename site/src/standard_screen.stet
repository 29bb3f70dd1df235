// Where a registrar sets how many features must differ. Researchers can look.
import editing { Draft }
import widgets/toasts
import ../../src/account
import ../../src/standard
import ./design_code
import ./layout { Shell }
import ./shield { Shield }

// The first design, with one more feature changed at each step.
const examples: [Str] = [
  "blue-plain-star-gold-3",
  "blue-plain-star-gold-4",
  "blue-chevron-star-gold-4",
  "blue-chevron-star-silver-4",
  "blue-chevron-rose-silver-4",
  "red-chevron-rose-silver-4",
]

view StandardScreen() at "/standard" in Shell {
  live outlook = await Server.standard.outlook()
  live me = await Server.account.me()
  var draft = Draft.of(@outlook.standard)

  <title>"The office's standard"</title>
  <header>
    <hgroup>
      <h1>"How different is different enough?"</h1>
      <p>
        "The standard applies at once to everything that's waiting. Arms that are already granted stay granted."
      </p>
    </hgroup>
  </header>
  <form
    edits={edit @draft}
    key={1}
    on.submit={
      await Server.standard.set(form)
      toasts.show("The standard is saved.", kind: :success)
    }
  >
    <fieldset class="levels" aria-label="Features that must differ" disabled={not @me.is_registrar}>
      for level in 1..=5 {
        <label class="card">
          <input
            type="radio"
            aria-label={level.with_noun("feature", "features")}
            value={level}
            checked={edit @draft}
          />
          <strong>{level.with_noun("feature", "features")}</strong>
          <span class="pair">
            <Shield design={design_code.read_or_first(examples[0])}/>
            <Shield design={design_code.read_or_first(examples[level])}/>
          </span>
          <small>
            "{@outlook.clear_at[level - 1]} of {@outlook.waiting} waiting would be clear"
          </small>
          if level == @outlook.standard { <span class="badge primary">"In force"</span> }
        </label>
      }
    </fieldset>
    <p class="muted">"Each pair of shields is only just different enough for that standard."</p>
    if @me.is_registrar {
      <footer><button class="primary">"Set the standard"</button></footer>
    } else {
      <p class="alert">"Only a registrar can change the standard."</p>
    }
  </form>
}
