// One entry of the register, and the screens where researchers enter and correct existing arms.
import calls
import editing { Draft }
import locale
import router
import widgets/dialog
import widgets/toasts
import ../../share/comparing { all_features }
import ../../src/account
import ../../src/records { Bearer, Source }
import ../../src/register { ExistingArms, RecordedArms }
import ../../src/search
import ./design_code
import ./design_draft { drafted_design, DraftFooter }
import ./designer { Designer }
import ./findings_views { TooClose }
import ./layout { Field, Shell }
import ./lookup { Lookup }
import ./register_history_screen { Amendments }
import ./shield { Shield }
import ./wording

view EntryScreen(number: Int) at "/register/{number}" in Shell {
  live arms = await Server.register.entry(number)
  live me = await Server.account.me()

  <title>"The arms of {@arms.bearer}"</title>
  <article class="card certificate">
    <p class="eyebrow">"Register of arms · No. {number}"</p>
    <Shield design={@arms.design}/>
    <h1>{@arms.bearer}</h1>
    <p class="blazon">{wording.blazon(@arms.design)}</p>
    <p class="muted">{wording.describe(@arms.design)}</p>
    <p class="provenance">
      day = locale.moment_date(@arms.recorded_at, :long)
      if @arms.source is some(source) {
        "Existing arms, recorded on {day}. Source: {source}"
      } else {
        "Granted by this office on {day}."
      }
    </p>
  </article>
  if @me.is_in_office and @arms.source is not none {
    <EntryButtons arms={@arms}/>
    <section class="stack entry-history">
      <h2>"History"</h2>
      <Amendments entry={number}/>
    </section>
  }
}

view EntryButtons(arms: RecordedArms) {
  live decision = calls.deciding_on(arms)

  fn remove() {
    detail = "New designs will no longer be compared with these arms."
    if await dialog.confirm(
      "Remove No. {arms.number} from the register?",
      detail: detail,
      accept: "Remove it",
      is_destructive: true,
    ) {
      await Server.register.remove(@decision.seen)
      router.replace("/register")
    }
  }

  <nav class="row centered" aria-label="This entry">
    <a class="button" href="/register/{arms.number}/correct">"Correct"</a>
    <button on.click={await remove()}>"Remove"</button>
    <a class="button" href="/enter">"Enter another"</a>
  </nav>
}

view EnterScreen(edit arms: Text = "") at "/enter" in Shell {
  live _allowed = await Server.account.check_in_office()

  // Existing arms are what they are, so no suggestions are wanted.
  live last = await Server.search.look_up(design_code.read_or_first(@arms), kept: all_features)
  live design = design_code.read_or_first(@arms)
  live lookup = Lookup { design: @design, kept: all_features, last: @last }

  fn enter(bearer: Bearer, source: Source) {
    number = await Server.register.enter(ExistingArms { bearer, source, design: @design })
    toasts.show("Recorded as No. {number}.", kind: :success)
    router.push("/register/{number}")
  }

  <title>"Enter existing arms"</title>
  <header>
    <hgroup>
      <h1>"Enter existing arms"</h1>
      <p>"Record arms that somebody already bears, so that new designs are kept clear of them."</p>
    </hgroup>
  </header>
  <div class="workbench">
    <Designer design={@design} on.change={@arms = design_code.write(value)}/>
    <div class="stack">
      <form class="card" on.submit={await enter(form)}>
        <Field
          label="Arms of"
          name="bearer"
          required
          autocomplete="off"
          placeholder="A person, a family or a body"
        />
        <Field
          label="Source"
          name="source"
          required
          placeholder="A roll of arms, a seal or a monument"
        />
        <footer><button class="primary">"Add to the register"</button></footer>
      </form>
      if @lookup.findings() is some(findings) and @lookup.is_too_close() {
        <hgroup>
          <h2>"Close to these"</h2>
          <p>
            "Existing arms are recorded however close they are. Check that these aren't already here."
          </p>
        </hgroup>
        <TooClose findings={findings}/>
      }
    </div>
  </div>
}

view CorrectScreen(number: Int) at "/register/{number}/correct" in Shell {
  live saved = await Server.register.existing_arms(number)
  var draft = Draft.of(@saved)
  live drafted = drafted_design(@draft.design, on.mend: @draft.design.set(value))
  live design = @drafted.design

  <title>"Correct No. {number}"</title>
  <h1>"Correct No. {number}"</h1>
  <div class="workbench">
    <Designer design={@design} on.change={@draft.design.set(value)}/>
    <div class="stack">
      <form
        class="card"
        edits={edit @draft}
        key={number}
        on.submit={
          await Server.register.correct(number, form)
          router.push("/register/{number}")
        }
      >
        <Field label="Arms of" value={edit @draft.bearer} required autocomplete="off"/>
        <Field label="Source" value={edit @draft.source} required/>
        <DraftFooter
          drafted={@drafted}
          label="Save the correction"
          on.cancel={router.push("/register/{number}")}
        />
      </form>
    </div>
  </div>
}
