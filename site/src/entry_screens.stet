// One entry of the register, and the screen where researchers enter existing arms.
import locale
import router
import widgets/toasts
import ../../src/account
import ../../src/records { Bearer, Source }
import ../../src/register { ExistingArms }
import ./design_code
import ./designer { Designer }
import ./layout { Field, Shell }
import ./shield { Shield }
import ./wording

view EntryScreen(number: Int) at "/register/{number}" in Shell {
  live arms = await Server.register.entry(number)

  <title>"The arms of {@arms.bearer}"</title>
  <article class="card certificate">
    <p class="eyebrow">"Register of arms · No. {number}"</p>
    <Shield design={@arms.design}/>
    <h1>{@arms.bearer}</h1>
    <p class="blazon">{wording.blazon(@arms.design)}</p>
    <p class="muted">{wording.describe(@arms.design)}</p>
    <p class="provenance">
      day = locale.moment_date(@arms.recorded_at, :long)
      if @arms.source is some(source) {
        "Existing arms, recorded on {day}. Source: {source}"
      } else {
        "Granted by this office on {day}."
      }
    </p>
  </article>
}

view EnterScreen(edit arms: Text = "") at "/enter" in Shell {
  live _allowed = await Server.account.check_in_office()
  live design = design_code.read(@arms) else design_code.first_design

  fn enter(bearer: Bearer, source: Source) {
    number = await Server.register.enter(ExistingArms { bearer, source, design: @design })
    toasts.show("Recorded as No. {number}.", kind: :success)
    router.push("/register/{number}")
  }

  <title>"Enter existing arms"</title>
  <hgroup>
    <h1>"Enter existing arms"</h1>
    <p>"Record arms that somebody already bears, so that new designs are kept clear of them."</p>
  </hgroup>
  <div class="workbench">
    <Designer design={@design} on.change={@arms = design_code.write(value)}/>
    <div class="stack">
      <form class="card" on.submit={await enter(form)}>
        <Field
          label="Arms of"
          name="bearer"
          required
          autocomplete="off"
          placeholder="A person, a family or a body"
        />
        <Field
          label="Source"
          name="source"
          required
          placeholder="A roll of arms, a seal or a monument"
        />
        <footer><button class="primary">"Add to the register"</button></footer>
      </form>
    </div>
  </div>
}
