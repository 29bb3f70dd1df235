// The screens where an applicant files a proposal, and revises it.
import calls
import editing { Draft }
import router
import ../../src/applications
import ../../src/records { Bearer, Proposal, Statement }
import ../../src/search
import ../../src/shown { ShownStage }
import ./design_code
import ./design_draft { drafted_design, DraftFooter }
import ./layout { Field, Shell }
import ./lookup { Lookup }
import ./watching { watching }
import ./workbench { Workbench }

view ApplyScreen(edit arms: Text = "", edit keep: Text = "") at "/apply" in Shell {
  live last = await Server.search.look_up(
    design_code.read_or_first(@arms),
    kept: design_code.read_kept(@keep),
  )
  live design = design_code.read_or_first(@arms)
  live kept = design_code.read_kept(@keep)
  live lookup = Lookup { design: @design, kept: @kept, last: @last }

  fn file(bearer: Bearer, statement: Statement) {
    id = await Server.applications.file(Proposal {
      bearer,
      statement,
      design: @design,
      kept: @kept,
    })

    router.push("/applications/{id}")
  }

  <title>"Apply for arms"</title>
  <header>
    <hgroup>
      <h1>"Apply for arms"</h1>
      <p>"Only you and the office will see your design until it's approved."</p>
    </hgroup>
  </header>
  <Workbench
    lookup={@lookup}
    on.change={@arms = design_code.write(value)}
    on.keep={@keep = design_code.write_kept(value)}
  >
    <form class="card" on.submit={await file(form)}>
      <Field
        label="Arms for"
        name="bearer"
        required
        autocomplete="off"
        placeholder="A person, a family or a body"
      />
      <StatementField name="statement"/>
      <footer>
        <button class="primary">
          if @lookup.is_too_close() { "File it anyway" } else { "File application" }
        </button>
      </footer>
    </form>
  </Workbench>
}

// `arms` is a design to start from, such as one that a researcher offered.
view ReviseScreen(id: Text, arms: Text = "") at "/applications/{id}/revise" in Shell {
  live own = await Server.applications.one(id)
  live saved = @own.summary.proposal
  live stage = ShownStage { id, since: @own.summary.since }
  live watch = watching(@stage)
  var draft = Draft.of(@saved).preset((edit new) => if design_code.read(arms) is some(suggested) {
    new.design.set(suggested)
  })

  live drafted = drafted_design(@draft.design, on.mend: @draft.design.set(value))
  live design = @drafted.design
  live kept = @draft.kept.value() else @saved.kept
  live latest = Server.search.look_up(@design, kept: @kept)
  live last = calls.keep_previous(@latest)  // so that the verdict keeps its place
  live lookup = Lookup { design: @design, kept: @kept, last: @last.value }
  live is_closed = @own.summary.status is :approved(_) | :withdrawn
  live keeps_place = @own.summary.status is :waiting(_) and @design == @saved.design

  fn revise(change: calls.Edit<Proposal>) {
    // allow(unchecked-edit): `watch` stops the press if this has changed since it was read.
    seen = calls.Seen.of(@stage)
    await @watch.unless_changed(() => await Server.applications.revise(seen, change))
    router.push("/applications/{id}")
  }

  <title>"Revise your application"</title>
  <h1>"Revise your application"</h1>
  <Workbench lookup={@lookup} on.change={@draft.design.set(value)} on.keep={@draft.kept.set(value)}>
    view preface() {
      if @own.summary.status is :returned(advice) {
        <p class="alert prose">"The office's advice: {advice.text}"</p>
      }
    }

    <form class="card" edits={edit @draft} key={id} on.submit={await revise(form)}>
      <Field label="Arms for" value={edit @draft.bearer} required autocomplete="off"/>
      <StatementField value={edit @draft.statement}/>
      <DraftFooter
        drafted={@drafted}
        label={if @keeps_place { "Save" } else { "Send the revision" }}
        is_watched={true}
        disabled={@is_closed}
        on.cancel={router.push("/applications/{id}")}
      >
        if @is_closed {
          <p class="alert warning">
            "This application has been approved or withdrawn, so it can't be revised."
          </p>
        } else if @keeps_place {
          <p class="alert">"While the design stays as it is, you keep your place in line."</p>
        } else {
          <p class="alert warning">"This design will take a new place, at the back of the line."</p>
        }
      </DraftFooter>
    </form>
  </Workbench>
}

view StatementField(...textarea) {
  <div>
    <label>
      "Statement (optional)"
      <textarea rows="2" placeholder="What the design means to you" ...></textarea>
    </label>
  </div>
}
