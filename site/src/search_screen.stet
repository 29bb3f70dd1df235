// The first screen, where anyone can try a design. That's in the address along with its marks, so a
// link shares both.
import ../../src/account
import ../../src/search
import ./design_code
import ./designer { Designer }
import ./findings_views { is_found_clear, Report, SimilarArms, Verdict }
import ./layout { Shell }

view SearchScreen(edit arms: Text = "", edit keep: Text = "") at "/" in Shell {
  live me = await Server.account.me()
  live findings = await Server.search.look_up(
    design_code.read_or_first(@arms),
    kept: design_code.read_kept(@keep),
  )
  live design = design_code.read_or_first(@arms)
  live kept = design_code.read_kept(@keep)

  <title>"Are these arms taken?"</title>
  <header>
    <hgroup>
      <h1>"Are these arms taken?"</h1>
      <p>
        "Choose five features, and the desk counts how many differ from each coat of arms it knows. Mark any that you want to keep, and no suggestion will change them."
      </p>
    </hgroup>
  </header>
  <div class="workbench">
    <Designer
      design={@design}
      kept={@kept}
      findings={@findings}
      on.change={@arms = design_code.write(value)}
      on.keep={@keep = design_code.write_kept(value)}
    />
    <div class="stack" aria-busy={@findings.design != @design}>
      <Verdict design={@design} findings={@findings}>
        if @me.is_in_office {
          <a class="button" href="/enter?arms={design_code.write(@design)}">
            "Enter as existing arms"
          </a>
        } else if is_found_clear(@design, @findings) {
          <a
            class="button primary"
            href="/apply?arms={design_code.write(@design)}&keep={design_code.write_kept(@kept)}"
          >
            "Apply for these arms"
          </a>
        }
      </Verdict>
      <Report
        design={@design}
        kept={@kept}
        findings={@findings}
        on.choose={@arms = design_code.write(value)}
      />
      <SimilarArms design={@design} findings={@findings}/>
    </div>
  </div>
}
