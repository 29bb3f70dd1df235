// The first screen, where anyone can try a design. That's in the address along with its marks, so a
// link shares both.
import ../../src/account
import ../../src/search
import ./design_code
import ./layout { Shell }
import ./lookup { Lookup }
import ./workbench { Workbench }

view SearchScreen(edit arms: Text = "", edit keep: Text = "") at "/" in Shell {
  live me = await Server.account.me()
  live last = await Server.search.look_up(
    design_code.read_or_first(@arms),
    kept: design_code.read_kept(@keep),
  )
  live design = design_code.read_or_first(@arms)
  live kept = design_code.read_kept(@keep)
  live lookup = Lookup { design: @design, kept: @kept, last: @last }

  <title>"Are these arms taken?"</title>
  <header>
    <hgroup>
      <h1>"Are these arms taken?"</h1>
      <p>
        "Choose five features, and the desk counts how many differ from each coat of arms it knows. Mark any that you want to keep, and no suggestion will change them."
      </p>
    </hgroup>
  </header>
  <Workbench
    lookup={@lookup}
    on.change={@arms = design_code.write(value)}
    on.keep={@keep = design_code.write_kept(value)}
    aria-busy={@lookup.is_searching()}
  >
    view actions() {
      if @me.is_in_office {
        <a class="button" href="/enter?arms={design_code.write(@design)}">
          "Enter as existing arms"
        </a>
      } else if @lookup.is_clear() {
        <a
          class="button primary"
          href="/apply?arms={design_code.write(@design)}&keep={design_code.write_kept(@kept)}"
        >
          "Apply for these arms"
        </a>
      }
    }
  </Workbench>
}
