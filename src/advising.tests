// What becomes of a researcher's advice when the file changes while they're writing it.
import test_tabs { BrowserTab, css, wait }
import server/scenarios { TestClient }
import ../share/design { Design }
import ./account { joined, while_signed_out }
import ./main { play }
import ./office
import ./office { apply, on_blue, proposal_for, record, researcher, stars, status_of, tower }
import ./records { Advice }

with scenarios, test_tabs

const words = "Too close to Vere."

// Ann has filed Vere's design, and `tab` is Rita's, with her advice typed. Raj is a colleague.
data Scene { ann: TestClient, raj: TestClient, id: Text, vere: Int, tab: BrowserTab }

fn begin_advice() -> Scene {
  (ann, raj) = (joined("ann"), researcher("raj"))
  (vere, id) = (record(raj, "Vere", stars), apply(ann, stars, kept: on_blue))
  tab = researcher("rita").open_tab("/cases/{id}")
  tab.click("Return with advice")
  tab.type("Advice", words)
  Scene { ann, raj, id, vere, tab }
}

fn Scene.add_note(self) {
  before = @tab.count(css(".note"))
  @tab.type("New note", "Checked Glover's Roll.")
  @tab.click("Add note")
  expect @tab.count(css(".note")) == before + 1
}

// Returns what the researcher is told.
fn Scene.expect_stop(self) -> Text {
  @tab.click("Return it")
  expect status_of(@ann, @id) == :waiting(1) and @tab.value("Advice") == words
  told = @tab.texts(css(".form-error")).join(" ")
  expect told.contains("changed")
  told
}

fn Scene.expect_return(self, changes: List<Design> = []) {
  @tab.click("Return it")
  expect status_of(@ann, @id) == :returned(Advice { text: words, changes })
}

test "a return is stopped once if the design or its verdict changed while they were signed out" {
  play(() => {
    scene = begin_advice()
    is_revised = each(true, false)
    while_signed_out(scene.tab, "rita", () => {
      if is_revised {
        office.revise(scene.ann, scene.id, proposal_for(tower))
      } else {
        office.remove(scene.raj, scene.vere)
      }
    })

    expect scene.tab.is_visible("Nothing stands in its way")
    _ = scene.expect_stop()
    scene.expect_return()
  })
}

test "a return is stopped once if a revision reached the screen along with their own note" {
  play(() => {
    scene = begin_advice()
    office.revise(scene.ann, scene.id, proposal_for(tower))
    expect not scene.tab.is_visible("Nothing stands in its way")
    scene.add_note()
    wait(5s)
    _ = scene.expect_stop()
    scene.expect_return()
  })
}

test "a note and a new sign-in don't stop a return when nothing has changed" {
  play(() => {
    scene = begin_advice()
    scene.add_note()
    while_signed_out(scene.tab, "rita", () => {})
    scene.expect_return()
  })
}

test "the rest of a double press doesn't send a return that was just stopped" {
  play(() => {
    scene = begin_advice()
    office.revise(scene.ann, scene.id, proposal_for(tower))
    wait(5s)
    match each("mouse", "finger", "keyboard") {
      "mouse" => scene.tab.double_click("Return it")
      "finger" => for _ in 0..2 { scene.tab.tap("Return it") }
      else => {
        scene.tab.press_in("Return it", "enter")
        scene.tab.press("enter")
      }
    }

    expect status_of(scene.ann, scene.id) == :waiting(1)
    expect scene.tab.has_text(css(".form-error"), "changed")
    wait(1s)
    scene.expect_return()
  })
}
