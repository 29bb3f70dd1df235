// What a form does when its design is saved elsewhere while it's open.
import test_tabs { BrowserTab, css, wait }
import server/scenarios { TestClient }
import ../share/design { Design }
import ./account { joined }
import ./applications
import ./main { play }
import ./office
import ./office { apply, portrait, proposal_for, record, researcher, stars }
import ./register

with scenarios, test_tabs

type Form = correcting | revising

// `tab` has the form open on Vere's design, and `other` can save over that.
data Scene { form: Form, tab: BrowserTab, other: TestClient, id: Text }

fn open(form: Form) -> Scene {
  raj = researcher("raj")
  number = record(raj, "Vere", stars)
  if form is :correcting {
    tab = researcher("rita").open_tab("/register/{number}/correct")
    return Scene { form, tab, other: raj, id: "{number}" }
  }

  ann = joined("ann")
  id = apply(ann, stars)
  Scene { form, tab: ann.open_tab("/applications/{id}/revise"), other: ann, id }
}

fn Scene.save_elsewhere(self, design: Design) {
  match @form {
    :correcting => office.correct(@other, 1, design)
    :revising => office.revise(@other, @id, proposal_for(design))
  }
}

fn Scene.saved(self) -> Design {
  match @form {
    :correcting => @other.send(Server.register.entry(1)).design
    :revising => @other.send(Server.applications.one(@id)).summary.proposal.design
  }
}

// Returns whether it was saved. A press is only ever stopped for the other's change.
fn Scene.press_save(self) -> Bool {
  address = @tab.address()
  @tab.click(css("main form .primary"))
  if @tab.address() != address { return true }
  expect @tab.has_text(css("form"), "changed")
    and not @tab.has_text(css("form"), "can't be the color")
  false
}

const silver_keys = Design { ..stars, emblem: :key, emblem_color: :silver, count: 5 }
const on_silver = Design { ..stars, background: :silver }

fn choose_silver_keys(form: Form) -> Scene {
  scene = open(form)
  for choice in ["Emblem color: Silver", "Emblem: Key", "Number: 5"] { scene.tab.click(choice) }
  scene
}

test "a correction that collides with another keeps its choices, and is stopped once" {
  play(() => {
    scene = choose_silver_keys(:correcting)
    scene.save_elsewhere(on_silver)
    wait(each(5s, 0s))
    expect portrait(scene.tab) == "Five silver keys on blue"
    expect not scene.press_save() and scene.saved() == on_silver
    expect portrait(scene.tab) == "Five silver keys on blue"
    scene.tab.click("Emblem color: Red")
    expect portrait(scene.tab) == "Five red keys on blue"
    expect scene.press_save() and scene.saved() == Design { ..silver_keys, emblem_color: :red }
  })
}

test "a revision that collides with another tab's keeps its choices, and says what it will cost" {
  play(() => {
    scene = choose_silver_keys(:revising)
    scene.save_elsewhere(on_silver)
    wait(5s)
    expect portrait(scene.tab) == "Five silver keys on blue"
    expect scene.tab.is_visible("This design will take a new place, at the back of the line.")

    // It tells of the new design and of the new place one at a time.
    for _ in 0..2 { expect not scene.press_save() and scene.saved() == on_silver }
    expect scene.press_save() and scene.saved() == silver_keys
  })
}

test "whatever doesn't collide is combined" {
  play(() => {
    scene = choose_silver_keys(each(Form.all))
    (theirs, shown) = each(
      (Design { ..stars, background: :red }, "Five silver keys on red"),
      (Design { ..on_silver, pattern: :quartered }, "Five silver keys on blue, quartered"),
    )

    scene.save_elsewhere(theirs)
    wait(5s)
    expect portrait(scene.tab) == shown
  })
}
