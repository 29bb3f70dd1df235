// What a form does when its design is saved elsewhere while it's open.
import test_tabs { BrowserTab, css, wait }
import server/scenarios { TestClient }
import ../../share/design { Color, Design }
import ../account { joined }
import ../applications
import ../main { play }
import ../office
import ../office { apply, chosen, portrait, proposal_for, record, researcher, stars }
import ../register

with scenarios, test_tabs

type Form = correcting | revising

// `tab` has the form open on Vere's design, and `other` can save over that.
data Scene { form: Form, tab: BrowserTab, other: TestClient, id: Text }

fn open(form: Form) -> Scene {
  raj = researcher("raj")
  number = record(raj, "Vere", stars)
  if form is :correcting {
    tab = researcher("rita").open_tab("/register/{number}/correct")
    return Scene { form, tab, other: raj, id: "{number}" }
  }

  ann = joined("ann")
  id = apply(ann, stars)
  Scene { form, tab: ann.open_tab("/applications/{id}/revise"), other: ann, id }
}

fn Scene.save_elsewhere(self, design: Design) {
  match @form {
    :correcting => office.correct(@other, 1, design)
    :revising => office.revise(@other, @id, proposal_for(design))
  }
}

fn Scene.saved(self) -> Design {
  match @form {
    :correcting => @other.send(Server.register.entry(1)).design
    :revising => @other.send(Server.applications.one(@id)).summary.proposal.design
  }
}

// Returns whether it was saved. A press is only ever stopped for the other's change.
fn Scene.press_save(self) -> Bool {
  address = @tab.address()
  @tab.click(css("main form .primary"))
  if @tab.address() != address { return true }
  expect @tab.has_text(css("form"), "changed")
    and not @tab.has_text(css("form"), "can't be the color")
  false
}

const silver_keys = Design { ..stars, emblem: :key, emblem_color: :silver, count: 5 }
const on_silver = Design { ..stars, background: :silver }

fn choose_silver_keys(form: Form) -> Scene {
  scene = open(form)
  for choice in ["Emblem color: Silver", "Emblem: Key", "Number: 5"] { scene.tab.click(choice) }
  scene
}

test "a correction that collides with another keeps its choices, and is stopped once" {
  play(() => {
    scene = choose_silver_keys(:correcting)
    scene.save_elsewhere(on_silver)
    wait(each(5s, 0s))
    expect portrait(scene.tab) == "Five silver keys on blue"
    expect not scene.press_save() and scene.saved() == on_silver
    expect portrait(scene.tab) == "Five silver keys on blue"
    scene.tab.click("Emblem color: Red")
    expect portrait(scene.tab) == "Five red keys on blue"
    expect scene.press_save() and scene.saved() == Design { ..silver_keys, emblem_color: :red }
  })
}

test "it's the same if their emblem takes the color of this form's background" {
  play(() => {
    scene = open(:correcting)
    scene.tab.click("Background: Silver")
    scene.save_elsewhere(silver_keys)
    wait(5s)
    expect portrait(scene.tab) == "Five gold keys on silver" and not scene.press_save()
    expect scene.press_save() and scene.saved() == Design { ..on_silver, emblem: :key, count: 5 }
  })
}

test "a revision that collides with another tab's keeps its choices, and says what it will cost" {
  play(() => {
    scene = choose_silver_keys(:revising)
    scene.save_elsewhere(on_silver)
    wait(5s)
    expect portrait(scene.tab) == "Five silver keys on blue"
    expect scene.tab.is_visible("This design will take a new place, at the back of the line.")

    // It tells of the new design and of the new place one at a time.
    for _ in 0..2 { expect not scene.press_save() and scene.saved() == on_silver }
    expect scene.press_save() and scene.saved() == silver_keys
  })
}

test "their color is only taken once it doesn't collide, and the form says why" {
  play(() => {
    (scene, has_made_room) = (choose_silver_keys(:correcting), each(false, true))
    scene.save_elsewhere(on_silver)
    wait(5s)
    expect not scene.press_save()
    if has_made_room { scene.tab.click("Emblem color: Red") }
    scene.tab.click("Use theirs")
    expect portrait(scene.tab)
      == if has_made_room { "Five red keys on silver" } else { "Five silver keys on blue" }
    expect scene.tab.has_text(css("form"), "collides with your choices") == not has_made_room
    expect scene.press_save()
  })
}

test "whatever doesn't collide is combined" {
  play(() => {
    scene = choose_silver_keys(each(Form.all))
    (theirs, shown) = each(
      (Design { ..stars, background: :red }, "Five silver keys on red"),
      (Design { ..on_silver, pattern: :quartered }, "Five silver keys on blue, quartered"),
    )

    scene.save_elsewhere(theirs)
    wait(5s)
    expect portrait(scene.tab) == shown
  })
}

// ## Any two changes

// With only three colors, two changes often collide.
table Tint | color: Color {
  gold     | :gold
  silver   | :silver
  blue     | :blue
}

data Arms { background: Tint, emblem_color: Tint, has_five: Bool } where background != emblem_color

fn Arms.design(self) -> Design {
  count = if @has_five { 5 } else { 3 }
  Design { ..stars, background: @background.color, emblem_color: @emblem_color.color, count }
}

fn labels(design: Design) -> List<Text> {
  Design { background, pattern, emblem, emblem_color, count } = design
  [background.label, pattern.label, emblem.label, emblem_color.label, "{count}"]
}

// Each feature is mine if I changed it, and otherwise theirs. If that's no design, the colors are
// both mine.
fn combined(mine: Design, theirs: Design) -> Design {
  background = if mine.background != :blue { mine.background } else { theirs.background }
  emblem_color = if mine.emblem_color != :gold { mine.emblem_color } else { theirs.emblem_color }
  count = if mine.count != 3 { mine.count } else { theirs.count }
  if background == emblem_color { return Design { ..mine, count } }
  Design { ..mine, background, emblem_color, count }
}

test "a form keeps what was chosen, warns before it saves over a change, and saves what it shows" (
  form: Form,
  mine: Arms,
  theirs: Arms,
  has_heard: Bool,
  keeps_mine: Bool,
) {
  set_time_limit(3m)
  play(() => {
    scene = open(form)
    own = Design { ..mine.design(), emblem: :key }
    scene.tab.click("Background: {own.background.label}")
    scene.tab.click("Emblem color: {own.emblem_color.label}")
    for choice in ["Emblem: Key", "Number: {own.count}"] { scene.tab.click(choice) }
    expect chosen(scene.tab) == labels(own)

    scene.save_elsewhere(theirs.design())
    if has_heard { wait(5s) }
    if theirs.design() != stars { expect not scene.press_save() }
    expect chosen(scene.tab) == labels(combined(own, theirs.design()))
    expect scene.saved() == theirs.design()

    // It asks about each feature that both have changed, and a revision tells of its new place.
    answer =
      css("form > :last-child button", text: if keeps_mine { "Keep mine" } else { "Use theirs" })
    for _ in 0..5 {
      if scene.tab.count(answer) > 0 { scene.tab.click(answer) }
      shown = chosen(scene.tab)
      if scene.press_save() {
        expect labels(scene.saved()) == shown
        return
      }

      expect chosen(scene.tab) == shown
    }

    panic("the form can't be saved")
  })
}
