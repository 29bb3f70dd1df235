// What becomes of a researcher's advice when the file changes while they're writing it.
import test_tabs { BrowserTab, css, wait }
import server/scenarios { TestClient }
import ../../share/design { Design, Pattern }
import ../account { joined, while_signed_out }
import ../main { play }
import ../office
import ../office {
  apply, four_stars, on_blue, proposal_for, record, researcher, silver_stars, stars, status_of,
  to_silver_stars, tower,
}
import ../records { Advice, Proposal }
import ../applications
import ../register

with scenarios, test_tabs

const words = "Too close to Vere."

// Ann has filed Vere's design, and `tab` is Rita's, with her advice typed. Raj is a colleague.
data Scene { ann: TestClient, raj: TestClient, id: Text, vere: Int, tab: BrowserTab }

fn begin_advice(picks: [Pattern] = []) -> Scene {
  (ann, raj) = (joined("ann"), researcher("raj"))
  (vere, id) = (record(raj, "Vere", stars), apply(ann, stars, kept: on_blue))
  tab = researcher("rita").open_tab("/cases/{id}")
  for pattern in picks { tab.click(to_silver_stars(pattern)) }
  tab.click("Return with advice")
  tab.type("Advice", words)
  Scene { ann, raj, id, vere, tab }
}

// Files a design that's too close to just one of the file's suggestions, and returns its id.
fn crowd_out(applicant: TestClient, pattern: Pattern) -> Text {
  apply(applicant, Design { ..silver_stars(pattern), background: :red })
}

fn Scene.add_note(self) {
  before = @tab.count(css(".note"))
  @tab.type("New note", "Checked Glover's Roll.")
  @tab.click("Add note")
  expect @tab.count(css(".note")) == before + 1
}

// Returns what the researcher is told.
fn Scene.expect_stop(self) -> Text {
  @tab.click("Return it")
  expect status_of(@ann, @id) == :waiting(1) and @tab.value("Advice") == words
  told = @tab.texts(css(".form-error")).join(" ")
  expect told.contains("changed")
  told
}

fn Scene.expect_return(self, changes: List<Design> = []) {
  @tab.click("Return it")
  expect status_of(@ann, @id) == :returned(Advice { text: words, changes })
}

test "a return is stopped once if the design or its verdict changed while they were signed out" {
  play(() => {
    scene = begin_advice()
    is_revised = each(true, false)
    while_signed_out(scene.tab, "rita", () => {
      if is_revised {
        office.revise(scene.ann, scene.id, proposal_for(tower))
      } else {
        office.remove(scene.raj, scene.vere)
      }
    })

    expect scene.tab.is_visible("Nothing stands in its way")
    expect scene.expect_stop()
      == "That wasn't saved, because this has changed since you opened it. Please check it and try again."
    scene.expect_return()
  })
}

test "a return is stopped once if a revision reached the screen along with their own note" {
  play(() => {
    scene = begin_advice()
    office.revise(scene.ann, scene.id, proposal_for(tower))
    expect not scene.tab.is_visible("Nothing stands in its way")
    scene.add_note()
    wait(5s)
    _ = scene.expect_stop()
    scene.expect_return()
  })
}

test "a note and a new sign-in don't stop a return when nothing has changed" {
  play(() => {
    scene = begin_advice()
    scene.add_note()
    while_signed_out(scene.tab, "rita", () => {})
    scene.expect_return()
  })
}

test "a return isn't stopped if the application is still too close, though to other arms" {
  play(() => {
    (raj, ann) = (researcher("raj"), joined("ann"))
    (vere, _) = (record(raj, "Vere", stars), record(raj, "Ashby", four_stars))
    id = apply(ann, four_stars)
    tab = researcher("rita").open_tab("/cases/{id}")
    tab.click("Return with advice")
    expect tab.value("Advice")
      == "Your design is too close to the arms of Ashby, and to 1 other in the register."
    tab.type("Advice", words)
    office.remove(raj, vere)
    wait(15s)
    expect tab.texts(css(".too-close a")) == ["Ashby"]
    tab.click("Return it")
    expect status_of(ann, id) == :returned(Advice { text: words, changes: [] })
  })
}

test "Cancel drops what was typed, and keeps the picks" {
  play(() => {
    (rita, ann) = (researcher("rita"), joined("ann"))
    _ = record(rita, "Vere", stars)
    id = apply(ann, four_stars)
    tab = rita.open_tab("/cases/{id}")
    picks = ["Change the emblem to rose", "Change the emblem to key"]
    for pick in picks { tab.click(pick) }
    tab.click("Return with advice")
    tab.type("Advice", "Try these.")
    tab.click("Cancel")
    expect picks.all(pick => tab.attribute(pick, "aria-pressed") == "true")

    tab.click("Return with advice")
    text = "Your design is too close to the arms of Vere."
    expect tab.value("Advice") == text
    tab.click("Return it")
    expect status_of(ann, id) == :returned(Advice {
      text,
      changes: [Design { ..four_stars, emblem: :rose }, Design { ..four_stars, emblem: :key }],
    })
  })
}

test "a return is stopped once if the application had to wait for a while" {
  play(() => {
    (raj, ann) = (researcher("raj"), joined("ann"))
    vere = record(raj, "Vere", stars)
    (_, id) = (apply(joined("bo"), stars), apply(ann, stars))
    tab = researcher("rita").open_tab("/cases/{id}")
    tab.click("Return with advice")
    office.remove(raj, vere)
    wait(5s)
    expect not tab.is_visible("Return it")
    _ = record(raj, "Vere", stars)
    wait(5s)
    tab.click("Return it")
    expect status_of(ann, id) == :waiting(2) and tab.has_text(css(".form-error"), "changed")
    tab.click("Return it")
    expect status_of(ann, id) is :returned(_)
  })
}

test "the rest of a double press doesn't send a return that was just stopped" {
  play(() => {
    scene = begin_advice()
    office.revise(scene.ann, scene.id, proposal_for(tower))
    wait(5s)
    match each("mouse", "finger", "keyboard") {
      "mouse" => scene.tab.double_click("Return it")
      "finger" => for _ in 0..2 { scene.tab.tap("Return it") }
      else => {
        scene.tab.press_in("Return it", "enter")
        scene.tab.press("enter")
      }
    }

    expect status_of(scene.ann, scene.id) == :waiting(1)
    expect scene.tab.has_text(css(".form-error"), "changed")
    wait(1s)
    scene.expect_return()
  })
}

test "a return is stopped once if an attached design can't be attached now, and says which" {
  play(() => {
    scene = begin_advice(picks: [:chevron, :across])
    _ = crowd_out(joined("cy"), :chevron)
    wait(each(3s, 15s, 0s))
    told = scene.expect_stop()
    expect told
      == "That wasn't saved, because this has changed since you opened it. “Three silver stars on blue, divided by a chevron” can't be attached now. Please check your advice and try again."
    expect scene.tab.texts(css(".offered li")) == [to_silver_stars(:across)]
    scene.expect_return(changes: [silver_stars(:across)])
  })
}

test "one stop tells of a revision and of the attached designs that it has ruled out" {
  play(() => {
    scene = begin_advice(picks: [:chevron, :across])
    office.revise(scene.ann, scene.id, proposal_for(tower))
    wait(each(0s, 15s))
    told = scene.expect_stop()
    expect told.contains("divided by a chevron") and told.contains("divided across")
    scene.expect_return()
  })
}

test "a design that comes free again doesn't push out a later pick" {
  play(() => {
    (scene, cy) = (begin_advice(picks: [:across, :chevron]), joined("cy"))
    rival = crowd_out(cy, :chevron)
    wait(5s)
    for pattern in [Pattern.upright, :diagonal] { scene.tab.click(to_silver_stars(pattern)) }
    office.withdraw(cy, rival)
    wait(5s)
    expect not scene.expect_stop().contains("can't be attached")
    scene.expect_return(changes: [Pattern.across, :upright, :diagonal].map(silver_stars))
  })
}

// ## Any change, however it reaches the screen

// Arms that are nothing like Ann's change nothing that the advice rests on.
type Change = nothing | other_arms | new_design | new_name | new_marks | vere_comes_or_goes

// What the researcher is doing as it happens.
type Doing = reading | adding_a_note | signed_out | offline | on_another_tab | starting_over

type Events = List<(Change, Doing)> where it.size <= 3

fn Scene.make(self, change: Change) {
  was = @ann.send(Server.applications.one(@id)).summary.proposal
  recorded = @raj.send(Server.register.list())
  match change {
    :nothing => {}
    :other_arms => _ = record(@raj, "House of {Clock.now()}", Design { ..tower, count: 6 })
    :new_design => {
      design = Design { ..stars, count: was.design.count % 6 + 1 }
      office.revise(@ann, @id, Proposal { ..was, design })
    }
    :new_name => office.revise(@ann, @id, Proposal { ..was, bearer: "{was.bearer} again" })
    :new_marks => office.revise(@ann, @id, Proposal {
      ..was,
      kept: was.kept.setting(:count, not was.kept.count),
    })
    :vere_comes_or_goes => if recorded.first_where(it => it.bearer == "Vere") is some(vere) {
      office.remove(@raj, vere.number)
    } else {
      _ = record(@raj, "Vere", stars)
    }
  }
}

fn Scene.while_busy(self, doing: Doing, happen: fn()) {
  match doing {
    :reading => happen()
    :adding_a_note => {
      happen()
      @add_note()
    }
    :signed_out => while_signed_out(@tab, "rita", happen)
    :offline => {
      @tab.set_network(:offline)
      happen()
      wait(5s)
      @tab.set_network(:ok)
    }
    :on_another_tab => {
      @tab.hide()
      happen()
      wait(5s)
      @tab.show()
    }
    :starting_over => {
      @tab.click("Cancel")
      happen()
      @tab.click("Return with advice")
      @tab.type("Advice", words)
    }
  }

  wait(15s)
}

fn Change.matters(self) -> Bool { self is not :nothing | :other_arms }

// The page hears of the `events`. Then `last` comes so late that only the server knows of it.
fn expect_one_stop_for_news(events: [(Change, Doing)], last: Change) {
  play(() => {
    scene = begin_advice()
    for (change, doing) in events { scene.while_busy(doing, () => scene.make(change)) }
    if events.any(it => it.0.matters()) { _ = scene.expect_stop() }
    scene.make(last)
    if last.matters() { _ = scene.expect_stop() }
    scene.expect_return()
  })
}

test "each change stops one press, whatever the researcher was doing" {
  set_time_limit(3m)
  expect_one_stop_for_news([(each(Change.all), each(Doing.all))], :nothing)
}

test "a press is stopped just when the file has changed since the last one" (
  events: Events,
  last: Change,
) {
  set_time_limit(3m)
  expect_one_stop_for_news(events, last)
}

// ## Any design that's attached, whatever becomes of it

// There are three, so that none is dropped to make room for another.
table Divided | pattern: Pattern {
  upright     | :upright
  across      | :across
  chevron     | :chevron
}

// The researcher presses a suggestion, or Cy files or withdraws a design that crowds it out.
type Move = pick_or_unpick(Divided) | cy_comes_or_goes(Divided, Doing)
type Moves = List<Move> where it.size <= 5

test "advice goes with every design that was picked, unless they've been told that it can't" (
  moves: Moves,
) {
  set_time_limit(3m)
  play(() => {
    (scene, cy) = (begin_advice(picks: [:chevron, :across]), joined("cy"))
    var picked = Set.of([Pattern.chevron, :across]), rivals = Map<Pattern, Text>()
    var has_lost_one = false
    for move in moves {
      match move {
        :pick_or_unpick(divided) => if not rivals.has(divided.pattern) {
          scene.tab.click(to_silver_stars(divided.pattern))
          if not picked.swap_remove(divided.pattern) { picked.add(divided.pattern) }
        }
        :cy_comes_or_goes(divided, doing) => if rivals.swap_remove(divided.pattern) is some(id) {
          scene.while_busy(doing, () => office.withdraw(cy, id))
        } else {
          scene.while_busy(doing, () => {
            rivals[divided.pattern] = crowd_out(cy, divided.pattern)
          })

          if picked.has(divided.pattern) { has_lost_one = true }
        }
      }
    }

    if has_lost_one {
      told = scene.expect_stop()
      for pattern in Divided.all.map(it => it.pattern) {
        expect told.contains(pattern.name) == (picked.has(pattern) and rivals.has(pattern))
      }
    }

    shown = scene.tab.texts(css(".offered li"))
    scene.tab.click("Return it")
    :returned(advice) = status_of(scene.ann, scene.id) else panic("the press didn't go through")
    expect advice.text == words and advice.changes.map(it => to_silver_stars(it.pattern)) == shown
    for pattern in Pattern.all {
      expect advice.changes.has(silver_stars(pattern))
        == (picked.has(pattern) and not rivals.has(pattern))
    }
  })
}
