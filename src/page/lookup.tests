// What a screen shows while its design's own search hasn't come.
import test_tabs { BrowserTab, css, wait }
import server/scenarios
import ../../share/comparing { Feature, Features }
import ../../share/design { Design }
import ../account { joined }
import ../main { play }
import ../office { apply, chosen, five_stars, four_stars, portrait, record, researcher, stars }
import ./designer { open, Screen }

with scenarios, test_tabs

test "the last design's suggestions and close arms go as soon as another is chosen" {
  play(() => {
    tab = open(each(Screen.all), four_stars, Features { emblem: true })
    expect tab.is_visible("Change the background to red")
    expect tab.texts(css(".tally")) == ["1 difference"]
    tab.set_network(:offline)
    tab.click("Emblem: Rose")
    for time in [0s, 40s] {
      wait(time)
      expect portrait(tab) == "Four gold roses on blue" and tab.is_visible("Searching…")
      expect tab.count(css(".changes button, .tally")) == 0
    }

    tab.set_network(:ok)
    wait(15s)
    expect portrait(tab) == "Four gold roses on blue" and tab.is_visible("Clear of the register")
    expect tab.texts(css(".tally")) == ["2 differences"] and tab.is_checked("Keep the emblem")
  })
}

test "nothing is suggested on the strength of the last marks' search" {
  play(() => {
    ann = joined("ann")
    _ = record(researcher("rita"), "Vere", five_stars)
    tab = ann.open_tab(each("/", "/apply", "/applications/{apply(ann, stars)}/revise"))
    expect tab.is_visible("Change the emblem to anchor")
    tab.set_network(:offline)
    tab.click("Keep the emblem")
    expect not tab.is_visible("Change the emblem to anchor")
    tab.set_network(:ok)
    wait(1m)
    expect tab.texts(css(".changes h3")) == ["Background", "Pattern", "Emblem color"]
  })
}

test "a new mark leaves the verdict and the close arms in view, and only the suggestions wait" {
  play(() => {
    (rita, ann) = (researcher("rita"), joined("ann"))
    _ = record(rita, "Vere", stars)
    tab = ann.open_tab("/?arms=blue-plain-star-gold-4")
    tab.set_network(:offline)
    tab.click("Keep the emblem")
    expect tab.is_visible("Too close to 1 other design")
      and tab.texts(css(".too-close a")) == ["Vere"]
    expect tab.is_visible("Looking for suggestions…") and tab.count(css(".changes")) == 0
  })
}

test "a new mark leaves a clear design's verdict, its three similar arms and the link to apply" {
  play(() => {
    (rita, ann) = (researcher("rita"), joined("ann"))
    for (bearer, count) in [("Vere", 3), ("Ashby", 1), ("Hay", 2), ("Keith", 5)] {
      _ = record(rita, bearer, Design { ..stars, count })
    }

    tab = ann.open_tab("/?arms=blue-plain-rose-gold-4")
    for is_marked in [false, true] {
      if is_marked {
        tab.set_network(:offline)
        tab.click("Keep the emblem")
      }

      expect tab.is_visible("Clear of the register") and tab.is_visible("Apply for these arms")
      expect tab.is_visible("Similar, but different enough")
      expect tab.texts(css(".nearest a")) == ["Vere", "Ashby", "Hay"]
    }
  })
}

test "a design is never called clear on the strength of the last one's search" {
  play(() => {
    ann = joined("ann")
    _ = record(researcher("rita"), "Vere", Design { ..stars, emblem: :key, count: 5 })
    tab = ann.open_tab(each("/", "/apply", "/applications/{apply(ann, stars)}/revise"))
    expect tab.is_visible("Clear of the register")
    if each(true, false) {
      tab.set_network(:offline)
    } else {
      tab.set_network(:late_request(5s), only: "look_up")
    }

    tab.click("Emblem: Key")
    expect tab.is_visible("Three gold keys on blue") and not tab.is_visible("Clear of the register")
    tab.set_network(:ok)
    wait(1m)
    expect tab.is_visible("Too close to 1 other design")
  })
}

test "the desk tells a screen reader that it's busy until the design's own search has come" {
  play(() => {
    (tab, busy) = (open(:desk, four_stars, Features {}), css(".workbench > [aria-busy=true]"))
    tab.set_network(:offline)
    tab.click("Keep the emblem")
    expect tab.count(busy) == 0
    tab.click("Emblem: Rose")
    expect tab.count(busy) == 1
    tab.set_network(:ok)
    wait(15s)
    expect tab.count(busy) == 0
  })
}

test "arms that are being entered aren't called close to what the last design was" {
  play(() => {
    rita = researcher("rita")
    _ = record(rita, "Vere", stars)
    tab = rita.open_tab("/enter?arms=blue-plain-star-gold-4")
    expect tab.is_visible("Close to these") and tab.count(css(".tally")) == 1
    tab.set_network(:offline)
    tab.click("Emblem: Rose")
    expect not tab.is_visible("Close to these") and tab.count(css(".tally")) == 0
  })
}

fn differences_from_vere(tab: BrowserTab) -> Int {
  (shown, vere) = (chosen(tab), ["Blue", "Plain", "Star", "Gold", "3"])
  Feature.all.count(feature => shown[Int(feature)] != vere[Int(feature)])
}

// These stay near Vere's arms, so that there's often something to suggest.
table Option | label: Str {
  star       | "Emblem: Star"
  rose       | "Emblem: Rose"
  three      | "Number: 3"
  four       | "Number: 4"
  plain      | "Pattern: Plain"
  chevron    | "Pattern: Chevron"
}

type Step = choose(Option) | mark(Feature) | take_suggestion | lose_or_regain_network
type Steps = List<Step> where it.size <= 6

test "whatever the network does, a screen only speaks of the design that it shows" (
  screen: Screen,
  marks: Features,
  is_offline_at_first: Bool,
  steps: Steps,
) {
  set_time_limit(3m)
  play(() => {
    tab = open(screen, four_stars, marks)
    var kept = marks, is_offline = is_offline_at_first
    if is_offline { tab.set_network(:offline) }
    for step in steps {
      match step {
        :choose(option) => tab.click(option.label)
        :mark(feature) => {
          tab.click("Keep the {feature.label.lower_ascii()}")
          kept = kept.setting(feature, not kept.has(feature))
        }
        :take_suggestion => take_suggestion(tab, kept)
        :lose_or_regain_network => {
          is_offline = not is_offline
          tab.set_network(if is_offline { :offline } else { :ok })
          wait(15s)
        }
      }

      differences = differences_from_vere(tab)
      expect tab.texts(css(".tally strong")).all(it => it == "{differences}")
      if differences < 2 {
        expect not tab.is_visible("Apply for these arms") and tab.count(css(".nearest")) == 0
      } else {
        expect not tab.is_visible("File it anyway") and tab.count(css(".too-close, .dead-end")) == 0
      }

      if not is_offline {
        expect tab.count(css(".tally")) == if differences <= 2 { 1 } else { 0 }
      }
    }

    take_suggestion(tab, kept)
  })
}

// If there's one to press, it changes just what it says, and nothing that's kept.
fn take_suggestion(tab: BrowserTab, kept: Features) {
  firsts =
    [".singles", ".nearest-free"].map(list => css("{list} > :nth-child(2) .plain:first-child"))
  first = firsts.first_where(it => tab.count(it) == 1) else return
  (before, words) = (chosen(tab), tab.name_of(first))
  tab.click(first)
  after = chosen(tab)
  for i, feature in Feature.all {
    is_named = words.contains("the {feature.label.lower_ascii()} to ")
    expect (after[i] != before[i]) == is_named and not (is_named and kept.has(feature))
  }

  expect differences_from_vere(tab) >= 2
}
