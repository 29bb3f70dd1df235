// What the designer and its search show, as features are chosen and kept.
import test_tabs { BrowserTab, css, wait }
import server/scenarios
import ../../share/comparing { Feature, Features }
import ../../share/design { Color, Design, Emblem, Pattern }
import ../account { joined }
import ../main { play }
import ../office { apply, chosen, four_stars, portrait, record, researcher, stars }

with scenarios, test_tabs

type Screen = desk | applying | revising

// Opens an applicant's screen with this design and these marks, in an office that has Vere's arms.
fn open(screen: Screen, design: Design, kept: Features) -> BrowserTab {
  _ = record(researcher("rita"), "Vere", stars)
  ann = joined("ann")
  Design { background, pattern, emblem, emblem_color, count } = design
  arms = "{background.name}-{pattern.name}-{emblem.name}-{emblem_color.name}-{count}"
  query = "?arms={arms}&keep={kept.list().map(it => it.name).join("-")}"
  ann.open_tab(match screen {
    :desk => "/{query}"
    :applying => "/apply{query}"
    :revising => "/applications/{apply(ann, design, kept: kept)}/revise"
  })
}

// ## A search that hasn't come

test "the last design's suggestions and close arms go as soon as another is chosen" {
  play(() => {
    tab = open(each(Screen.all), four_stars, Features { emblem: true })
    expect tab.is_visible("Change the background to red")
    expect tab.texts(css(".tally")) == ["1 difference"]
    tab.set_network(:offline)
    tab.click("Emblem: Rose")
    for time in [0s, 40s] {
      wait(time)
      expect portrait(tab) == "Four gold roses on blue" and tab.is_visible("Searching…")
      expect tab.count(css(".changes button, .tally")) == 0
    }

    tab.set_network(:ok)
    wait(15s)
    expect portrait(tab) == "Four gold roses on blue" and tab.is_visible("Clear of the register")
    expect tab.texts(css(".tally")) == ["2 differences"] and tab.is_checked("Keep the emblem")
  })
}

test "arms that are being entered aren't called close to what the last design was" {
  play(() => {
    rita = researcher("rita")
    _ = record(rita, "Vere", stars)
    tab = rita.open_tab("/enter?arms=blue-plain-star-gold-4")
    expect tab.is_visible("Close to these") and tab.count(css(".tally")) == 1
    tab.set_network(:offline)
    tab.click("Emblem: Rose")
    expect not tab.is_visible("Close to these") and tab.count(css(".tally")) == 0
  })
}

fn differences_from_vere(tab: BrowserTab) -> Int {
  (shown, vere) = (chosen(tab), ["Blue", "Plain", "Star", "Gold", "3"])
  Feature.all.count(feature => shown[Int(feature)] != vere[Int(feature)])
}

// These stay near Vere's arms, so that there's often something to suggest.
table Option | label: Str {
  star       | "Emblem: Star"
  rose       | "Emblem: Rose"
  three      | "Number: 3"
  four       | "Number: 4"
  plain      | "Pattern: Plain"
  chevron    | "Pattern: Chevron"
}

type Step = choose(Option) | mark(Feature) | take_suggestion | lose_or_regain_network
type Steps = List<Step> where it.size <= 6

test "whatever the network does, a screen only speaks of the design that it shows" (
  screen: Screen,
  marks: Features,
  is_offline_at_first: Bool,
  steps: Steps,
) {
  set_time_limit(3m)
  play(() => {
    tab = open(screen, four_stars, marks)
    var kept = marks, is_offline = is_offline_at_first
    if is_offline { tab.set_network(:offline) }
    for step in steps {
      match step {
        :choose(option) => tab.click(option.label)
        :mark(feature) => {
          tab.click("Keep the {feature.label.lower_ascii()}")
          kept = kept.setting(feature, not kept.has(feature))
        }
        :take_suggestion => take_suggestion(tab, kept)
        :lose_or_regain_network => {
          is_offline = not is_offline
          tab.set_network(if is_offline { :offline } else { :ok })
          wait(15s)
        }
      }

      differences = differences_from_vere(tab)
      expect tab.texts(css(".tally strong")).all(it => it == "{differences}")
      if differences < 2 {
        expect not tab.is_visible("Apply for these arms") and tab.count(css(".nearest")) == 0
      } else {
        expect not tab.is_visible("File it anyway") and tab.count(css(".too-close, .dead-end")) == 0
      }

      if not is_offline {
        expect tab.count(css(".tally")) == if differences <= 2 { 1 } else { 0 }
      }
    }

    take_suggestion(tab, kept)
  })
}

// If there's one to press, it changes just what it says, and nothing that's kept.
fn take_suggestion(tab: BrowserTab, kept: Features) {
  firsts =
    [".singles", ".nearest-free"].map(list => css("{list} > :nth-child(2) .plain:first-child"))
  first = firsts.first_where(it => tab.count(it) == 1) else return
  (before, words) = (chosen(tab), tab.name_of(first))
  tab.click(first)
  after = chosen(tab)
  for i, feature in Feature.all {
    is_named = words.contains("the {feature.label.lower_ascii()} to ")
    expect (after[i] != before[i]) == is_named and not (is_named and kept.has(feature))
  }

  expect differences_from_vere(tab) >= 2
}

// ## The two colors

const swap_notice = "The two colors were swapped, as they must differ."

test "a kept color stays as the other is gone through by arrow key, and the screen says why" {
  play(() => {
    tab = open(each(Screen.all), stars, Features { emblem_color: true })
    tab.focus("Background: Blue")
    for background in ["green", "purple", "black", "silver", "red", "blue"] {
      tab.press("right")
      expect portrait(tab) == "Three gold stars on {background}"
    }

    expect tab.is_disabled("Background: Gold") and tab.is_enabled("Emblem color: Blue")
    expect tab.texts(css(".designer .why"))
      == ["Gold can't be chosen, as it's the kept emblem color."]

    tab.click("Keep the emblem color")
    tab.click("Keep the background")
    expect tab.is_enabled("Background: Gold") and tab.is_disabled("Emblem color: Blue")
    expect tab.texts(css(".designer .why"))
      == ["Blue can't be chosen, as it's the kept background."]
  })
}

test "the colors swap if the other isn't kept, and the screen says so until the next change" {
  play(() => {
    tab = open(each(Screen.all), stars, Features { background: each(false, true) })
    expect not tab.is_visible(swap_notice)
    tab.click("Background: Gold")
    expect portrait(tab) == "Three blue stars on gold" and tab.is_visible(swap_notice)
    for count in [4, 3] {
      tab.click("Number: {count}")
      expect not tab.is_visible(swap_notice)
    }
  })
}

// The name of each of a feature's choices.
fn choices_for(feature: Feature) -> List<Text> {
  match feature {
    :background | :emblem_color => Color.all.map(it => Text(it.label))
    :pattern => Pattern.all.map(it => Text(it.label))
    :emblem => Emblem.all.map(it => Text(it.label))
    :count => List.filled_by(6, i => "{i + 1}")
  }
}

// Each choice in turn starts from the design that the last one left.
test "no choice changes another feature that's kept, or any other without saying so" (
  screen: Screen,
  design: Design,
  kept: Features,
  feature: Feature,
) {
  set_time_limit(3m)
  play(() => {
    tab = open(screen, design, kept)
    for name in choices_for(feature) {
      (before, control) = (chosen(tab), "{feature.label}: {name}")
      if before[Int(feature)] == name { continue }

      // Only the two colors have any names in common.
      holder = Feature.all.first_where(other => before[Int(other)] == name)
      if holder is some(other) and kept.has(other) {
        expect tab.is_disabled(control)
          and tab.has_text(css(".designer .why"), "{name} can't be chosen")
        continue
      }

      tab.click(control)
      var expected = copy before
      expected[Int(feature)] = name
      if holder is some(other) { expected[Int(other)] = before[Int(feature)] }
      expect chosen(tab) == expected and tab.is_visible(swap_notice) == (holder is not none)
    }
  })
}
