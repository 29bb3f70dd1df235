// What the designer shows, as features are chosen and kept.
import test_tabs { BrowserTab, css }
import server/scenarios
import ../../share/comparing { Feature, Features }
import ../../share/design { Color, Design, Emblem, Pattern }
import ../account { joined }
import ../main { play }
import ../office { apply, chosen, portrait, record, researcher, stars }

with scenarios, test_tabs

pub type Screen = desk | applying | revising

// Opens an applicant's screen with this design and these marks, in an office that has Vere's arms.
pub fn open(screen: Screen, design: Design, kept: Features) -> BrowserTab {
  _ = record(researcher("rita"), "Vere", stars)
  ann = joined("ann")
  Design { background, pattern, emblem, emblem_color, count } = design
  arms = "{background.name}-{pattern.name}-{emblem.name}-{emblem_color.name}-{count}"
  query = "?arms={arms}&keep={kept.list().map(it => it.name).join("-")}"
  ann.open_tab(match screen {
    :desk => "/{query}"
    :applying => "/apply{query}"
    :revising => "/applications/{apply(ann, design, kept: kept)}/revise"
  })
}

const swap_notice = "The two colors were swapped, as they must differ."

test "a kept color stays as the other is gone through by arrow key, and the screen says why" {
  play(() => {
    tab = open(each(Screen.all), stars, Features { emblem_color: true })
    tab.focus("Background: Blue")
    for background in ["green", "purple", "black", "silver", "red", "blue"] {
      tab.press("right")
      expect portrait(tab) == "Three gold stars on {background}"
    }

    expect tab.is_disabled("Background: Gold") and tab.is_enabled("Emblem color: Blue")
    expect tab.texts(css(".designer .why"))
      == ["Gold can't be chosen, as it's the kept emblem color."]

    tab.click("Keep the emblem color")
    tab.click("Keep the background")
    expect tab.is_enabled("Background: Gold") and tab.is_disabled("Emblem color: Blue")
    expect tab.texts(css(".designer .why"))
      == ["Blue can't be chosen, as it's the kept background."]
  })
}

test "the colors swap if the other isn't kept, and the screen says so until the next change" {
  play(() => {
    tab = open(each(Screen.all), stars, Features { background: each(false, true) })
    expect not tab.is_visible(swap_notice)
    tab.click("Background: Gold")
    expect portrait(tab) == "Three blue stars on gold" and tab.is_visible(swap_notice)
    for count in [4, 3] {
      tab.click("Number: {count}")
      expect not tab.is_visible(swap_notice)
    }
  })
}

// The name of each of a feature's choices.
fn choices_for(feature: Feature) -> List<Text> {
  match feature {
    :background | :emblem_color => Color.all.map(it => Text(it.label))
    :pattern => Pattern.all.map(it => Text(it.label))
    :emblem => Emblem.all.map(it => Text(it.label))
    :count => List.filled_by(6, i => "{i + 1}")
  }
}

// Each choice in turn starts from the design that the last one left.
test "no choice changes another feature that's kept, or any other without saying so" (
  screen: Screen,
  design: Design,
  kept: Features,
  feature: Feature,
) {
  set_time_limit(3m)
  play(() => {
    tab = open(screen, design, kept)
    for name in choices_for(feature) {
      (before, control) = (chosen(tab), "{feature.label}: {name}")
      if before[Int(feature)] == name { continue }

      // Only the two colors have any names in common.
      holder = Feature.all.first_where(other => before[Int(other)] == name)
      if holder is some(other) and kept.has(other) {
        expect tab.is_disabled(control)
          and tab.has_text(css(".designer .why"), "{name} can't be chosen")
        continue
      }

      tab.click(control)
      var expected = copy before
      expected[Int(feature)] = name
      if holder is some(other) { expected[Int(other)] = before[Int(feature)] }
      expect chosen(tab) == expected and tab.is_visible(swap_notice) == (holder is not none)
    }
  })
}
