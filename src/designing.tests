// What the designer and its search show, as features are chosen and kept.
import test_tabs { BrowserTab, css, wait }
import server/scenarios
import ../share/comparing { Features }
import ../share/design { Design }
import ./account { joined }
import ./main { play }
import ./office { apply, record, researcher, stars }

with scenarios, test_tabs

type Screen = desk | applying | revising

// Opens an applicant's screen with this design and these marks, in an office that has Vere's arms.
fn open(screen: Screen, design: Design, kept: Features) -> BrowserTab {
  _ = record(researcher("rita"), "Vere", stars)
  ann = joined("ann")
  Design { background, pattern, emblem, emblem_color, count } = design
  arms = "{background.name}-{pattern.name}-{emblem.name}-{emblem_color.name}-{count}"
  query = "?arms={arms}&keep={kept.list().map(it => it.name).join("-")}"
  ann.open_tab(match screen {
    :desk => "/{query}"
    :applying => "/apply{query}"
    :revising => "/applications/{apply(ann, design, kept: kept)}/revise"
  })
}

fn portrait(tab: BrowserTab) -> Text { tab.texts(css(".portrait strong")).join(" ") }

// ## A search that hasn't come

const four_stars = Design { ..stars, count: 4 }

test "the last design's suggestions and close arms go as soon as another is chosen" {
  play(() => {
    tab = open(each(Screen.all), four_stars, Features { emblem: true })
    expect tab.is_visible("Change the background to red")
    expect tab.texts(css(".tally")) == ["1 difference"]
    tab.set_network(:offline)
    tab.click("Emblem: Rose")
    for time in [0s, 40s] {
      wait(time)
      expect portrait(tab) == "Four gold roses on blue" and tab.is_visible("Searching…")
      expect tab.count(css(".changes button, .tally")) == 0
    }

    tab.set_network(:ok)
    wait(15s)
    expect portrait(tab) == "Four gold roses on blue" and tab.is_visible("Clear of the register")
    expect tab.texts(css(".tally")) == ["2 differences"] and tab.is_checked("Keep the emblem")
  })
}

test "arms that are being entered aren't called close to what the last design was" {
  play(() => {
    rita = researcher("rita")
    _ = record(rita, "Vere", stars)
    tab = rita.open_tab("/enter?arms=blue-plain-star-gold-4")
    expect tab.is_visible("Close to these") and tab.count(css(".tally")) == 1
    tab.set_network(:offline)
    tab.click("Emblem: Rose")
    expect not tab.is_visible("Close to these") and tab.count(css(".tally")) == 0
  })
}
