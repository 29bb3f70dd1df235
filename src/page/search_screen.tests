// What the desk shows of a search. Some scenes also try the screens for applying and revising.
import test_tabs { css }
import server/scenarios
import ../../share/design { Color, Design }
import ../account { joined }
import ../main { play }
import ../office {
  apply, five_stars, record, researcher, silver_stars, stars, to_silver_stars, tower,
}

with scenarios, test_tabs

test "the desk lists what's too close, closest first, and marks the features that differ" {
  play(() => {
    rita = researcher("rita")
    _ = record(rita, "Vere", five_stars)
    _ = record(rita, "Ashby", stars)
    _ = record(rita, "Keyes", Design { ..stars, emblem: :key, pattern: :across })
    _ = record(rita, "Brandt", tower)
    tab = joined("ann").open_tab("/")
    expect tab.is_visible("Too close to 2 other designs")
    expect tab.texts(css(".too-close a")) == ["Ashby", "Vere"]
    expect tab.texts(css(".tally strong")) == ["0", "1"]
    expect tab.count(css(".differs")) == 1 and tab.has_text(css(".differs"), "Five")
    expect tab.is_visible("No single change will do. Each of these changes 2 features.")
  })
}

test "a suggested change clears the design, and none runs into other arms" {
  play(() => {
    rita = researcher("rita")
    _ = record(rita, "Vere", five_stars)
    _ = record(rita, "Keyes", Design { ..stars, emblem: :key, pattern: :across })
    tab = joined("ann").open_tab("/")
    expect tab.count(css(".changes button")) == 25
    expect not tab.is_visible("Change the emblem to key")
    expect tab.texts(css(`[aria-label="Changes of background"] button span`))
      == ["Red", "Green", "Purple", "Black", "Silver"]
    tab.click("Change the emblem to rose")
    expect tab.is_visible("Clear of the register") and tab.is_checked("Emblem: Rose")
    expect tab.texts(css(".nearest a")) == ["Vere", "Keyes"]
    tab.reload()
    expect tab.is_visible("Three gold roses on blue")
  })
}

test "the nearest designs are counted and grouped, and follow the marks" {
  play(() => {
    ann = joined("ann")
    _ = record(researcher("rita"), "Vere", stars)
    tab = ann.open_tab(each("/", "/apply", "/applications/{apply(ann, stars)}/revise"))
    expect tab.is_visible("275 nearest designs") and tab.count(css(".singles, .poor")) == 0
    expect tab.texts(css(".changes h3")) == [
      "Background and pattern", "Background and emblem", "Background and emblem color",
      "Background and number", "Pattern and emblem", "Pattern and emblem color",
      "Pattern and number", "Emblem and emblem color", "Emblem and number",
      "Emblem color and number",
    ]

    // The last group has only five.
    expect tab.count(css(".changes .shield")) == 9 * 6 + 5
    both_colors = css(`[aria-label="Changes of background and emblem color"] .shield`)
    expect tab.count(both_colors) == 6
    tab.click("Show all 14")
    expect tab.count(both_colors) == 14

    for feature in ["background", "emblem", "number"] { tab.click("Keep the {feature}") }
    expect tab.is_visible("6 nearest designs") and tab.is_visible("Too close to 1 other design")
    expect tab.texts(css(".changes span")).join(" ")
      == "Upright Silver Across Silver Diagonal Silver Chevron Silver Quartered Silver Crossed Silver"
    tab.click(to_silver_stars(:chevron))
    expect tab.is_visible("Clear of the register") and tab.count(css(".changes")) == 0
    expect tab.is_visible("Three silver stars on blue, divided by a chevron")
    expect tab.count(css(".keep :checked")) == 3
  })
}

test "each suggestion with poor contrast is labeled so" {
  play(() => {
    rita = researcher("rita")
    _ = record(rita, "Kerr", Design { ..stars, background: :red })
    _ = record(rita, "Murray", Design { ..silver_stars(:plain), count: 4 })
    tab = joined("ann").open_tab("/?keep=pattern-emblem-count")
    expect tab.texts(css(".singles span")) == ["Red", "Green", "Purple", "Black"]
    expect tab.texts(css(".singles .poor")) == List.filled(4, Text("Poor contrast"))
    expect tab.is_visible("13 nearest designs") and tab.count(css(".nearest-free .poor")) == 0
    expect tab.is_visible("No single change has good contrast. Each of these changes 2 features.")
    tab.click("Change the emblem color to red (poor contrast)")
    expect tab.is_visible("Clear of the register")

    _ = record(rita, "Hay", Design { ..stars, emblem_color: :red })
    tab.visit("/?arms=blue-plain-star-red-3&keep=background-emblem-emblem_color")
    expect tab.texts(css(".changes h3")) == ["Pattern and number"]
    tab.click("Show all 30")
    expect tab.count(css(".changes .shield")) == 30 and tab.count(css(".poor")) == 30
  })
}

test "the desk says why it has nothing to suggest" {
  play(() => {
    (rita, ann) = (researcher("rita"), joined("ann"))
    all_kept = "/?keep=background-pattern-emblem-emblem_color-count"
    expect ann.open_tab(all_kept).count(css(".dead-end, .changes")) == 0
    _ = record(rita, "Kerr", Design { ..stars, background: :red })
    expect ann.open_tab(all_kept).texts(css(".dead-end")) == [
      "No design will do with these marks. It would help to lift the mark on the pattern, the emblem, the emblem color or the number.",
    ]

    office.set_standard(5)
    expect ann.open_tab(all_kept)
      .is_visible("No design will do with these marks, and lifting any one of them isn't enough.")
    for background in Color.all.filter(it => it != :red) {
      _ = record(rita, "Kerr", Design { ..stars, background, emblem_color: :red })
    }

    expect ann.open_tab(all_kept).is_visible("No design is free, even with nothing kept.")
  })
}

test "on a phone, the verdict stays in view while features are chosen" {
  set_time_limit(2m)
  play(() => {
    (rita, ann) = (researcher("rita"), joined("ann"))
    _ = record(rita, "Vere", stars)
    revising = "/applications/{apply(ann, stars)}/revise"
    for tab in [ann.open_tab("/"), ann.open_tab("/apply"), ann.open_tab(revising)] {
      tab.resize(390, 500)
      for (choice, verdict) in [
        ("Number: 5", "Too close to 1 other design"),
        ("Background: Red", "Clear of the register"),
      ] {
        tab.focus(choice)
        tab.click(choice)
        (bar, pinned) = (tab.bounding_box(css(".shell > header")), tab.bounding_box(css(".pinned")))
        expect tab.texts(css(".pinned")) == [verdict]
        expect bar.y + bar.height <= pinned.y
          and pinned.y + pinned.height <= tab.bounding_box(choice).y
      }

      tab.resize(1280, 800)
      expect tab.texts(css(".pinned")).is_empty()
    }
  })
}

test "a researcher's search covers the line, and leads on to entering the same design" {
  play(() => {
    rita = researcher("rita")
    _ = (record(rita, "Vere", stars), apply(joined("ann"), tower, bearer: "Ann"))
    tab = rita.open_tab("/?arms=red-chevron-tower-silver-1")
    expect tab.is_visible("Too close to 1 other design")
      and tab.texts(css(".too-close a")) == ["Ann"]
    expect tab.texts(css(".too-close .badge")) == ["1st in line"]
    expect not tab.is_visible("Apply for these arms")
    tab.click("Enter as existing arms")
    expect office.portrait(tab) == "One silver tower on red, divided by a chevron"
    expect tab.is_visible("Close to these") and tab.texts(css(".too-close a")) == ["Ann"]
    expect tab.count(css(".keep, .verdict, .pinned, .changes, .dead-end")) == 0
  })
}

test "the desk works with an empty register, and with an address that makes no sense" {
  play(() => {
    tab = joined("ann").open_tab("/?arms=blue-plain-star-blue-9")
    expect tab.is_visible("Clear of the register") and tab.is_visible("Three gold stars on blue")
  })
}

test "a long list of close designs opens on request" {
  play(() => {
    rita = researcher("rita")
    for number in 1..=7 { _ = record(rita, "House {number}", stars) }
    tab = rita.open_tab("/")
    expect tab.count(css(".tally")) == 5
    tab.click("Show all 7")
    expect tab.count(css(".tally")) == 7
  })
}

test "a shield is drawn with the design's own pattern, emblem and colors" {
  play(() => {
    tab = joined("ann").open_tab("/?arms=red-upright-sword-silver-1")
    expect tab.attribute(css(".portrait .ground"), "fill") == "#c8283a"
    expect tab.attribute(css(".portrait .shaded"), "d") == "M50 0H100V120H50Z"
    expect tab.attribute(css(".portrait .emblem"), "fill") == "#f6f4ee"
    expect (tab.attribute(css(".portrait .emblem"), "d") else "").starts_with("M0-52L9-38")
  })
}
