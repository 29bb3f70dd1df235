import test_tabs { css, wait }
import server/scenarios
import ./account { joined }
import ./main { play }
import ./office { apply, record, researcher, stars, tower }

with scenarios, test_tabs

test "the desk lists what's too close, closest first, and marks the features that differ" {
  play(() => {
    rita = researcher("rita")
    _ = record(rita, "Vere", Design { ..stars, count: 5 })
    _ = record(rita, "Ashby", stars)
    _ = record(rita, "Keyes", Design { ..stars, emblem: :key, pattern: :across })
    _ = record(rita, "Brandt", tower)
    tab = joined("ann").open_tab("/")
    expect tab.is_visible("Too close to 2 other designs")
    expect tab.texts(css(".too-close a")) == ["Ashby", "Vere"]
    expect tab.texts(css(".tally strong")) == ["0", "1"]
    expect tab.count(css(".differs")) == 1 and tab.has_text(css(".differs"), "Five")
    expect tab.is_visible("No single change is enough. At least two features will have to change.")
  })
}

test "a suggested change clears the design, and none runs into other arms" {
  play(() => {
    rita = researcher("rita")
    _ = record(rita, "Vere", Design { ..stars, count: 5 })
    _ = record(rita, "Keyes", Design { ..stars, emblem: :key, pattern: :across })
    tab = joined("ann").open_tab("/")
    expect tab.count(css(".changes button")) == 25
    expect not tab.is_visible("Change the emblem to key")
    expect tab.texts(css(`[aria-label="Changes of background"] button`))
      == ["Red", "Green", "Purple", "Black", "Silver"]
    tab.click("Change the emblem to rose")
    expect tab.is_visible("Clear of the register") and tab.is_checked("Emblem: Rose")
    expect tab.texts(css(".nearest a")) == ["Vere", "Keyes"]
    tab.reload()
    expect tab.is_visible("Three gold roses on blue")
  })
}

test "a design is never called clear on the strength of the last one's search" {
  play(() => {
    ann = joined("ann")
    _ = record(researcher("rita"), "Vere", Design { ..stars, emblem: :key, count: 5 })
    tab = ann.open_tab(each("/", "/apply", "/applications/{apply(ann, stars)}/revise"))
    expect tab.is_visible("Clear of the register")
    if each(true, false) {
      tab.set_network(:offline)
    } else {
      tab.set_network(:late_request(5s), only: "look_up")
    }

    tab.click("Emblem: Key")
    expect tab.is_visible("Three gold keys on blue") and not tab.is_visible("Clear of the register")
    tab.set_network(:ok)
    wait(1m)
    expect tab.is_visible("Too close to 1 other design")
  })
}

test "on a phone, the verdict stays in view while features are chosen" {
  set_time_limit(2m)
  play(() => {
    (rita, ann) = (researcher("rita"), joined("ann"))
    _ = record(rita, "Vere", stars)
    revising = "/applications/{apply(ann, stars)}/revise"
    for tab in [ann.open_tab("/"), ann.open_tab("/apply"), ann.open_tab(revising)] {
      tab.resize(390, 500)
      for (choice, verdict) in [
        ("Number: 5", "Too close to 1 other design"),
        ("Background: Red", "Clear of the register"),
      ] {
        tab.focus(choice)
        tab.click(choice)
        (bar, pinned) = (tab.bounding_box(css(".shell > header")), tab.bounding_box(css(".pinned")))
        expect tab.texts(css(".pinned")) == [verdict]
        expect bar.y + bar.height <= pinned.y
          and pinned.y + pinned.height <= tab.bounding_box(choice).y
      }

      tab.resize(1280, 800)
      expect tab.texts(css(".pinned")).is_empty()
    }
  })
}

test "the desk works with an empty register, and with an address that makes no sense" {
  play(() => {
    tab = joined("ann").open_tab("/?arms=blue-plain-star-blue-9")
    expect tab.is_visible("Clear of the register") and tab.is_visible("Three gold stars on blue")
  })
}

test "a long list of close designs opens on request" {
  play(() => {
    rita = researcher("rita")
    for number in 1..=7 { _ = record(rita, "House {number}", stars) }
    tab = rita.open_tab("/")
    expect tab.count(css(".tally")) == 5
    tab.click("Show all 7")
    expect tab.count(css(".tally")) == 7
  })
}

test "a shield is drawn with the design's own pattern, emblem and colors" {
  play(() => {
    tab = joined("ann").open_tab("/?arms=red-upright-sword-silver-1")
    expect tab.attribute(css(".portrait .ground"), "fill") == "#c8283a"
    expect tab.attribute(css(".portrait .shaded"), "d") == "M50 0H100V120H50Z"
    expect tab.attribute(css(".portrait .emblem"), "fill") == "#f6f4ee"
    expect (tab.attribute(css(".portrait .emblem"), "d") else "").starts_with("M0-52L9-38")
  })
}
