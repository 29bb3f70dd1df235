import test_tabs { css, wait }
import server/scenarios { anonymous, kill, start }
import ./account { joined }
import ./main { play }
import ./office
import ./office { four_stars, record, researcher, stars, tower }
import ./register_history

with scenarios

test "recorded arms outlast a restart, and everyone who signs in can read them" with test_tabs {
  play(() => {
    (rita, ann) = (researcher("rita"), joined("ann"))
    expect record(rita, "Ashby", stars) == 1 and record(rita, "Brandt", tower) == 2
    kill()
    start([])
    expect ann.open_tab("/register").texts(css("tbody strong")) == ["Ashby", "Brandt"]
    expect anonymous().send(Server.register.list()) fails e and e.kind is :signed_out
  })
}

test "an applicant can't enter arms" {
  play(() => {
    expect record(joined("ann"), "Ashby", stars) fails e and e.kind is :forbidden
  })
}

test "existing arms may match another bearer's, but aren't entered twice" {
  play(() => {
    rita = researcher("rita")
    _ = record(rita, "Scrope", stars)
    _ = record(rita, "Grosvenor", stars)
    _ = record(rita, "Scrope", tower)
    expect record(rita, " SCROPE", stars) fails e
      and e.message == "These arms are already recorded under that name, as No. 1."
  })
}

test "the register is drawn in order of name, and is searched in plain words or in blazon"
    with test_tabs {
  play(() => {
    rita = researcher("rita")
    tab = rita.open_tab("/register")
    expect tab.is_visible("No arms have been recorded yet.")
    _ = (record(rita, "Brandt", tower), record(rita, "Ashby", stars))
    wait(15s)
    expect tab.is_visible("2 coats of arms on record")
    expect tab.texts(css("tbody strong")) == ["Ashby", "Brandt"]
    tab.type(css("input[type=search]"), each("gold stars", "azure", "ashby"))
    wait(1s)
    expect tab.texts(css("tbody small")) == ["Three gold stars on blue"]
    expect tab.count(css(`tbody .emblem[fill="#f2c23e"]`)) == 3
    expect tab.attribute(css("tbody .ground"), "fill") == "#2a62bd"
  })
}

test "a researcher picks a design and enters it" with test_tabs {
  play(() => {
    tab = researcher("rita").open_tab("/register")
    tab.click("Enter existing arms")
    for choice in [
      "Background: Red",
      "Pattern: Chevron",
      "Emblem: Key",
      "Emblem color: Silver",
      "Number: 2",
    ] {
      tab.click(choice)
    }

    tab.type("Arms of", "Ashby")
    tab.type("Source", " ")
    tab.click("Add to the register")
    expect tab.is_visible("Say where they were found, in up to 300 characters.")
    tab.type("Source", "Glover's Roll")
    tab.click("Add to the register")
    expect tab.address() == "/register/1"
    expect tab.is_visible("Per chevron light and dark Gules, two keys Argent")
      and tab.count(css(".certificate .emblem")) == 2
    expect tab.is_visible("Existing arms, recorded on March 1, 2027. Source: Glover's Roll")
  })
}

test "an emblem never vanishes into its background, and poor contrast is pointed out"
    with test_tabs {
  play(() => {
    tab = researcher("rita").open_tab("/enter")
    tab.click(each("Background: Gold", "Emblem color: Blue"))
    expect tab.is_visible("Three blue stars on gold") and tab.count(css(".alert.warning")) == 0
    expect tab.is_checked("Background: Gold") and tab.is_checked("Emblem color: Blue")
    tab.click("Emblem color: Silver")
    expect tab.has_text(css(".alert.warning"), "hard to make out")
  })
}

test "a researcher corrects an entry and removes it, and its number isn't used again"
    with test_tabs {
  play(() => {
    rita = researcher("rita")
    tab = rita.open_tab("/register/{record(rita, "Ashbee", stars)}")
    tab.click("Correct")
    tab.type("Arms of", "Ashby")
    tab.click("Number: 5")
    tab.click("Save the correction")
    expect tab.texts(css("h1")) == ["Ashby"] and tab.is_visible("Five gold stars on blue")
    tab.click("Remove")
    tab.click("Remove it")
    expect rita.send(Server.register.list()).is_empty()
    expect record(rita, "Brandt", tower) == 2
  })
}

test "a correction that would repeat another entry is refused, and stays on the form"
    with test_tabs {
  play(() => {
    rita = researcher("rita")
    _ = (record(rita, "Vere", stars), record(rita, "Vere", four_stars))
    tab = rita.open_tab("/register/2")
    for control in ["Correct", "Number: 3", "Save the correction"] { tab.click(control) }
    expect tab.texts(css(".form-error"))
      == ["These arms are already recorded under that name, as No. 1."]
    expect office.portrait(tab) == "Three gold stars on blue"
    expect rita.send(Server.register.entry(2)).design == four_stars
    expect rita.send(Server.register_history.list(2, 0, 25)).total == 1
  })
}

test "an entry that someone else has corrected isn't overwritten or removed unseen" {
  play(() => {
    (rita, rolf, ann) = (researcher("rita"), researcher("rolf"), joined("ann"))
    number = record(rita, "Ashby", stars)
    (seen, was) =
      (rita.send(Server.register.entry(number)), rita.send(Server.register.existing_arms(number)))
    correction =
      Server.register.correct(number, Edit.of(was, ExistingArms { ..was, design: tower }))
    expect ann.send(correction) fails e and e.kind is :forbidden
    expect ann.send(Server.register.remove(Seen.of(seen))) fails e and e.kind is :forbidden

    _ = rolf.send(correction)
    late = Server.register.correct(number, Edit.of(was, ExistingArms { ..was, bearer: "Ashbee" }))
    expect rita.send(late) fails e and e.code == "changed_elsewhere"
    expect rita.send(Server.register.remove(Seen.of(seen))) fails e
      and e.code == "changed_elsewhere"
  })
}

test "the register tells granted arms from existing ones, and only offers to change the latter"
    with test_tabs {
  play(() => {
    (rita, ann) = (researcher("rita"), joined("ann"))
    _ = record(rita, "Brandt", tower)
    _ = office.approve(rita, office.apply(ann, stars, bearer: "Ashby"))
    tab = rita.open_tab("/register")
    cells = tab.texts(css("tbody td"))
    expect cells[1..5] == ["2", "Blue", "Star", "Granted here"]
    expect cells[7..11] == ["1", "Red", "Tower", "Existing arms"]
    tab.click("Ashby")
    expect tab.address() == "/register/2" and not tab.is_visible("Correct")
    expect not ann.open_tab("/register/1").is_visible("Correct")
  })
}
