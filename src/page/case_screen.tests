// A researcher's screens: the list of applications, and the file where one is decided.
import test_tabs { css, wait }
import server/scenarios
import ../../share/design { Design }
import ../account { joined }
import ../main { make_researcher_unchecked, play }
import ../office
import ../office {
  apply, five_stars, four_stars, on_blue, proposal_for, record, researcher, silver_stars, stars,
  status_of, to_silver_stars, tower, two_towers,
}
import ../people { invited }
import ../records { Advice }
import ../register

with scenarios, test_tabs

test "the line is listed in order, with what stands in each application's way" {
  play(() => {
    (rita, ann) = (researcher("rita"), joined("ann"))
    expect rita.open_tab("/cases").is_visible("Nobody is waiting.")
    _ = record(rita, "Brandt", tower)
    revised = apply(ann, stars, bearer: "Abel")
    _ = (apply(ann, five_stars, bearer: "Zane"), apply(ann, tower, bearer: "Moss"))
    office.send_back(rita, apply(ann, tower, bearer: "Back"), "Not yet.")
    office.withdraw(ann, apply(ann, stars, bearer: "Gone"))
    office.revise(ann, revised, proposal_for(Design { ..stars, count: 1 }, bearer: "Abel"))

    tab = rita.open_tab("/cases")
    expect tab.is_visible("1 application is clear to approve.")
    expect tab.texts(css("tbody strong")) == ["Zane", "Moss", "Abel"]
    expect tab.texts(css("tbody .badge")) == ["1st in line", "2nd in line", "3rd in line"]
    expect tab.texts(css("tbody .status"))
      == ["Clear", "Too close to 1 in the register", "Too close to 1 ahead in line"]
    tab.type(css("input[type=search]"), each("moss", "silver tower"))
    wait(1s)
    expect tab.texts(css("tbody strong")) == ["Moss"]
    tab.click("Returned (1)")
    expect tab.texts(css("tbody strong")) == ["Back"]
    tab.click("Closed (1)")
    expect tab.texts(css("tbody strong")) == ["Gone"]
  })
}

test "a researcher approves the earlier of two, and the later then clashes with the register" {
  play(() => {
    (first, second) =
      (apply(joined("ann"), stars, bearer: "Ann"), apply(joined("bo"), five_stars, bearer: "Bo"))
    tab = researcher("rita").open_tab("/cases/{second}")
    expect tab.texts(css(".too-close .badge")) == ["1st in line"] and not tab.is_visible("Approve")
    tab.click("Ann")
    expect tab.address() == "/cases/{first}" and tab.texts(css(".held-up a")) == ["Bo"]
    tab.click("Approve")
    tab.click("Grant them")
    expect tab.is_visible("These arms are granted")
    tab.visit("/cases/{second}")
    expect tab.is_visible("Register No. 1") and not tab.is_visible("Approve")
  })
}

test "the advice that's drafted keeps a pending design secret, and the last three picks go with it" {
  play(() => {
    (rita, bo) = (researcher("rita"), joined("bo"))
    _ = record(rita, "Murray", silver_stars(:plain))
    _ = apply(joined("ann"), five_stars, bearer: "Ann")
    id = apply(bo, stars)
    tab = rita.open_tab("/cases/{id}")
    for emblem in ["rose", "key", "lily", "crown", "lily", "lily"] {
      tab.click("Change the emblem to {emblem}")
    }

    tab.click("Return with advice")
    expect tab.has_text(css(".alert.warning"), "An earlier application is in the way too.")
    tab.click("Return it")
    text = "Your design is too close to the arms of Murray."
    changes = [
      Design { ..stars, emblem: :key },
      Design { ..stars, emblem: :crown },
      Design { ..stars, emblem: :lily },
    ]
    expect status_of(bo, id) == :returned(Advice { text, changes })
    expect tab.texts(css(".history strong")) == ["Returned by rita", "Filed by bo"]
  })
}

test "a nearest design is attached to advice, and its applicant reads it, takes it and is granted it" {
  play(() => {
    (rita, bo) = (researcher("rita"), joined("bo"))
    _ = record(rita, "Vere", stars)
    id = apply(bo, stars, kept: on_blue)
    _ = apply(joined("ann"), Design { ..silver_stars(:across), count: 4 })
    change = to_silver_stars(:chevron)
    file = rita.open_tab("/cases/{id}")
    expect file.is_visible("5 nearest designs") and not file.has_text(css(".changes"), "Across")
    for button in [change, "Return with advice", "Return it"] { file.click(button) }

    own = bo.open_tab("/applications/{id}")
    expect own.texts(css(".offers a")) == [change]
    own.click(change)
    own.click("Send the revision")
    expect own.is_visible("Marked to keep: the background, the emblem and the number.")
    expect bo.open_tab("/register/{office.approve(rita, id)}")
      .is_visible("Per chevron light and dark Azure, three mullets Argent")
  })
}

test "a file says when the line takes every suggestion, and its applicant's own search doesn't" {
  play(() => {
    (rita, bo) = (researcher("rita"), joined("bo"))
    _ = record(rita, "Vere", five_stars)
    (id, _) = (apply(bo, stars, kept: on_blue), apply(joined("ann"), stars))
    own = bo.open_tab("/applications/{id}/revise")
    expect own.count(css(".changes .shield")) == 11 and own.count(css(".poor")) == 4
    expect own.count(css(".dead-end, .nearest-free")) == 0
    file = rita.open_tab("/cases/{id}")
    expect file.has_text(css(".dead-end"), "The line takes them all.")
      and file.count(css(".changes")) == 0
    file.click("Return with advice")
    file.click("Return it")
    expect status_of(bo, id) is :returned(advice) and advice.changes.is_empty()
  })
}

test "an application that has to wait says why to the researcher, and nothing to its applicant" {
  play(() => {
    office.set_standard(1)
    (rita, bo, first) = (researcher("rita"), joined("bo"), apply(joined("ann"), stars))
    id = apply(bo, stars)
    tab = rita.open_tab("/cases/{id}")
    expect tab.has_text(css(".alert.warning"), "This application has to wait.")
    expect tab.count(css(".beside .verdict button, .beside .changes, .beside form")) == 0
    own = bo.open_tab("/applications/{id}")
    expect own.is_visible("Waiting for a researcher") and own.is_visible("Clear of the register")
    expect own.is_visible("Revise") and own.is_visible("Withdraw") and own.count(css(".alert")) == 0

    _ = office.approve(rita, first)
    wait(15s)
    expect tab.count(css(".alert.warning")) == 0 and tab.is_visible("Return with advice")
  })
}

test "advice isn't sent if the application has come to have to wait while it was written" {
  play(() => {
    (rita, bo) = (researcher("rita"), joined("bo"))
    vere = record(rita, "Vere", five_stars)
    (_, id) = (apply(joined("ann"), stars), apply(bo, four_stars))
    tab = researcher("raj").open_tab("/cases/{id}")
    tab.click("Change the background to red")
    tab.click("Return with advice")
    if each(true, false) {
      tab.set_network(:late_request(2s))
      tab.click("Return it")
    }

    office.remove(rita, vere)
    wait(15s)
    expect status_of(bo, id) == :waiting(2) and not tab.is_visible("Return it")
    expect tab.has_text(css(".alert.warning"), "This application has to wait.")
  })
}

test "a design that's revised while the researcher is confirming isn't granted unseen" {
  play(() => {
    ann = joined("ann")
    id = apply(ann, stars)
    tab = researcher("rita").open_tab("/cases/{id}")
    tab.click("Approve")
    office.revise(ann, id, proposal_for(tower))
    wait(each(0s, 15s))
    tab.click("Grant them")
    expect tab.has_text(css("body"), "changed") and status_of(ann, id) == :waiting(1)
  })
}

test "a revision that came while the Approve button was hidden still stops its next press" {
  play(() => {
    ann = joined("ann")
    id = apply(ann, stars)
    tab = researcher("rita").open_tab("/cases/{id}")
    tab.click("Return with advice")
    office.revise(ann, id, proposal_for(tower))
    wait(15s)
    for button in ["Cancel", "Approve", "Grant them"] { tab.click(button) }
    expect tab.has_text(css("body"), "changed") and status_of(ann, id) == :waiting(1)
    for button in ["Approve", "Grant them"] { tab.click(button) }
    expect status_of(ann, id) == :approved(1)
  })
}

test "an application isn't returned for a clash that has gone while the advice was written" {
  play(() => {
    (rita, rolf, bo) = (researcher("rita"), researcher("rolf"), joined("bo"))
    vere = record(rolf, "Vere", stars)
    id = apply(bo, five_stars)
    tab = rita.open_tab("/cases/{id}")
    tab.click("Return with advice")
    tab.type("Advice", "Choose something else.")
    office.remove(rolf, vere)
    wait(each(0s, 15s))
    tab.click("Return it")
    expect status_of(bo, id) == :waiting(1) and tab.has_text(css("body"), "changed")

    // Having seen that it's clear, they may still have a reason to return it.
    wait(15s)
    expect tab.is_visible("Nothing stands in its way")
    tab.click("Return it")
    expect status_of(bo, id) == :returned(Advice { text: "Choose something else.", changes: [] })
  })
}

test "a researcher whose approval is overtaken is told why" {
  play(() => {
    id = apply(joined("ann"), stars)
    (rolf, tab) = (researcher("rolf"), researcher("rita").open_tab("/cases/{id}"))
    tab.click("Approve")
    tab.set_network(:late_request(2s))
    tab.click("Grant them")
    _ = record(rolf, "Vere", five_stars)
    wait(3s)
    expect tab.has_text(css("body"), "This can't be approved. It's too close to the arms of Vere")
  })
}

test "an overtaken approval names the first entry in its way, and the file then lists the closest first" {
  play(() => {
    (raj, ann) = (researcher("raj"), joined("ann"))
    _ = record(raj, "Vere", stars)
    id = apply(ann, tower)
    tab = researcher("rita").open_tab("/cases/{id}")
    tab.click("Approve")
    _ = (record(raj, "Hay", two_towers), record(raj, "Keith", tower))
    expect tab.count(css(".too-close")) == 0
    tab.click("Grant them")
    expect tab.has_text(
      css("body"),
      "This can't be approved. It's too close to the arms of Hay, No. 2 in the register.",
    )
    expect tab.texts(css(".too-close a")) == ["Keith", "Hay"] and status_of(ann, id) == :waiting(1)
  })
}

test "someone who is already in the office can withdraw their application, but not decide or revise it" {
  play(() => {
    (ann, ann_id) = invited("ann")
    id = apply(ann, stars)
    make_researcher_unchecked(ann_id)
    expect office.revise(ann, id, proposal_for(tower)) fails e and e.kind is :forbidden
    tab = ann.open_tab("/cases/{id}")
    expect not tab.is_visible("Approve") and not tab.is_visible("Return with advice")
    tab.click("your own application")
    expect not tab.is_visible("Revise")
    tab.click("Withdraw")
    tab.click("Withdraw it")
    expect status_of(ann, id) == :withdrawn
  })
}

test "nothing that a researcher or an applicant presses breaks the page" {
  set_time_limit(3m)
  play(() => {
    (rita, ann) = (researcher("rita"), joined("ann"))
    _ = record(rita, "Vere", five_stars)
    (id, _) = (apply(ann, stars), apply(ann, tower))
    rita.open_tab("/cases/{id}").run_random_steps(60)
    ann.open_tab("/applications/{id}").run_random_steps(60)
  })
}
