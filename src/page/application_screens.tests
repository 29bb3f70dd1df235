// An applicant's own applications, and the screens that are closed to them.
import test_tabs { css, wait }
import server/scenarios
import ../../share/design { Design }
import ../account { joined }
import ../main { play }
import ../office
import ../office { apply, five_stars, record, researcher, stars, tower, two_towers }

with scenarios, test_tabs

test "an applicant reads the advice, takes a suggested change, and is granted their arms" {
  play(() => {
    (rita, ann) = (researcher("rita"), joined("ann"))
    _ = record(rita, "Vere", five_stars)
    id = apply(ann, stars)
    tab = ann.open_tab("/applications/{id}")
    office.send_back(rita, id, "Vere bears five of these.", changes: [
      Design { ..stars, background: :green },
    ])
    wait(15s)
    expect tab.texts(css(".advice .prose")) == ["Vere bears five of these."]
    expect tab.texts(css(".too-close a")) == ["Vere"]
    tab.click("Change the background to green")
    expect tab.is_visible("Clear of the register") and tab.is_checked("Background: Green")
    tab.click("Send the revision")
    expect tab.is_visible("1st in line") and tab.is_visible("Three gold stars on green")

    _ = office.approve(rita, id)
    wait(15s)
    tab.click("See the entry")
    expect tab.is_visible("Vert, three mullets Or")
      and tab.is_visible("Granted by this office on March 1, 2027.")
  })
}

test "a returned application only shows a verdict while it's too close, and never suggestions" {
  play(() => {
    (rita, ann) = (researcher("rita"), joined("ann"))
    _ = record(rita, "Vere", stars)
    id = apply(ann, tower)
    tab = ann.open_tab("/applications/{id}")
    expect tab.is_visible("Clear of the register")
    office.send_back(rita, id, "Give your full name.")
    wait(15s)
    expect tab.is_visible("Give your full name.") and tab.count(css(".verdict")) == 0
    _ = record(rita, "Hay", two_towers)
    wait(15s)
    expect tab.is_visible("Too close to 1 other design")
      and tab.texts(css(".too-close a")) == ["Hay"]
    expect tab.count(css(".changes, .dead-end")) == 0
  })
}

test "giving up on a returned application doesn't withdraw it once it has been sent again" {
  play(() => {
    (rita, ann) = (researcher("rita"), joined("ann"))
    id = apply(ann, stars)
    office.send_back(rita, id, "Not yet.")
    tab = ann.open_tab("/applications/{id}")
    tab.click("Withdraw")
    wait(1m)
    office.revise(ann, id, office.proposal_for(stars))
    wait(each(0s, 15s))
    tab.click("Withdraw it")
    expect office.status_of(ann, id) == :waiting(1) and tab.has_text(css("body"), "changed")
  })
}

test "an applicant is turned away from the office's screens, and from another's application" {
  play(() => {
    id = apply(joined("bo"), tower, bearer: "Bo Secret")
    ann = joined("ann")
    for address in [
      "/cases",
      "/cases/{id}",
      "/applications/{id}",
      "/enter",
      "/standard",
      "/people",
    ] {
      tab = ann.open_tab(address)
      expect tab.is_visible("Back to the search desk")
        and not tab.received_text().contains("Bo Secret")
    }
  })
}
