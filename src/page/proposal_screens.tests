// The screens where an applicant files a proposal, and revises it.
import test_tabs { css, wait }
import server/scenarios { kill, start }
import ../../share/comparing { Features }
import ../account { joined, signed_in, while_signed_out }
import ../applications
import ../main { play }
import ../office
import ../office { apply, five_stars, record, researcher, stars, tower }

with scenarios, test_tabs

test "an applicant finds a clear design, files it, and sees their place in line" {
  play(() => {
    _ = record(researcher("rita"), "Vere", five_stars)
    _ = apply(joined("bo"), tower)
    tab = joined("ann").open_tab("/applications")
    expect tab.has_text(css(".empty"), "You haven't applied")
    tab.click("Search")
    tab.click("Change the emblem to rose")
    tab.click("Apply for these arms")
    tab.type("Arms for", "Ann Lovell")
    tab.type("Statement (optional)", "For my grandmother's garden.")
    tab.click("File application")
    expect tab.is_visible("2nd in line") and tab.is_visible("For my grandmother's garden.")
    expect tab.has_text(css("main"), "since March 1, 2027. One application is ahead of it.")
    tab.click("Applications")
    expect tab.texts(css(".gallery small")) == ["Three gold roses on blue"]
  })
}

test "a design that's too close can be filed anyway, and a suggestion leaves the name that was typed" {
  play(() => {
    _ = record(researcher("rita"), "Vere", stars)
    (ann, query) = (joined("ann"), "?arms=blue-plain-star-gold-4")
    tab = ann.open_tab("/{query}")
    expect tab.is_visible("Too close to 1 other design")
      and not tab.is_visible("Apply for these arms")
    tab.visit("/apply{query}")
    tab.type("Arms for", "Ann Lovell")
    expect tab.texts(css("form .primary")) == ["File it anyway"]
    tab.click("Change the emblem to rose")
    expect tab.value("Arms for") == "Ann Lovell"
    expect tab.texts(css("form .primary")) == ["File application"]
    tab.click("Emblem: Star")
    tab.click("File it anyway")
    expect tab.is_visible("1st in line") and office.portrait(tab) == "Four gold stars on blue"
  })
}

test "marks go from the desk to the application, and changing them is like rewording" {
  play(() => {
    (rita, ann) = (researcher("rita"), joined("ann"))
    tab = ann.open_tab("/")
    expect tab.count(css(".keep input")) == 5 and tab.count(css(".keep :checked")) == 0
    tab.click("Keep the emblem")
    expect rita.open_tab(tab.address()).is_checked("Keep the emblem")
    tab.click("Apply for these arms")
    expect tab.is_checked("Keep the emblem") and tab.count(css(".keep :checked")) == 1
    tab.type("Arms for", "Ann Lovell")
    tab.click("File application")
    expect tab.is_visible("Marked to keep: the emblem.")
    id = copy ann.send(Server.applications.mine())[0].id
    _ = apply(joined("bo"), tower)

    file = rita.open_tab("/cases/{id}")
    expect file.is_visible("Marked to keep: the emblem.")
    file.click("Approve")
    tab.click("Revise")
    tab.click("Keep the background")
    tab.click("Save")
    expect tab.is_visible("1st in line") and tab.texts(css(".history strong")) == ["Filed by ann"]
    wait(each(0s, 15s))
    file.click("Grant them")
    expect file.has_text(css("body"), "changed") and office.status_of(ann, id) == :waiting(1)

    kill()
    start([])
    expect ann.send(Server.applications.one(id)).summary.proposal.kept
      == Features { background: true, emblem: true }
    expect rita.open_tab("/cases/{id}").is_visible("Marked to keep: the background and the emblem.")
    expect office.approve(rita, id) == 1
  })
}

test "a mark can be set while applying, and lifted while revising" {
  play(() => {
    tab = joined("ann").open_tab("/apply")
    tab.type("Arms for", "Ann Lovell")
    tab.click("Keep the number")
    tab.click("File application")
    expect tab.is_visible("Marked to keep: the number.")
    tab.click("Revise")
    tab.click("Keep the number")
    tab.click("Save")
    expect tab.is_visible("1st in line") and tab.count(css(".kept")) == 0
  })
}

test "an application is filed once, whatever the network does" {
  play(() => {
    ann = joined("ann")
    tab = ann.open_tab("/apply")
    tab.type("Arms for", "Ann Lovell")
    tab.set_network(each(:lost_request(1), :lost_reply(1), :repeat(5s)))
    tab.click("File application")
    wait(45s)
    expect ann.send(Server.applications.mine()).size == 1 and tab.is_visible("1st in line")
  })
}

test "an applicant is warned before a revision costs their place, and can withdraw" {
  play(() => {
    ann = joined("ann")
    tab = ann.open_tab("/applications/{apply(ann, stars)}")
    _ = apply(joined("bo"), tower)
    tab.click("Revise")
    tab.type("Arms for", "Ann Lovell")
    expect tab.is_visible("While the design stays as it is, you keep your place in line.")
    tab.click("Number: 1")
    expect tab.is_visible("This design will take a new place, at the back of the line.")
    tab.click("Send the revision")
    expect tab.is_visible("2nd in line") and tab.is_visible("One gold star on blue")

    tab.click("Withdraw")
    tab.click("Withdraw it")
    expect tab.texts(css(".history strong"))
      == ["Withdrawn by ann", "Revised by ann", "Filed by ann"]
    expect not tab.is_visible("Revise")
  })
}

test "an applicant who is revising is told if their application is approved meanwhile" {
  play(() => {
    ann = joined("ann")
    id = apply(ann, stars)
    tab = ann.open_tab("/applications/{id}/revise")
    tab.click("Emblem: Key")
    _ = office.approve(researcher("rita"), id)
    wait(15s)
    expect tab.has_text(css("form"), "can't be revised") and tab.is_disabled("Send the revision")
  })
}

test "new wording that crosses with a return doesn't send the application again" {
  play(() => {
    (rita, ann) = (researcher("rita"), joined("ann"))
    id = apply(ann, stars)
    tab = ann.open_tab("/applications/{id}/revise")
    tab.type("Arms for", "Ann Lovell")
    tab.set_network(:late_request(2s))
    tab.click("Save")
    office.send_back(rita, id, "Try roses.")
    wait(15s)
    expect office.status_of(ann, id) is :returned(_)
    expect tab.is_visible("The office's advice: Try roses.")

    // Now that they've been shown the advice, they can send what they typed.
    tab.set_network(:ok)
    tab.click("Send the revision")
    expect tab.is_visible("1st in line") and tab.title() == "Application for Ann Lovell"
  })
}

test "new wording doesn't send an application again if it was returned while they were signed out" {
  play(() => {
    (rita, ann) = (researcher("rita"), joined("ann"))
    id = apply(ann, stars)
    tab = ann.open_tab("/applications/{id}/revise")
    tab.type("Arms for", "Ann Lovell")
    while_signed_out(tab, "ann", () => office.send_back(rita, id, "Try roses."))
    tab.double_click("Send the revision")
    expect office.status_of(signed_in("ann"), id) is :returned(_)
    expect tab.has_text(css(".form-error"), "changed")
    wait(1s)
    tab.click("Send the revision")
    expect tab.is_visible("1st in line") and tab.title() == "Application for Ann Lovell"
  })
}

test "an applicant who revises on two devices is stopped, and then keeps both changes" {
  play(() => {
    ann = joined("ann")
    id = apply(ann, stars)
    tab = ann.open_tab("/applications/{id}/revise")
    tab.type("Arms for", "Ann Lovell")
    office.revise(ann, id, office.proposal_for(tower))

    // If the page has heard, it tells of the new design and of the new place one at a time.
    (delay, stops) = each((0s, 1), (15s, 2))
    wait(delay)
    for _ in 0..stops {
      tab.click("Save")
      expect tab.address() == "/applications/{id}/revise" and tab.has_text(css("form"), "changed")
      wait(15s)
    }

    tab.click("Save")
    expect ann.send(Server.applications.one(id)).summary.proposal
      == office.proposal_for(tower, bearer: "Ann Lovell")
  })
}
