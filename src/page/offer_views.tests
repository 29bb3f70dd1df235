// The designs that come with advice: which are still free, and sending one in a click.
import tasks
import test_tabs { BrowserTab, css, wait }
import server/scenarios { TestClient }
import ../../share/design { Design, Pattern }
import ../account { joined }
import ../applications
import ../main { make_researcher_unchecked, play }
import ../office
import ../office { apply, on_blue, record, researcher, silver_stars, stars, to_silver_stars, tower }
import ../people { invited }
import ../records { Proposal }

with scenarios, test_tabs

const upright = silver_stars(:upright)
const across = silver_stars(:across)
const chevron = silver_stars(:chevron)
const hays = Design { ..across, count: 4 }

const filed = Proposal {
  bearer: "Bo",
  statement: "For the night sky.",
  design: stars,
  kept: on_blue,
}

const advice = "Vere bears these."

data Scene { rita: TestClient, bo: TestClient, bo_id: Text, id: Text }

// Bo has applied for Vere's arms, and has been offered three other designs.
fn returned_to_bo() -> Scene {
  (rita, (bo, bo_id)) = (researcher("rita"), invited("bo"))
  _ = record(rita, "Vere", stars)
  id = bo.send(Server.applications.file(filed))
  office.send_back(rita, id, advice, changes: [upright, across, chevron])
  Scene { rita, bo, bo_id, id }
}

fn labels(tab: BrowserTab) -> List<Text> { tab.texts(css(".offers .badge")) }
fn taken_by(tab: BrowserTab) -> List<Text> { tab.texts(css(".taken-by a")) }

const all_free: List<Text> = ["Still free", "Still free", "Still free"]

const send_upright = "Send this design: Three silver stars on blue, divided upright"
const send_across = "Send this design: Three silver stars on blue, divided across"
const send_chevron = "Send this design: Three silver stars on blue, divided by a chevron"

fn history(tab: BrowserTab) -> List<Text> { tab.texts(css(".history strong")) }

fn saved_proposal(applicant: TestClient, id: Str) -> Proposal {
  applicant.send(Server.applications.one(id)).summary.proposal
}

test "a free design is sent in a click, with the name, statement and marks as they were" {
  play(() => {
    Scene { rita, bo, id, .. } = returned_to_bo()
    _ = apply(joined("cy"), Design { ..tower, pattern: :plain })
    tab = bo.open_tab("/applications/{id}")
    expect labels(tab) == all_free
    tab.click(send_chevron)
    expect tab.is_visible("2nd in line") and labels(tab).is_empty()
    expect saved_proposal(bo, id) == Proposal { ..filed, design: chevron }
    expect history(tab) == ["Revised by bo", "Returned by rita", "Filed by bo"]
    expect bo.open_tab("/register/{office.approve(rita, id)}")
      .is_visible("Per chevron light and dark Azure, three mullets Argent")
  })
}

test "an offered design is taken by arms that are entered, and free again when they're removed" {
  play(() => {
    Scene { rita, bo, id, .. } = returned_to_bo()
    number = record(rita, "Hay", hays)
    tab = bo.open_tab("/applications/{id}")
    expect tab.texts(css(".offers > * > a"))
      == [Pattern.upright, :across, :chevron].map(to_silver_stars)
    expect labels(tab) == ["Still free", "Taken", "Still free"] and taken_by(tab) == ["Hay"]
    expect [send_upright, send_across, send_chevron].map(it => tab.count(it)) == [1, 0, 1]
    expect tab.attribute("Hay", "href") == "/register/{number}"
    expect tab.count(css(".all-taken")) == 0

    tab.click(to_silver_stars(:across))
    expect tab.is_checked("Pattern: Across") and tab.texts(css(".too-close a")) == ["Hay"]
    tab.click("Cancel")

    office.remove(rita, number)
    wait(15s)
    expect labels(tab) == all_free and taken_by(tab).is_empty()
  })
}

test "another's application takes an offered design once it's granted, and no sooner" {
  play(() => {
    Scene { rita, bo, id, .. } = returned_to_bo()
    anns = apply(joined("ann"), Design { ..upright, background: :red }, bearer: "Ann")
    expect labels(bo.open_tab("/applications/{id}")) == all_free
    _ = office.approve(rita, anns)
    tab = bo.open_tab("/applications/{id}")
    expect labels(tab) == ["Taken", "Still free", "Still free"] and taken_by(tab) == ["Ann"]
  })
}

test "offered designs are judged at today's standard, and the screen says when all are taken" {
  play(() => {
    Scene { bo, id, .. } = returned_to_bo()
    tab = bo.open_tab("/applications/{id}")
    returned = office.status_of(bo, id)
    office.set_standard(3)
    wait(15s)
    expect labels(tab) == ["Taken", "Taken", "Taken"] and taken_by(tab) == ["Vere", "Vere", "Vere"]
    expect tab.texts(css(".all-taken")) == [
      "Every design that was suggested has been taken since. Revise your application to look for another.",
    ]
    expect tab.count(css(".offers button")) == 0
    expect tab.attribute("Revise your application", "href") == "/applications/{id}/revise"
    expect tab.texts(css(".advice .prose")) == [advice] and office.status_of(bo, id) == returned

    office.set_standard(2)
    wait(15s)
    expect labels(tab) == all_free and tab.count(css(".all-taken")) == 0
    expect tab.texts(css(".advice .prose")) == [advice] and office.status_of(bo, id) == returned
  })
}

test "a taken design names all that it's too close to, closest first and three at first" {
  play(() => {
    Scene { rita, bo, id, .. } = returned_to_bo()
    for count in [4, 5, 6] { _ = record(rita, "Hay {count}", Design { ..across, count }) }
    _ = record(rita, "Ross", Design { ..across, emblem: :rose })
    _ = record(rita, "Keith", across)
    tab = bo.open_tab("/applications/{id}")
    expect taken_by(tab) == ["Keith", "Keith", "Hay 4", "Hay 5", "Keith"]
    tab.click("Show all 5")
    expect taken_by(tab) == ["Keith", "Keith", "Hay 4", "Hay 5", "Hay 6", "Ross", "Keith"]
  })
}

test "advice that offers no design doesn't say that all are taken" {
  play(() => {
    bo = joined("bo")
    id = apply(bo, stars)
    office.send_back(researcher("rita"), id, "Give your full name.")
    tab = bo.open_tab("/applications/{id}")
    expect tab.is_visible("The office's advice") and tab.count(css(".offers, .all-taken")) == 0
  })
}

test "a design that was taken after the screen was drawn isn't sent, and is then labeled so" {
  play(() => {
    Scene { rita, bo, id, .. } = returned_to_bo()
    tab = bo.open_tab("/applications/{id}")
    _ = record(rita, "Hay", hays)
    expect labels(tab) == all_free
    tab.click(send_across)
    expect tab.has_text(
      css("body"),
      "That design has been taken, so nothing was sent. It's too close to the arms of Hay.",
    )
    expect tab.is_visible("Returned") and history(tab) == ["Returned by rita", "Filed by bo"]
    expect labels(tab) == ["Still free", "Taken", "Still free"] and saved_proposal(bo, id) == filed

    tab.click(send_upright)
    expect tab.is_visible("1st in line") and saved_proposal(bo, id).design == upright
    expect not tab.has_text(css("body"), "has been taken")
  })
}

test "a tab that hasn't caught up can't send another design in place of the first" {
  play(() => {
    Scene { bo, id, .. } = returned_to_bo()
    (first, second) = (bo.open_tab("/applications/{id}"), bo.open_tab("/applications/{id}"))
    first.click(send_chevron)
    expect labels(second) == all_free
    second.click(send_upright)
    expect second.has_text(css("body"), "This application has moved since you saw it.")
    expect second.is_visible("1st in line") and saved_proposal(bo, id).design == chevron
    expect history(second) == ["Revised by bo", "Returned by rita", "Filed by bo"]
  })
}

test "only a design of the present advice can be sent, and only by someone who has seen that" {
  play(() => {
    Scene { rita, bo, id, .. } = returned_to_bo()
    expect office.send_offer(bo, id, tower) fails e and e.message.contains("doesn't offer")
    late = Server.applications.send_offer(office.to_revise(bo, id), chevron)
    wait(1m)
    office.revise(bo, id, filed)
    expect office.send_offer(bo, id, chevron) fails e and e.message.contains("doesn't offer")

    office.send_back(rita, id, "Just this one.", changes: [chevron])
    expect office.send_offer(bo, id, upright) fails e and e.message.contains("doesn't offer")
    expect bo.send(late) fails e and e.code == "changed_elsewhere"
    office.withdraw(bo, id)
    expect office.send_offer(bo, id, chevron) fails e and e.message.contains("withdrawn")
    expect saved_proposal(bo, id) == filed
  })
}

test "a taken design can still be sent from the revising form" {
  play(() => {
    Scene { rita, bo, id, .. } = returned_to_bo()
    _ = record(rita, "Hay", hays)
    tab = bo.open_tab("/applications/{id}")
    tab.click(to_silver_stars(:across))
    tab.click("Send the revision")
    expect tab.is_visible("1st in line") and saved_proposal(bo, id).design == across
  })
}

test "an offered design is sent once, whatever the network does" {
  play(() => {
    Scene { bo, id, .. } = returned_to_bo()
    tab = bo.open_tab("/applications/{id}")
    tab.set_network(each(:lost_request(1), :lost_reply(1), :repeat(5s)))
    tab.click(send_across)
    wait(45s)
    expect history(tab) == ["Revised by bo", "Returned by rita", "Filed by bo"]
    expect saved_proposal(bo, id).design == across and not tab.has_text(css("body"), "has moved")
  })
}

test "of three offered designs that are sent at once, just one is saved" {
  play(() => {
    Scene { bo, id, .. } = returned_to_bo()
    (seen, designs) = (office.to_revise(bo, id), [upright, across, chevron])
    simulate(only: [], () => {
      replies =
        tasks.map_index(3, i => bo.post_call(Server.applications.send_offer(seen, designs[i])))
      sent = [0, 1, 2].filter(i => replies[i].status() < 300).map(i => designs[i])
      expect sent == [saved_proposal(bo, id).design]
      expect bo.send(Server.applications.one(id)).events.size == 3
    })
  })
}

test "someone who is already in the office sees the labels, but can't send a design" {
  play(() => {
    Scene { bo, bo_id, id, .. } = returned_to_bo()
    make_researcher_unchecked(bo_id)
    tab = bo.open_tab("/applications/{id}")
    expect labels(tab) == all_free and tab.count(css(".offers button")) == 0
    expect office.send_offer(bo, id, chevron) fails e and e.kind is :forbidden
  })
}

test "an application with a full history can't be sent again by an offered design" {
  set_time_limit(2m)
  play(() => {
    Scene { rita, bo, id, .. } = returned_to_bo()
    for line in 3..=99 {
      office.revise(bo, id, if line % 2 == 0 { Proposal { ..filed, design: tower } } else { filed })
    }

    office.send_back(rita, id, advice, changes: [chevron])
    expect office.send_offer(bo, id, chevron) fails e and e.message.contains("too often")
  })
}
