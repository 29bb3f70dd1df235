// The designs that come with advice: which are still free, and sending one in a click.
import calls { Edit, Seen }
import test_tabs { BrowserTab, css, wait }
import server/scenarios { TestClient }
import ../share/design { Design }
import ./account { joined, signed_in }
import ./applications
import ./main { play }
import ./office
import ./office { apply, on_blue, record, researcher, stars }
import ./records { Proposal }
import ./register
import ./standard

with scenarios, test_tabs

const upright = Design { ..stars, emblem_color: :silver, pattern: :upright }
const across = Design { ..upright, pattern: :across }
const chevron = Design { ..upright, pattern: :chevron }
const hays = Design { ..across, count: 4 }

const filed = Proposal {
  bearer: "Bo",
  statement: "For the night sky.",
  design: stars,
  kept: on_blue,
}

const advice = "Vere bears these."

data Scene { rita: TestClient, bo: TestClient, id: Text }

// Bo has applied for Vere's arms, and has been offered three other designs.
fn returned_to_bo() -> Scene {
  (rita, bo) = (researcher("rita"), joined("bo"))
  _ = record(rita, "Vere", stars)
  id = bo.send(Server.applications.file(filed))
  office.send_back(rita, id, advice, changes: [upright, across, chevron])
  Scene { rita, bo, id }
}

fn labels(tab: BrowserTab) -> List<Text> { tab.texts(css(".offers .badge")) }
fn taken_by(tab: BrowserTab) -> List<Text> { tab.texts(css(".taken-by a")) }

const all_free: List<Text> = ["Still free", "Still free", "Still free"]

fn change_to(design: Design) -> Text {
  "Change the pattern to {design.pattern.name} and the emblem color to silver"
}

test "an offered design is taken by arms that are entered, and free again when they're removed" {
  play(() => {
    Scene { rita, bo, id } = returned_to_bo()
    number = record(rita, "Hay", hays)
    tab = bo.open_tab("/applications/{id}")
    expect tab.texts(css(".offers > * > a")) == [upright, across, chevron].map(change_to)
    expect labels(tab) == ["Still free", "Taken", "Still free"] and taken_by(tab) == ["Hay"]
    expect tab.attribute("Hay", "href") == "/register/{number}"
    expect tab.count(css(".all-taken")) == 0

    tab.click(change_to(across))
    expect tab.is_checked("Pattern: Across") and tab.texts(css(".too-close a")) == ["Hay"]
    tab.click("Cancel")

    rita.send(Server.register.remove(Seen.of(rita.send(Server.register.entry(number)))))
    wait(15s)
    expect labels(tab) == all_free and taken_by(tab).is_empty()
  })
}

test "another's application takes an offered design once it's granted, and no sooner" {
  play(() => {
    Scene { rita, bo, id } = returned_to_bo()
    anns = apply(joined("ann"), Design { ..upright, background: :red }, bearer: "Ann")
    expect labels(bo.open_tab("/applications/{id}")) == all_free
    _ = office.approve(rita, anns)
    tab = bo.open_tab("/applications/{id}")
    expect labels(tab) == ["Taken", "Still free", "Still free"] and taken_by(tab) == ["Ann"]
  })
}

test "offered designs are judged at today's standard, and the screen says when all are taken" {
  play(() => {
    Scene { bo, id, .. } = returned_to_bo()
    (registrar, tab) = (signed_in("admin"), bo.open_tab("/applications/{id}"))
    returned = office.status_of(bo, id)
    _ = registrar.send(Server.standard.set(Edit.of(2, 3)))
    wait(15s)
    expect labels(tab) == ["Taken", "Taken", "Taken"] and taken_by(tab) == ["Vere", "Vere", "Vere"]
    expect tab.texts(css(".all-taken")) == [
      "Every design that was suggested has been taken since. Revise your application to look for another.",
    ]
    expect tab.attribute("Revise your application", "href") == "/applications/{id}/revise"
    expect tab.texts(css(".advice .prose")) == [advice] and office.status_of(bo, id) == returned

    _ = registrar.send(Server.standard.set(Edit.of(3, 2)))
    wait(15s)
    expect labels(tab) == all_free and tab.count(css(".all-taken")) == 0
    expect tab.texts(css(".advice .prose")) == [advice] and office.status_of(bo, id) == returned
  })
}

test "a taken design names all that it's too close to, closest first and three at first" {
  play(() => {
    Scene { rita, bo, id } = returned_to_bo()
    for count in [4, 5, 6] { _ = record(rita, "Hay {count}", Design { ..across, count }) }
    _ = record(rita, "Ross", Design { ..across, emblem: :rose })
    _ = record(rita, "Keith", across)
    tab = bo.open_tab("/applications/{id}")
    expect taken_by(tab) == ["Keith", "Keith", "Hay 4", "Hay 5", "Keith"]
    tab.click("Show all 5")
    expect taken_by(tab) == ["Keith", "Keith", "Hay 4", "Hay 5", "Hay 6", "Ross", "Keith"]
  })
}

test "advice that offers no design doesn't say that all are taken" {
  play(() => {
    bo = joined("bo")
    id = apply(bo, stars)
    office.send_back(researcher("rita"), id, "Give your full name.")
    tab = bo.open_tab("/applications/{id}")
    expect tab.is_visible("The office's advice") and tab.count(css(".offers, .all-taken")) == 0
  })
}
