import test_tabs { css }
import server/scenarios
import ./account { joined }
import ./main { play }
import ./office { apply, researcher, stars, tower }

with scenarios

test "researchers share notes on each application, and its applicant can't read or add one"
    with test_tabs {
  play(() => {
    (rita, rolf, ann) = (researcher("rita"), researcher("rolf"), joined("ann"))
    (id, other) = (apply(ann, stars), apply(ann, tower))
    rolf.send(Server.notes.add(id, "Nothing in Papworth."))
    rolf.send(Server.notes.add(other, "About the other one."))
    tab = rita.open_tab("/cases/{id}")
    tab.type("New note", "Nor in Burke.")
    tab.click("Add note")
    expect tab.texts(css(".note p")) == ["Nothing in Papworth.", "Nor in Burke."]
    expect tab.texts(css(".note small")).map(line => line.first_bytes(4)) == ["rolf", "rita"]

    expect ann.send(Server.notes.list(id)) fails e and e.kind is :forbidden
    expect ann.send(Server.notes.add(id, "Please hurry.")) fails e and e.kind is :forbidden
    expect rita.send(Server.notes.add("unknown", "Lost.")) fails e and e.kind is :not_found
  })
}
