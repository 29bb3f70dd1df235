import test_tabs { css }
import server/scenarios
import ../share/design { Design }
import ./account { joined, signed_in }
import ./main { play }
import ./office { apply, approve, record, researcher, stars, status_of, tower }

with scenarios

test "a registrar sees what each standard would do, and a stricter one applies to those waiting"
    with test_tabs {
  play(() => {
    (rita, ann) = (researcher("rita"), joined("ann"))
    _ = record(rita, "Vere", stars)
    granted = apply(ann, Design { ..stars, emblem: :key, count: 1 })
    _ = approve(rita, granted)
    two_apart = apply(ann, Design { ..stars, background: :green, pattern: :across })
    _ = (apply(ann, tower), apply(ann, Design { ..tower, count: 2 }), apply(ann, stars))

    // The four that wait are 2, 4, 1 and 0 features from their nearest.
    tab = signed_in("admin").open_tab("/standard")
    expect tab.texts(css(".levels small"))
      == [3, 2, 1, 1, 0].map(count => "{count} of 4 waiting would be clear")
    expect tab.is_checked("2 features")
    tab.click("3 features")
    tab.click("Set the standard")
    expect approve(rita, two_apart) fails e and e.message.contains("too close to the arms of Vere")
    expect status_of(ann, granted) == :approved(2)
    expect ann.open_tab("/").has_text(css(".verdict"), "At least 3 of the 5 features")
  })
}

test "only a registrar sets the standard, and not over a change that they haven't seen" {
  play(() => {
    (admin, change) = (signed_in("admin"), Server.standard.set(Edit.of(2, 1)))
    expect researcher("rita").send(change) fails e and e.message == "Only a registrar can do that."
    expect joined("ann").send(change) fails e and e.kind is :forbidden
    _ = admin.send(Server.standard.set(Edit.of(2, 4)))
    expect admin.send(change) fails e and e.code == "changed_elsewhere"
  })
}
