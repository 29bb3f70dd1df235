import server/scenarios
import server/scenarios { checkpoint }
import ./account { joined, mailed_code }
import ./main { play }
import ./office
import ./office { apply, researcher, stars }

test "an applicant is mailed a link when their application is approved or returned" with scenarios {
  play(() => {
    (rita, id) = (researcher("rita"), apply(joined("ann"), stars))
    since = checkpoint()
    if each(true, false) { _ = office.approve(rita, id) } else { office.send_back(rita, id, "No.") }
    expect mailed_code("ann", since) == "https://app.example/applications/{id}"
    scenarios.wait(1h)
    expect since.outgoing_calls("MAIL ann@example.com").size == 1
  })
}
