import test_tabs { css }
import server/scenarios { anonymous, kill, start }
import ./account { joined }
import ./main { play }
import ./office { record, researcher, stars, tower }

with scenarios

test "recorded arms outlast a restart, and everyone who signs in can read them" with test_tabs {
  play(() => {
    (rita, ann) = (researcher("rita"), joined("ann"))
    expect record(rita, "Ashby", stars) == 1 and record(rita, "Brandt", tower) == 2
    kill()
    start([])
    expect ann.open_tab("/").texts(css("main li")) == ["Ashby", "Brandt"]
    expect anonymous().send(Server.register.list()) fails e and e.kind is :signed_out
  })
}

test "an applicant can't enter arms" {
  play(() => {
    expect record(joined("ann"), "Ashby", stars) fails e and e.kind is :forbidden
  })
}

test "existing arms may match another bearer's, but aren't entered twice" {
  play(() => {
    rita = researcher("rita")
    _ = record(rita, "Scrope", stars)
    _ = record(rita, "Grosvenor", stars)
    _ = record(rita, "Scrope", tower)
    expect record(rita, " SCROPE", stars) fails e
      and e.message == "These arms are already recorded under that name, as No. 1."
  })
}
