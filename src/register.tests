import test_tabs { css, wait }
import server/scenarios { anonymous, kill, start }
import ./account { joined }
import ./main { play }
import ./office { record, researcher, stars, tower }

with scenarios

test "recorded arms outlast a restart, and everyone who signs in can read them" with test_tabs {
  play(() => {
    (rita, ann) = (researcher("rita"), joined("ann"))
    expect record(rita, "Ashby", stars) == 1 and record(rita, "Brandt", tower) == 2
    kill()
    start([])
    expect ann.open_tab("/").texts(css("tbody strong")) == ["Ashby", "Brandt"]
    expect anonymous().send(Server.register.list()) fails e and e.kind is :signed_out
  })
}

test "an applicant can't enter arms" {
  play(() => {
    expect record(joined("ann"), "Ashby", stars) fails e and e.kind is :forbidden
  })
}

test "existing arms may match another bearer's, but aren't entered twice" {
  play(() => {
    rita = researcher("rita")
    _ = record(rita, "Scrope", stars)
    _ = record(rita, "Grosvenor", stars)
    _ = record(rita, "Scrope", tower)
    expect record(rita, " SCROPE", stars) fails e
      and e.message == "These arms are already recorded under that name, as No. 1."
  })
}

test "the register is drawn in order of name, and is searched in plain words or in blazon"
    with test_tabs {
  play(() => {
    rita = researcher("rita")
    tab = rita.open_tab("/")
    expect tab.is_visible("No arms have been recorded yet.")
    _ = (record(rita, "Brandt", tower), record(rita, "Ashby", stars))
    wait(15s)
    expect tab.is_visible("2 coats of arms on record")
    expect tab.texts(css("tbody strong")) == ["Ashby", "Brandt"]
    tab.type(css("input[type=search]"), each("gold stars", "azure", "ashby"))
    wait(1s)
    expect tab.texts(css("tbody small")) == ["Three gold stars on blue"]
    expect tab.count(css(`tbody .emblem[fill="#f2c23e"]`)) == 3
    expect tab.attribute(css("tbody .ground"), "fill") == "#2a62bd"
  })
}
