import test_tabs { css }
import server/scenarios { kill, start, wait }
import ./account { joined }
import ./main { play }
import ./office { record, researcher, stars }

with scenarios, test_tabs

test "the office reads who entered, corrected and removed existing arms, newest first" {
  play(() => {
    (rita, raj, ann) = (researcher("rita"), researcher("raj"), joined("ann"))
    tab = rita.open_tab("/register/{record(rita, "Vere", stars)}")
    for _ in 0..2 {  // The second time changes nothing.
      wait(1h)
      tab.click("Correct")
      tab.click("Number: 4")
      tab.click("Save the correction")
    }

    tab.click("Remove")
    tab.click("Remove it")
    expect record(raj, "Vere", stars) == 2
    expect record(raj, "Vere", stars) fails e and e.kind is :invalid
    kill()
    start([])

    tab.visit("/register")
    tab.click("History")
    expect tab.texts(css("tbody .what"))
      == ["Entered by raj", "Removed by rita", "Corrected by rita", "Entered by rita"]
    expect tab.texts(css("tbody .entry")) == ["No. 2", "No. 1", "No. 1", "No. 1"]
    (three, four) = ("Three gold stars on blue", "Four gold stars on blue")
    expect tab.texts(css("tbody .before .named-shield small")) == [four, three]
    expect tab.texts(css("tbody .after .named-shield small")) == [three, four, three]
    tab.click("No. 2")
    expect tab.address() == "/register/2" and tab.texts(css("tbody .what")) == ["Entered by raj"]

    outsider = ann.open_tab(each("/register", "/register/2", "/register/history"))
    expect not outsider.is_visible("History") and not outsider.screen().contains("raj")
  })
}
