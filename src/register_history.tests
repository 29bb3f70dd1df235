import calls { Edit, Seen }
import tasks
import test_tabs { css }
import server/scenarios { anonymous, kill, start, wait }
import ./account { joined }
import ./main { play }
import ./office { record, researcher, stars, tower }

with scenarios, test_tabs

test "the office reads who entered, corrected and removed existing arms, newest first" {
  play(() => {
    (rita, raj, ann) = (researcher("rita"), researcher("raj"), joined("ann"))
    tab = rita.open_tab("/register/{record(rita, "Vere", stars)}")
    for _ in 0..2 {  // The second time changes nothing.
      tab.click("Correct")
      tab.click("Number: 4")
      tab.click("Save the correction")
    }

    tab.click("Remove")
    tab.click("Remove it")
    expect record(raj, "Vere", stars) == 2
    expect record(raj, "Vere", stars) fails e and e.kind is :invalid
    kill()
    start([])

    tab.visit("/register")
    tab.click("History")
    expect tab.texts(css("tbody .what"))
      == ["Entered by raj", "Removed by rita", "Corrected by rita", "Entered by rita"]
    expect tab.texts(css("tbody .entry")) == ["No. 2", "No. 1", "No. 1", "No. 1"]
    (three, four) = ("Three gold stars on blue", "Four gold stars on blue")
    expect tab.texts(css("tbody .before .named-shield small")) == [four, three]
    expect tab.texts(css("tbody .after .named-shield small")) == [three, four, three]
    expect tab.texts(css("tbody .before strong")) == ["Vere", "Vere"]
    expect tab.texts(css("tbody .after .source")) == List.filled(3, "Source: Glover's Roll")
    expect tab.texts(css("tbody a")) == ["No. 2"]  // No. 1 has no screen any more.
    tab.click("No. 2")
    expect tab.address() == "/register/2" and tab.texts(css("tbody .what")) == ["Entered by raj"]

    outsider = ann.open_tab(each("/register", "/register/2", "/register/history"))
    expect not outsider.is_visible("History") and not outsider.screen().contains("raj")
  })
}

test "a line has the time, and the name, source and design on both sides, for the office alone" {
  play(() => {
    rita = researcher("rita")
    number = record(rita, "Vere", stars)
    was = rita.send(Server.register.existing_arms(number))
    now = each(ExistingArms { ..was, bearer: "De Vere" }, ExistingArms { ..was, source: "A seal" })
    wait(3h)
    _ = researcher("raj").send(Server.register.correct(number, Edit.of(was, now)))

    reading = Server.register_history.list(each(none, some(number)), 0, 25)
    lines = rita.send(reading).rows
    expect lines.map(it => (it.actor, it.before, it.after))
      == [("raj", some(was), some(now)), ("rita", none, some(was))]
    expect lines[1].at == rita.send(Server.register.entry(number)).recorded_at
    expect 3h <= lines[0].at - lines[1].at < 3h + 1m
    expect joined("ann").send(reading) fails e and e.kind is :forbidden
    expect anonymous().send(reading) fails e and e.kind is :signed_out
  })
}

test "when researchers change the same arms at once, only the one that's saved leaves a line" {
  play(() => {
    staff = ["rita", "raj", "rolf"].map(name => researcher(name))
    number = record(staff[0], "Vere", stars)
    was = staff[0].send(Server.register.existing_arms(number))
    removal = Server.register.remove(Seen.of(staff[0].send(Server.register.entry(number))))
    correction =
      Server.register.correct(number, Edit.of(was, ExistingArms { ..was, design: tower }))
    simulate(only: [], () => {
      replies = tasks.map_index(3, i => if i == 0 {
        staff[i].post_call(correction)
      } else {
        staff[i].post_call(removal)
      })

      lines = staff[0].send(Server.register_history.list(none, 0, 25)).rows
      is_corrected = replies[0].status() == 200
      expect lines.size == 2 and lines[0].before == was
      expect (lines[0].actor == "rita") == is_corrected
      expect lines[0].after?.design == if is_corrected { some(tower) } else { none }
    })
  })
}

test "a long history is read a page at a time, and follows other people's changes" {
  play(() => {
    rita = researcher("rita")
    tab = rita.open_tab("/register/history")
    expect tab.is_visible("No change has been recorded.")
    for number in 1..=27 { _ = record(rita, "House {number}", stars) }
    wait(15s)
    expect tab.texts(css("tbody .entry")) == List.filled_by(25, index => "No. {27 - index}")
    expect tab.texts(css(".when")).all(it => it.starts_with("Mar 1, 2027, 9:00"))
    tab.click("Next page")
    expect tab.texts(css("tbody .entry")) == ["No. 2", "No. 1"]
    beyond = rita.send(Server.register_history.list(none, each(27, 1 << 50), 25))
    expect beyond.rows.is_empty() and beyond.total == 27
  })
}
