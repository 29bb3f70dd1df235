import server/scenarios
import ../share/design { Design }
import ./account { joined }
import ./main { play, play_with_memory }
import ./office
import ./office { apply, five_stars, record, researcher, silver_stars, stars, tower }
import ./records { Proposal }
import ./applications
import ./standard

with scenarios

test "an application is compared with the register and those ahead, and holds up those behind" {
  play(() => {
    (rita, ann, bo) = (researcher("rita"), joined("ann"), joined("bo"))
    _ = record(rita, "Murray", silver_stars(:plain))
    office.withdraw(ann, apply(ann, stars, bearer: "Gone"))
    _ = apply(ann, five_stars, bearer: "First")
    id = apply(bo, stars, bearer: "Second")
    _ = apply(ann, Design { ..stars, emblem: :key }, bearer: "Third")

    listed = rita.send(Server.cases.list())
    expect listed.map(it => it.bearer) == ["First", "Second", "Third", "Gone"]
    expect listed.filter_map(it => it.obstacles).map(it => (it.recorded, it.ahead))
      == [(0, 0), (1, 1), (0, 1)]

    findings = rita.send(Server.cases.file(id)).findings else panic("it's waiting")
    expect findings.too_close.map(it => it.bearer) == ["Murray", "First"]
    expect findings.held_up.map(it => it.bearer) == ["Third"]

    // A revision would go behind Third, so another emblem wouldn't do. That leaves 5 backgrounds
    // and 6 patterns.
    changes = findings.suggestions.changes
    expect changes.size == 11 and changes.all(it => it.emblem == :star)
  })
}

test "the office's search covers the line, and an applicant's doesn't" {
  play(() => {
    (rita, ann, bo) = (researcher("rita"), joined("ann"), joined("bo"))
    id = apply(ann, tower)
    expect rita.send(Server.search.look_up(tower)).too_close.map(it => it.standing)
      == [:waiting(id, 1)]
    expect bo.send(Server.search.look_up(tower)).too_close.is_empty()
    expect bo.send(Server.cases.list()) fails e and e.kind is :forbidden
    expect ann.send(Server.cases.file(id)) fails e and e.kind is :forbidden
  })
}

type Fate = waiting | returned | withdrawn

// The statements alone are more than a request may hold, and so is the advice. So this fails if
// anything gathers either, whether or not it sends them.
test "the office's work takes no memory for the long texts of other applications" {
  set_time_limit(2m)
  (fate, longest) = (each(Fate.waiting, :returned, :withdrawn), "𝔸".repeat(2_000))
  play_with_memory(1 << 20, () => {
    rita = researcher("rita")
    _ = record(rita, "Vere", five_stars)
    proposal = Proposal { bearer: "The Lovells", statement: longest, design: stars }
    for applicant in [joined("ann"), joined("bo")] {
      for _ in 0..75 {
        id = applicant.send(Server.applications.file(proposal))
        match fate {
          :waiting => {}
          :returned => office.send_back(rita, id, longest)
          :withdrawn => office.withdraw(applicant, id)
        }
      }
    }

    cy = joined("cy")
    (clear, clashing) = (apply(cy, tower), cy.send(Server.applications.file(proposal)))
    waiting = if fate is :waiting { 152 } else { 2 }
    expect rita.send(Server.cases.list()).size == 152
    expect rita.send(Server.cases.file(clashing)).summary.proposal == proposal
    expect rita.send(Server.search.look_up(stars)).too_close.size == waiting
    expect rita.send(Server.standard.outlook()).waiting == waiting
    expect office.approve(rita, clear) == 2
    office.send_back(rita, clashing, longest)
  })
}
