// The calls that file, revise and withdraw an application.
import server/scenarios { anonymous, kill, start }
import ./account { joined }
import ./cases
import ./main { play }
import ./office
import ./office { apply, proposal_for, researcher, stars, status_of, tower }

with scenarios

test "applications wait in the order that they came, and each applicant sees only their own" {
  play(() => {
    (ann, bo) = (joined("ann"), joined("bo"))
    (first, second, third) = (apply(ann, stars), apply(bo, stars), apply(ann, tower))
    expect status_of(ann, first) == :waiting(1) and status_of(bo, second) == :waiting(2)
    expect ann.send(Server.applications.mine()).map(it => it.id) == [third, first]
    expect bo.send(Server.applications.one(first)) fails e and e.kind is :not_found
    expect anonymous().send(Server.applications.one(first)) fails e and e.kind is :signed_out
  })
}

test "the office's own people can't apply" {
  play(() => {
    expect apply(researcher("rita"), stars) fails e and e.message.contains("work in the office")
  })
}

test "an application is filed once, even if it's sent again after the server is killed" {
  play(() => {
    ann = joined("ann")
    same_call = ann.with_header("idempotency-key", "k1")
    _ = simulate(() => same_call.post_call(Server.applications.file(proposal_for(stars))))
    kill()
    start([])
    id = apply(same_call, stars)
    expect ann.send(Server.applications.mine()).size == 1 and status_of(ann, id) == :waiting(1)
  })
}

test "new wording keeps its place, and a new design goes to the back, even if it's changed back" {
  play(() => {
    (ann, bo) = (joined("ann"), joined("bo"))
    (anns, bos) = (apply(ann, stars), apply(bo, stars))
    office.revise(ann, anns, proposal_for(stars, bearer: "Ann Lovell"))
    expect status_of(ann, anns) == :waiting(1)
    office.revise(ann, anns, proposal_for(tower))
    office.revise(ann, anns, proposal_for(stars))
    expect status_of(bo, bos) == :waiting(1) and status_of(ann, anns) == :waiting(2)
    expect ann.send(Server.applications.one(anns)).events.map(it => it.design)
      == [stars, tower, stars]
  })
}

test "a withdrawn application leaves the line for good" {
  play(() => {
    (ann, bo) = (joined("ann"), joined("bo"))
    (anns, bos) = (apply(ann, stars), apply(bo, tower))
    office.withdraw(ann, anns)
    expect status_of(ann, anns) == :withdrawn and status_of(bo, bos) == :waiting(1)
    expect office.revise(ann, anns, proposal_for(tower)) fails e
      and e.message == "This application has been withdrawn."
  })
}

test "nobody revises or withdraws another's application, or their own from a screen that's behind" {
  play(() => {
    (ann, bo) = (joined("ann"), joined("bo"))
    (id, was) = (apply(ann, stars), proposal_for(stars))
    revision = Server.applications.revise(
      office.to_revise(ann, id),
      Edit.of(was, proposal_for(stars, bearer: "Bo")),
    )
    withdrawal = Server.applications.withdraw(office.to_withdraw(ann, id))
    expect bo.send(revision) fails e and e.kind is :not_found
    expect bo.send(withdrawal) fails e and e.kind is :not_found

    office.revise(ann, id, proposal_for(tower))
    expect ann.send(revision) fails e and e.code == "changed_elsewhere"
    expect ann.send(withdrawal) fails e and e.code == "changed_elsewhere"
  })
}

// Every application and every line of history is kept for good, and the office's screens read them.
test "an applicant can file 100 applications and no more, even if they withdraw them" {
  set_time_limit(2m)
  play(() => {
    (rita, ann, withdraws) = (researcher("rita"), joined("ann"), each(false, true))
    ids = List.filled_by(100, _ => apply(ann, stars))
    if withdraws {
      for id in ids[1..] { office.withdraw(ann, id) }
    }

    expect apply(ann, tower) fails e and e.message.contains("100 applications")
    expect rita.send(Server.cases.list()).size == 100

    // That stops nothing else, and nobody else.
    office.revise(ann, ids[0], proposal_for(tower))
    expect office.approve(rita, ids[0]) == 1
    _ = apply(joined("bo"), stars)
  })
}

test "an application with 100 lines of history takes no new place, but can still be settled" {
  set_time_limit(2m)
  play(() => {
    (rita, ann) = (researcher("rita"), joined("ann"))
    id = apply(ann, stars)
    for line in 2..=100 {
      office.revise(ann, id, proposal_for(if line % 2 == 0 { tower } else { stars }))
    }

    expect office.revise(ann, id, proposal_for(stars)) fails e and e.message.contains("too often")
    office.revise(ann, id, proposal_for(tower, bearer: "Ann Lovell"))
    if each(true, false) {
      expect office.approve(rita, id) == 1
    } else {
      office.send_back(rita, id, "No.")
      expect office.revise(ann, id, proposal_for(tower)) fails e and e.message.contains("too often")
      office.withdraw(ann, id)
    }
  })
}
