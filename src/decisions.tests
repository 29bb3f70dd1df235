// The calls that approve and return an application.
import calls { Edit }
import tasks
import server/scenarios
import ../share/comparing { Features }
import ./account { joined }
import ./main { make_researcher_unchecked, play }
import ./office
import ./office {
  apply, approve, five_stars, four_stars, proposal_for, record, researcher, silver_stars, stars,
  status_of, to_approve, tower,
}
import ./people { invited }
import ./register
import ./applications

with scenarios

test "approved arms join the register, where everyone sees them and nobody can change them" {
  play(() => {
    (rita, ann, bo) = (researcher("rita"), joined("ann"), joined("bo"))
    _ = record(rita, "Murray", Design { ..silver_stars(:plain), count: 5 })
    id = apply(ann, stars)
    expect approve(rita, id) == 2 and status_of(ann, id) == :approved(2)
    arms = bo.send(Server.register.entry(2))
    expect arms.design == stars and arms.bearer == "The Lovells" and arms.source is none

    expect approve(rita, id) fails e and e.message.contains("already been approved")
    expect office.revise(ann, id, proposal_for(tower)) fails e and e.message.contains("approved")
    expect office.withdraw(ann, id) fails e and e.message.contains("approved")
    expect office.remove(rita, 2) fails e
      and e.kind is :forbidden
      and e.message == "Arms that this office granted can't be changed or removed."
  })
}

test "arms that were entered after an application was filed still stop it" {
  play(() => {
    rita = researcher("rita")
    id = apply(joined("ann"), stars)
    _ = record(rita, "Vere", five_stars)
    expect approve(rita, id) fails e and e.message.contains("too close to the arms of Vere, No. 1")
  })
}

test "the earlier of two clashing applications has priority, until it's revised or withdrawn" {
  play(() => {
    (rita, ann, bo) = (researcher("rita"), joined("ann"), joined("bo"))
    (first, second) = (apply(ann, five_stars, bearer: "Ann"), apply(bo, stars))
    expect approve(rita, second) fails e and e.message.contains("for Ann, which came first")
    if each(true, false) {
      office.revise(ann, first, proposal_for(Design { ..stars, count: 6 }))
    } else {
      office.withdraw(ann, first)
    }

    expect approve(rita, first) fails _
    expect approve(rita, second) == 1
  })
}

test "an application that clashes with nothing needn't wait its turn" {
  play(() => {
    _ = apply(joined("ann"), stars)
    expect approve(researcher("rita"), apply(joined("bo"), tower)) == 1
  })
}

test "when researchers approve clashing applications at once, only the first is granted" {
  play(() => {
    (ann, staff) = (joined("ann"), ["rita", "rolf", "ruth", "ravi"].map(name => researcher(name)))
    ids = [1, 2, 3].map(count => apply(ann, Design { ..stars, count }))
    approvals = [2, 1, 0, 0].map(i => Server.decisions.approve(to_approve(staff[0], ids[i])))
    simulate(only: [], () => {
      replies = tasks.map_index(4, i => staff[i].post_call(approvals[i]))
      expect replies.count(reply => reply.status() == 200) == 1
      expect ann.send(Server.register.list()).map(it => it.design.count) == [1]
    })
  })
}

test "an approval and a revision at once never grant a design that the researcher didn't see" {
  play(() => {
    (rita, ann) = (researcher("rita"), joined("ann"))
    id = apply(ann, stars)
    approval = Server.decisions.approve(to_approve(rita, id))
    revision = Server.applications.revise(
      office.to_revise(ann, id),
      Edit.of(proposal_for(stars), proposal_for(tower)),
    )
    simulate(only: [], () => {
      replies = tasks.map_index(2, i => if i == 0 {
        rita.post_call(approval)
      } else {
        ann.post_call(revision)
      })

      expect replies.count(reply => reply.status() == 200) == 1
      expect ann.send(Server.register.list()).all(it => it.design == stars)
    })
  })
}

test "an approval and a return at once make one decision, and one line of history" {
  play(() => {
    (rita, rolf, ann) = (researcher("rita"), researcher("rolf"), joined("ann"))
    id = apply(ann, stars)
    (seen, advice) = (office.to_return(rita, id), Advice { text: "No.", changes: [] })
    simulate(only: [], () => {
      replies = tasks.map_index(2, i => if i == 0 {
        rita.post_call(Server.decisions.approve(Seen.of(seen.value.filing)))
      } else {
        rolf.post_call(Server.decisions.return_with_advice(seen, advice))
      })

      is_approved = replies[0].status() == 200
      expect (replies[1].status() < 300) != is_approved
      own = ann.send(Server.applications.one(id))
      expect own.summary.status == if is_approved { :approved(1) } else { :returned(advice) }
      expect own.events.map(it => it.actor) == ["ann", if is_approved { "rita" } else { "rolf" }]
      expect ann.send(Server.register.list()).is_empty() != is_approved
    })
  })
}

// Rewording keeps both the place and the date, so only the wording shows that the screen is behind.
test "arms aren't granted under a name, a statement or marks that the researcher didn't see" {
  play(() => {
    (rita, ann) = (researcher("rita"), joined("ann"))
    id = apply(ann, stars)
    late = Server.decisions.approve(to_approve(rita, id))
    office.revise(
      ann,
      id,
      each(
        proposal_for(stars, bearer: "The Crown"),
        Proposal { ..proposal_for(stars), statement: "New." },
        proposal_for(stars, kept: Features { emblem: true }),
      ),
    )

    expect rita.send(late) fails e and e.message.contains("changed this since you saw it")
    expect status_of(ann, id) == :waiting(1) and approve(rita, id) == 1
  })
}

test "an approval is saved whole and once, even if the server crashes or its disk fails" {
  play(() => {
    (rita, ann) = (researcher("rita"), joined("ann"))
    id = apply(ann, stars)
    (same_call, approval) =
      (rita.with_header("idempotency-key", "k1"), Server.decisions.approve(to_approve(rita, id)))
    _ = simulate(() => same_call.post_call(approval))
    expect same_call.send(approval) == 1
    expect status_of(ann, id) == :approved(1) and ann.send(Server.register.list()).size == 1
  })
}

test "an applicant can't approve their own arms, even if they're in the office" {
  play(() => {
    (rita, (ann, ann_id)) = (researcher("rita"), invited("ann"))
    approval = Server.decisions.approve(to_approve(rita, apply(ann, stars)))
    expect ann.send(approval) fails e and e.kind is :forbidden
    make_researcher_unchecked(ann_id)
    expect ann.send(approval) fails e and e.message.contains("your own application")
    expect rita.send(approval) == 1
  })
}

test "a returned application holds nobody up, and goes to the back when it's sent again" {
  play(() => {
    (rita, ann, bo) = (researcher("rita"), joined("ann"), joined("bo"))
    (first, second) = (apply(ann, stars), apply(bo, stars, bearer: "Bo"))
    office.send_back(rita, first, "Give your full name.")
    expect status_of(ann, first) == :returned(Advice { text: "Give your full name.", changes: [] })
    expect approve(rita, first) fails e and e.message.contains("already been returned")

    office.revise(ann, first, proposal_for(stars))
    expect status_of(ann, first) == :waiting(2)
    expect approve(rita, first) fails e and e.message.contains("for Bo, which came first")
    expect approve(rita, second) == 1
  })
}

test "a researcher can only offer a change that clears the register and the whole line" {
  play(() => {
    (rita, ann) = (researcher("rita"), joined("ann"))
    _ = record(rita, "Vere", five_stars)
    id = apply(ann, stars)
    _ = apply(joined("bo"), Design { ..stars, emblem: :key, pattern: :across })
    for unfit in [four_stars, Design { ..stars, emblem: :key }, tower] {
      expect office.send_back(rita, id, "Try this.", changes: [unfit]) fails e
        and e.message.contains("isn't among this file's suggestions")
    }

    roses = Design { ..stars, emblem: :rose }
    office.send_back(rita, id, "Try this.", changes: [roses])
    office.revise(ann, id, proposal_for(roses))
    expect approve(rita, id) == 2
  })
}

test "the same change can't be offered twice" {
  play(() => {
    (rita, roses) = (researcher("rita"), Design { ..stars, emblem: :rose })
    _ = record(rita, "Vere", five_stars)
    id = apply(joined("ann"), stars)
    changes = [roses, Design { ..stars, emblem: :key }, roses]
    expect office.send_back(rita, id, "Try this.", changes: changes) fails e and e.kind is :invalid
    office.send_back(rita, id, "Try this.", changes: changes[..2])
  })
}

test "a late return doesn't undo an application that has been sent again" {
  play(() => {
    (rita, ann) = (researcher("rita"), joined("ann"))
    id = apply(ann, stars)
    late = Server.decisions.return_with_advice(office.to_return(rita, id), Advice {
      text: "No.",
      changes: [],
    })

    expect ann.send(late) fails e and e.kind is :forbidden
    scenarios.wait(1m)
    office.send_back(researcher("rolf"), id, "Not yet.")
    office.revise(ann, id, proposal_for(stars))
    expect rita.send(late) fails e and e.message.contains("changed this since you saw it")
  })
}

// At this standard, to be returned for a clash is to be told just what the other design is.
test "an application isn't returned while an identical one waits ahead, but can be once that's granted" {
  play(() => {
    (rita, ann, bo) = (researcher("rita"), joined("ann"), joined("bo"))
    office.set_standard(1)
    (first, second, since) = (apply(ann, stars), apply(bo, stars), scenarios.checkpoint())
    expect office.send_back(rita, second, "No.") fails e and e.message.contains("has to wait")
    expect office.send_back(rita, second, "Try four.", changes: [four_stars]) fails e
      and e.message.contains("has to wait")
    scenarios.wait(1h)
    own = bo.send(Server.applications.one(second))
    expect own.summary.status == :waiting(2) and own.events.size == 1
    expect since.outgoing_calls("MAIL bo@example.com").is_empty()

    expect approve(rita, first) == 1
    office.send_back(rita, second, "Try four.", changes: [four_stars])
    expect status_of(bo, second) == :returned(Advice { text: "Try four.", changes: [four_stars] })
  })
}

test "an application that's held up is neither approved nor returned, until the earlier one leaves" {
  play(() => {
    (rita, ann, bo) = (researcher("rita"), joined("ann"), joined("bo"))
    (first, second) = (apply(ann, stars), apply(bo, four_stars))
    expect approve(rita, second) fails e and e.message.contains("came first")
    expect office.send_back(rita, second, "No.") fails e and e.message.contains("has to wait")
    office.send_back(rita, first, "Give your full name.")
    expect approve(rita, second) == 1
  })
}

test "an application that's too close to the register is returned whatever is ahead, while that lasts" {
  play(() => {
    (rita, ann, bo) = (researcher("rita"), joined("ann"), joined("bo"))
    vere = record(rita, "Vere", five_stars)
    (_, second) = (apply(ann, stars), apply(bo, four_stars))
    advice = Advice { text: "Try red.", changes: [Design { ..four_stars, background: :red }] }
    returning = Server.decisions.return_with_advice(office.to_return(rita, second), advice)
    if each(true, false) {
      rita.send(returning)
      expect status_of(bo, second) == :returned(advice)
    } else {
      office.remove(researcher("raj"), vere)
      expect rita.send(returning) fails e and e.message.contains("has to wait")
      expect status_of(bo, second) == :waiting(2)
    }
  })
}
