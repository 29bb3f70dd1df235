// Each test plays a scene twice, changing only a secret, and fails if any route then sends an
// outsider something different. That includes routes that are added later.
import calls
import server/scenarios { TestClient, anonymous }
import server/two_worlds
import ../share/comparing { Features }
import ../share/design { Design }
import ./account { joined }
import ./applications
import ./decisions
import ./main { play }
import ./notes
import ./office
import ./office { apply, five_stars, proposal_for, researcher, stars, tower }
import ./people { invited }
import ./records { Advice, Proposal }
import ./shown { ShownApplication, ShownStage, ShownVerdict }

with scenarios

test "an applicant can't tell what another has applied for, even if it clashes with their own" {
  set_time_limit(5m)
  two_worlds.run(play, worlds => {
    (ann, bo) = (joined("ann"), joined("bo"))
    _ = worlds.secretly_either(
      owner: ann,
      outsiders: [bo, anonymous()],
      () => ann.post_call(Server.applications.file(proposal_for(stars, bearer: "Ann"))),
      () => ann.post_call(
        Server.applications.file(proposal_for(tower, bearer: "Amy", kept: Features {
          emblem: true,
        }))
      ),
    )

    for design in [stars, tower] { _ = bo.send(Server.search.look_up(design)) }
    _ = invited("cy")  // so that a visitor chooses a password
    id = apply(bo, stars)
    try_to_decide(bo, id)
    office.revise(bo, id, proposal_for(tower))
    office.withdraw(bo, apply(bo, stars))
    try_to_reach(
      bo,
      ann,
      ann.send(Server.applications.mine())[0].id,
      proposal_for(stars, bearer: "Ann"),
    )
  })
}

test "an applicant can't tell whether another has applied for a design that they were offered" {
  set_time_limit(5m)
  two_worlds.run(play, worlds => {
    (rita, ann, bo) = (researcher("rita"), joined("ann"), joined("bo"))
    _ = office.record(rita, "Vere", five_stars)
    (id, roses) = (apply(bo, stars), Design { ..stars, emblem: :rose })
    office.send_back(rita, id, "Try roses.", changes: [roses])
    _ = worlds.secretly_either(
      owner: ann,
      outsiders: [bo, anonymous()],
      () => ann.post_call(Server.applications.file(proposal_for(roses))),
      () => ann.post_call(Server.applications.file(proposal_for(tower))),
    )

    expect bo.send(Server.applications.offers(id)).map(it => it.too_close.size) == [0]
    office.send_offer(bo, id, roses)
    try_to_decide(bo, id)
    office.revise(bo, id, proposal_for(tower))
    office.withdraw(bo, id)
  })
}

// The ways in which a design can leave the line without being approved.
type Fate = returned | withdrawn | replaced | replaced_and_approved

const swords = Design {
  background: :green,
  pattern: :across,
  emblem: :sword,
  emblem_color: :black,
  count: 2,
}

test "an applicant can't tell what design of another's was returned, withdrawn or replaced" {
  set_time_limit(5m)
  fate = each(Fate.returned, :withdrawn, :replaced, :replaced_and_approved)
  two_worlds.run(play, worlds => {
    (rita, ann, bo) = (researcher("rita"), joined("ann"), joined("bo"))
    _ = worlds.secretly_either(
      owner: ann,
      outsiders: [bo, anonymous()],
      () => ann.post_call(Server.applications.file(Proposal {
        bearer: "Ann",
        statement: "Sailors.",
        design: stars,
      })),
      () => ann.post_call(Server.applications.file(Proposal {
        bearer: "Amy",
        statement: "Masons.",
        design: tower,
      })),
    )

    anns = copy ann.send(Server.applications.mine())[0].id
    match fate {
      :returned => office.send_back(rita, anns, "Not yet.")
      :withdrawn => office.withdraw(ann, anns)
      :replaced | :replaced_and_approved => office.revise(ann, anns, proposal_for(swords))
    }

    if fate is :replaced_and_approved { _ = office.approve(rita, anns) }
    try_to_reach(bo, ann, anns, Proposal { bearer: "Ann", statement: "Sailors.", design: stars })

    // The design is in nobody's way now, so what the office decides can't give it away either.
    _ = office.approve(rita, feel_around(bo))
  })
}

test "an applicant can't tell what advice or changes another was sent" {
  set_time_limit(5m)
  two_worlds.run(play, worlds => {
    (rita, ann, bo) = (researcher("rita"), joined("ann"), joined("bo"))
    _ = office.record(rita, "Vere", five_stars)
    anns = apply(ann, stars)
    seen = office.to_return(rita, anns)
    (roses, keys) = (Design { ..stars, emblem: :rose }, Design { ..stars, emblem: :key })
    _ = worlds.secretly_either(
      owner: ann,
      outsiders: [bo, anonymous()],
      () => rita.post_call(Server.decisions.return_with_advice(seen, Advice {
        text: "Try roses.",
        changes: [roses],
      })),
      () => rita.post_call(Server.decisions.return_with_advice(seen, Advice {
        text: "Keys?",
        changes: [keys, Design { ..stars, pattern: :across }],
      })),
    )

    try_to_reach(bo, ann, anns, proposal_for(stars))
    for design in [roses, keys] { _ = bo.send(Server.search.look_up(design)) }
    office.send_back(rita, feel_around(bo), "Try roses.", changes: [roses])
    _ = office.approve(rita, apply(bo, roses))
  })
}

test "an applicant can't tell the statement or the marks that came with another's granted arms" {
  set_time_limit(5m)
  two_worlds.run(play, worlds => {
    (rita, ann, bo) = (researcher("rita"), joined("ann"), joined("bo"))
    sailors = Proposal {
      ..proposal_for(swords, kept: Features { emblem: true }),
      statement: "Sailors.",
    }

    _ = worlds.secretly_either(
      owner: ann,
      outsiders: [bo, anonymous()],
      () => ann.post_call(Server.applications.file(sailors)),
      () => ann.post_call(Server.applications.file(proposal_for(swords))),
    )

    anns = copy ann.send(Server.applications.mine())[0].id
    _ = office.approve(rita, anns)
    try_to_reach(bo, ann, anns, sailors)
  })
}

test "an applicant can't tell that the office has made a note on their application" {
  set_time_limit(5m)
  two_worlds.run(play, worlds => {
    (rita, ann) = (researcher("rita"), joined("ann"))
    id = apply(ann, stars)
    _ = worlds.secretly(
      owner: rita,
      outsiders: [ann, anonymous()],
      () => rita.post_call(Server.notes.add(id, "A doubtful claim.")),
    )
    try_to_decide(ann, id)
    roses = Design { ..stars, emblem: :rose }
    _ = office.record(rita, "Vere", five_stars)
    office.send_back(rita, id, "Try roses.", changes: [roses])
    office.send_offer(ann, id, roses)
    office.revise(ann, id, proposal_for(tower))
    office.withdraw(ann, id)
  })
}

// Tries both designs in each way that an applicant can, and returns an application for `stars`
// that's left waiting.
fn feel_around(applicant: TestClient) -> Text {
  for design in [stars, tower] {
    _ = (
      applicant.send(Server.search.look_up(design)),
      applicant.send(Server.search.in_register(design)),
    )
  }

  id = apply(applicant, stars)
  try_to_decide(applicant, id)
  office.revise(applicant, id, proposal_for(tower))
  office.withdraw(applicant, id)
  apply(applicant, stars)
}

// A refusal mustn't say whether a guess at someone else's application was right.
fn try_to_reach(outsider: TestClient, owner: TestClient, id: Str, guess: Proposal) {
  since = owner.send(Server.applications.one(id)).summary.since
  expect outsider.send(Server.applications.one(id)) fails e and e.kind is :not_found
  expect outsider.send(Server.applications.offers(id)) fails e and e.kind is :not_found
  revision = Server.applications.revise(
    calls.Seen.of(ShownStage { id, since }),
    calls.Edit.of(guess, proposal_for(tower)),
  )
  expect outsider.send(revision) fails e and e.kind is :not_found
  offer = Server.applications.send_offer(calls.Seen.of(ShownStage { id, since }), Design {
    ..stars,
    emblem: :rose,
  })

  expect outsider.send(offer) fails e and e.kind is :not_found
  withdrawal =
    Server.applications.withdraw(calls.Seen.of(ShownApplication { id, proposal: guess, since }))

  expect outsider.send(withdrawal) fails e and e.kind is :not_found
  seen = calls.Seen.of(ShownApplication { id, proposal: guess, since })
  expect_forbidden(outsider, seen)
}

// A refusal mustn't say what a decision would have run into.
fn try_to_decide(applicant: TestClient, id: Str) {
  summary = applicant.send(Server.applications.one(id)).summary
  seen = calls.Seen.of(ShownApplication { id, proposal: summary.proposal, since: summary.since })
  expect_forbidden(applicant, seen)
}

fn expect_forbidden(applicant: TestClient, seen: calls.Seen<ShownApplication>) {
  expect applicant.send(Server.decisions.approve(seen)) fails e and e.kind is :forbidden
  for is_clear in [true, false] {
    verdict = calls.Seen.of(ShownVerdict { filing: seen.value, is_clear })
    returning = Server.decisions.return_with_advice(verdict, Advice { text: "No.", changes: [] })
    expect applicant.send(returning) fails e and e.kind is :forbidden
  }
}
