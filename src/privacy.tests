// Each test plays a scene twice, changing only a secret, and fails if any route then sends an
// outsider something different. That includes routes that are added later.
import calls
import server/scenarios { TestClient, anonymous }
import server/two_worlds
import ./account { joined }
import ./applications
import ./decisions
import ./main { play }
import ./notes
import ./office
import ./office { apply, proposal_for, researcher, stars, tower }
import ./records { Advice }

with scenarios

test "an applicant can't tell what another has applied for, even if it clashes with their own" {
  set_time_limit(5m)
  two_worlds.run(play, worlds => {
    (ann, bo) = (joined("ann"), joined("bo"))
    _ = worlds.secretly_either(
      owner: ann,
      outsiders: [bo, anonymous()],
      () => ann.post_call(Server.applications.file(proposal_for(stars, bearer: "Ann"))),
      () => ann.post_call(Server.applications.file(proposal_for(tower, bearer: "Amy"))),
    )

    for design in [stars, tower] { _ = bo.send(Server.search.look_up(design)) }
    id = apply(bo, stars)
    try_to_decide(bo, id)
    office.revise(bo, id, proposal_for(tower))
    office.withdraw(bo, apply(bo, stars))
  })
}

test "an applicant can't tell that the office has made a note on their application" {
  set_time_limit(5m)
  two_worlds.run(play, worlds => {
    (rita, ann) = (researcher("rita"), joined("ann"))
    id = apply(ann, stars)
    _ = worlds.secretly(
      owner: rita,
      outsiders: [ann, anonymous()],
      () => rita.post_call(Server.notes.add(id, "A doubtful claim.")),
    )
    try_to_decide(ann, id)
    office.withdraw(ann, id)
  })
}

// A refusal mustn't say what a decision would have run into.
fn try_to_decide(applicant: TestClient, id: Str) {
  summary = applicant.send(Server.applications.one(id)).summary
  seen = calls.Seen.of(decisions.Filing { id, proposal: summary.proposal, since: summary.since })
  expect applicant.send(Server.decisions.approve(seen)) fails e and e.kind is :forbidden
  returning = Server.decisions.return_with_advice(seen, Advice { text: "No.", changes: [] })
  expect applicant.send(returning) fails e and e.kind is :forbidden
}
