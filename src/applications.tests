import server/scenarios { anonymous, kill, start }
import ./account { joined }
import ./main { play }
import ./office { apply, proposal_for, researcher, stars, status_of, tower }

with scenarios

test "applications wait in the order that they came, and each applicant sees only their own" {
  play(() => {
    (ann, bo) = (joined("ann"), joined("bo"))
    (first, second, third) = (apply(ann, stars), apply(bo, stars), apply(ann, tower))
    expect status_of(ann, first) == :waiting(1) and status_of(bo, second) == :waiting(2)
    expect ann.send(Server.applications.mine()).map(it => it.id) == [third, first]
    expect bo.send(Server.applications.one(first)) fails e and e.kind is :not_found
    expect anonymous().send(Server.applications.one(first)) fails e and e.kind is :signed_out
  })
}

test "the office's own people can't apply" {
  play(() => {
    expect apply(researcher("rita"), stars) fails e and e.message.contains("work in the office")
  })
}

test "an application is filed once, even if it's sent again after the server is killed" {
  play(() => {
    ann = joined("ann")
    same_call = ann.with_header("idempotency-key", "k1")
    _ = simulate(() => same_call.post_call(Server.applications.file(proposal_for(stars))))
    kill()
    start([])
    id = apply(same_call, stars)
    expect ann.send(Server.applications.mine()).size == 1 and status_of(ann, id) == :waiting(1)
  })
}
