import tasks
import test_tabs { css, open_tab }
import server/scenarios
import server/scenarios { TestClient, anonymous, checkpoint }
import ./account { mailed_code, signed_in }
import ./main { make_researcher_unchecked, play }
import ./office
import ./office { apply, proposal_for, researcher, stars, tower }
import ./people
import ./reset
import ./roles { Role }
import ./applications

// Returns someone whom the admin has invited, and their account's id.
pub fn invited(name: Str, role: Role = :applicant) -> (TestClient, Text) {
  (admin, since) = (signed_in("admin"), checkpoint())
  admin.send(Server.people.invite(name, "{name}@example.com", role))
  anonymous().send(Server.reset.set_password(mailed_code(name, since), "a-password"))
  (signed_in(name), id_of(admin, name))
}

fn id_of(staff: TestClient, name: Str) -> Text {
  everyone = staff.send(Server.people.list())
  copy (everyone.first_where(it => it.email == "{name}@example.com") else panic("not listed")).id
}

test "an admin invites someone as staff, demotes them, and disables them"
    with scenarios, test_tabs {
  play(() => {
    (office, since) = (signed_in("admin").open_tab("/account"), checkpoint())
    office.click("People")
    office.type("Their name", "ann")
    office.type("Their email", "ann@example.com")
    office.type("Their role", "researcher")
    office.click("Invite")
    anonymous().send(Server.reset.set_password(mailed_code("ann", since), "a-password"))

    ann = signed_in("ann")
    expect ann.send(Server.people.list()).size == 2
    office.click("Make ann@example.com applicant")
    expect ann.send(Server.people.list()) fails e and e.kind is :forbidden
    office.click("Disable ann@example.com")
    expect ann.send(Server.people.list()) fails e and e.kind is :signed_out
  })
}

test "staff can't give a role, or change their equals or an admin" with scenarios {
  play(() => {
    ((ann, _), _) = (invited("ann", :researcher), invited("bo", :researcher))
    inviting = Server.people.invite("cy", "cy@example.com", :researcher)
    expect ann.send(inviting) fails e and e.kind is :forbidden
    for person in ann.send(Server.people.list()) {
      expect ann.send(Server.people.set_disabled(person.id, true)) fails e and e.kind is :forbidden
    }
  })
}

test "an admin can disable another, even the first, but not themselves" with scenarios {
  play(() => {
    ((ann, ann_id), first) = (invited("ann", :registrar), signed_in("admin"))
    ann.send(Server.people.set_disabled(id_of(ann, "admin"), true))
    expect first.send(Server.people.list()) fails e and e.kind is :signed_out
    expect ann.send(Server.people.set_disabled(ann_id, true)) fails e and e.kind is :forbidden
  })
}

fn role_of(staff: TestClient, id: Str) -> Role? {
  staff.send(Server.people.list()).first_where(it => it.id == id)?.role
}

test "an applicant only joins the office once their applications are approved or withdrawn"
    with scenarios {
  play(() => {
    (admin, rita, role) =
      (signed_in("admin"), researcher("rita"), each(Role.researcher, :registrar))
    ((ann, ann_id), (bo, bo_id)) = (invited("ann"), invited("bo"))
    (anns, bos) = (apply(ann, tower), apply(bo, stars))
    office.withdraw(bo, apply(bo, stars))
    promotion = Server.people.set_role(bo_id, role)
    expect admin.send(promotion) fails e and e.message.contains("decided or withdrawn first")
    office.send_back(rita, bos, "Not yet.")
    expect admin.send(promotion) fails e and e.message.contains("decided or withdrawn first")
    expect role_of(admin, bo_id) == :applicant

    office.withdraw(bo, bos)
    admin.send(promotion)
    _ = office.approve(rita, anns)
    admin.send(Server.people.set_role(ann_id, role))
    expect role_of(admin, bo_id) == role and role_of(admin, ann_id) == role
  })
}

test "a registrar is told why an applicant can't join the office yet" with scenarios, test_tabs {
  play(() => {
    (admin, (bo, bo_id)) = (signed_in("admin"), invited("bo"))
    _ = apply(bo, stars)
    tab = admin.open_tab("/people")
    tab.click("Make bo@example.com researcher")
    expect tab.has_text(css("body"), "decided or withdrawn first")
    expect role_of(admin, bo_id) == :applicant
  })
}

test "someone who is already in the office with an open application keeps their role"
    with scenarios {
  play(() => {
    (admin, (bo, bo_id)) = (signed_in("admin"), invited("bo"))
    _ = apply(bo, stars)
    make_researcher_unchecked(bo_id)
    expect role_of(admin, bo_id) == :researcher

    // They can move within the office, but once they've left it they're like any applicant.
    for role in [Role.registrar, :researcher, :applicant] {
      admin.send(Server.people.set_role(bo_id, role))
    }

    expect admin.send(Server.people.set_role(bo_id, :researcher)) fails e and e.kind is :invalid
  })
}

test "an invitation doesn't bring an applicant into the office either" with scenarios {
  play(() => {
    (admin, (bo, bo_id)) = (signed_in("admin"), invited("bo"))
    _ = apply(bo, stars)
    expect admin.send(Server.people.invite("bo", "bo@example.com", :researcher)) fails _
    expect role_of(admin, bo_id) == :applicant
  })
}

// With a slow request, Cy is signed in as an applicant, and the filing is only saved later.
test "if someone files just as they're given a role, exactly one of the two goes through"
    with scenarios {
  play(() => {
    (admin, (cy, cy_id)) = (signed_in("admin"), invited("cy"))
    (filing_time, role_delay) = each((0s, 0s), (0s, 1s), (2s, 1s))
    simulate(only: [], () => {
      replies = tasks.map_index(2, i => if i == 0 {
        cy.with_slow_body(filing_time).post_call(Server.applications.file(proposal_for(stars)))
      } else {
        scenarios.wait(role_delay)
        admin.post_call(Server.people.set_role(cy_id, :researcher))
      })

      has_filed = replies[0].status() == 200
      expect replies.map(it => it.status()) == if has_filed { [200, 400] } else { [403, 200] }
      expect role_of(admin, cy_id) == if has_filed { Role.applicant } else { Role.researcher }
      expect cy.send(Server.applications.mine()).is_empty() != has_filed
    })
  })
}
