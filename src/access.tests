import server/access_test { Customer }
import server/scenarios { anonymous }
import server/two_worlds
import ../share/design { Color, Design, Emblem, Pattern }
import ./account { joined, signed_in }
import ./main { play }
import ./office
import ./office { apply, five_stars, record, stars, tower }
import ./people { invited }
import ./records { Advice }
import ./roles { Role }
import ./decisions
import ./applications
import ./cases

// This fails if a user can see or change what's another's, or use what's only for the office. It
// finds each export by itself, and lists only those that are meant to be shared.
test "each route keeps users apart" with scenarios {
  set_time_limit(5m)
  access_test.run(play, set_up_users, [
    :shared("/_calls/account/join"),
    :shared("/_calls/reset/*"),
    :shared("/_calls/search/*"),
    :shared("/_calls/register/list"),
    :shared("/_calls/register/entry"),
  ])
}

// The test above lets a `:shared` route send anything. This one plays a scene twice, changing only
// a secret, and fails if any route then sends an outsider something different.
test "only staff can tell what a member's email address is" with scenarios {
  set_time_limit(5m)
  two_worlds.run(play, worlds => {
    (admin, (bo, _)) = (signed_in("admin"), invited("bo"))
    _ = worlds.secretly_either(
      owner: admin,
      outsiders: [bo, anonymous()],
      () => admin.post_call(Server.people.invite("Ann", "ann@example.com", :applicant)),
      () => admin.post_call(Server.people.invite("Ann", "amy@example.com", :applicant)),
    )

    // The test can't make up arguments for these.
    id = apply(bo, tower)
    office.revise(bo, id, office.proposal_for(stars))
    (application, verdict) = (office.to_approve(admin, id), office.to_return(admin, id))
    (withdrawal, advice) = (office.to_withdraw(bo, id), Advice { text: "No.", changes: [] })
    for outsider in [bo, anonymous()] {
      _ = outsider.post_call(Server.decisions.approve(application))
      _ = outsider.post_call(Server.decisions.return_with_advice(verdict, advice))
      _ = outsider.post_call(Server.applications.withdraw(withdrawal))
    }

    _ = record(admin, "Vere", five_stars)
    (advised, roses) = (apply(bo, stars), Design { ..stars, emblem: :rose })
    office.send_back(admin, advised, "Try roses.", changes: [roses])
    offer = Server.applications.send_offer(office.to_revise(bo, advised), roses)
    for outsider in [bo, anonymous()] { _ = outsider.post_call(offer) }
  })
}

// List what a lower role may use after `except`, so that a route that's added later is refused too.
const only_for_registrars = """
  /_calls/standard/set /_calls/people/* except /_calls/people/list /_calls/people/invite
  /_calls/people/withdraw /_calls/people/set_disabled
  """

// This is called for each of two users, on one server. If the test can't make an export work, it
// prints a line to add here, and a release waits for that.
fn set_up_users(name: Str) -> Customer {
  (user, signed_out, admin) = (joined(name), joined("old-{name}"), signed_in("admin"))
  expect signed_out.post("/_calls/sign_out", "").status() == 204
  ((clerk, _), (leaver, leaver_id)) =
    (invited("clerk-{name}", :researcher), invited("left-{name}", :researcher))
  (_, hired_id) = invited("hired-{name}")
  for role in [Role.researcher, :registrar, :applicant] {
    admin.send(Server.people.set_role(hired_id, role))
  }

  _ = record(clerk, "House of {name}", stars)
  office.revise(user, apply(user, stars), office.proposal_for(tower, bearer: "The {name} family"))
  office.withdraw(user, apply(user, stars))
  office.send_back(clerk, apply(user, stars), "Think again, {name}.")

  advised = apply(user, stars)
  found = clerk.send(Server.cases.file(advised)).findings else panic("it's waiting")
  offered = found.suggestions.changes[0]
  office.send_back(clerk, advised, "Try this, {name}.", changes: [offered])
  office.send_offer(user, advised, offered)

  // Each user is granted arms, which have to be clear of the other's.
  granted = Design { ..stars, background: :green, pattern: :across }
  other = Design { ..granted, emblem: :sword, count: 6 }
  _ = office.approve(clerk, apply(user, if name == access_test.names[0] { granted } else { other }))

  // The test can't make up a valid design by itself, so it's shown each choice of each feature.
  for index, background in Color.all {
    design = Design { ..tower, background, emblem_color: Color.all[(index + 1) % Color.all.size] }
    office.revise(user, apply(user, stars), office.proposal_for(design))
  }

  for index, emblem in Emblem.all {
    design = Design { ..tower, emblem, pattern: Pattern.all[index % Pattern.all.size] }
    office.revise(user, apply(user, stars), office.proposal_for(design))
    _ = (apply(user, design), record(clerk, "Kin of {name}", design))
  }

  Customer {
    people: [user],
    staff: [copy admin, copy clerk],  // They may see every user's data.
    staff_only: [
      "/_calls/people/*", "/_calls/cases/*", "/_calls/standard/*", "/_calls/notes/*",
      "/_calls/decisions/*", "/_calls/register/enter", "/_calls/register/existing_arms",
      "/_calls/register/correct", "/_calls/register/remove", "/_calls/register_history/*",
      "/_calls/account/check_in_office",
    ],
    refused: [(signed_out, "/_calls/account/me"), (clerk, only_for_registrars)],
    leavers: [(leaver, admin.new_call(Server.people.set_disabled(leaver_id, true)))],
  }
}
