// Proves that an applicant can't use the search desk to feel out someone else's design. Nothing
// calls this. privacy.tests tries every other route.
import server/backend { User }
import server/private_rows { Private }
import ../share/design { Design }
import ./findings { Findings }
import ./records { Application }
import ./roles { Role }
import ./search
import ./state { State }

// Whatever is added to the applications, or put in place of one, an applicant's search finds just
// what it did before.
pub fn search_ignores_applications(
  edit db: State,
  user: User,
  tried: Design,
  id: Text,
  secret: Private<Application>,
) -> Bool fails nothing {
  claim result

  if user.role >= Role.researcher.rank() { return true }
  before = searches(db, user, tried)
  db.applications.put(id, secret)
  before is not none and before == searches(db, user, tried)
}

// Returns none for a refusal, which could give a secret away too.
fn searches(db: State, user: User, tried: Design) -> (Findings, Findings)? {
  (search.look_up(user, db, tried), search.in_register(user, db, tried)) catch _ { return none }
}
