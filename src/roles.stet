// Each account has one role, which is saved as its rank (`user.role`). An export that takes `Staff`
// in place of `User` refuses anyone below a researcher.
import calls

pub table Role | label: Str {
  applicant    | "Applicant"
  researcher   | "Researcher"
  registrar    | "Registrar"
}

// The gap is for roles that are added later, since a saved rank can't change its meaning.
pub table Role.rank(self) -> Int {
  :applicant  => 0
  :researcher => 1
  :registrar  => 5
}

pub fn with_rank(rank: Int) -> Role {
  Role.all.filter(role => role.rank() <= rank).max_by(role => role.rank()) else :applicant
}

pub fn is_in_office(rank: Int) -> Bool { rank >= Role.researcher.rank() }

// The rules and the mutations both ask `is_in_office`, so only this would notice a mistake in it.
pub proof fn only_applicants_are_outside_the_office(role: Role) {
  claim is_in_office(role.rank()) == (role is not :applicant)
}

pub fn check_is_registrar(rank: Int) {
  if rank < Role.registrar.rank() { fail calls.forbidden("Only a registrar can do that.") }
}
