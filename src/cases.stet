// What the office reads about applications.
import server/backend { Staff }
import ../share/comparing
import ./access
import ./account
import ./findings { Findings }
import ./progress
import ./progress { Event, Summary }
import ./search
import ./state { State }

// How many designs a waiting application is too close to.
pub data Obstacles { recorded: Int, ahead: Int }

pub data ListedCase { summary: Summary, applicant: Text, obstacles: Obstacles? }

// Only a waiting application has findings.
pub data CaseFile {
  summary: Summary,
  applicant: Text,
  is_own: Bool,
  events: List<Event>,
  findings: Findings?,
  must_wait: Bool,
}

// Gives the line in order, and then the other applications, newest first.
export query list(staff: Staff, db: State) -> List<ListedCase> {
  recorded = search.recorded_designs(db)
  line = access.line(db, staff)
  waiting = line.map(case => case.application.proposal.design)
  var listed = List<ListedCase>()
  for index, case in line {
    obstacles = Obstacles {
      recorded: comparing.count_too_close(waiting[index], recorded, db.standard),
      ahead: comparing.count_too_close(waiting[index], waiting[..index], db.standard),
    }

    listed.push(listed_case(db, case, obstacles))
  }

  for case in reverse access.all_cases(db, staff) {
    if case.application.stage is not :waiting(_) { listed.push(listed_case(db, case, none)) }
  }

  listed
}

fn listed_case(db: State, case: access.Case, obstacles: Obstacles?) -> ListedCase {
  ListedCase {
    summary: progress.summary(db, case),
    applicant: account.name_of(db, case.applicant_id),
    obstacles,
  }
}

export query file(staff: Staff, db: State, id: Text) -> CaseFile {
  case = access.case(db, staff, id)
  findings = search.findings_for(db, staff, id)
  CaseFile {
    summary: progress.summary(db, case),
    applicant: account.name_of(db, case.applicant_id),
    is_own: case.applicant_id == staff.id,
    events: progress.events(db, access.history(db, staff, id)),
    findings,
    must_wait: findings is some(found) and found.must_wait(),
  }
}
