// What the office reads about applications.
import server/backend { Staff }
import ../share/comparing
import ../share/design { Design }
import ../share/statuses { ShortStatus }
import ./access
import ./account
import ./findings { Findings }
import ./progress
import ./progress { Event, Summary }
import ./search
import ./state { State }

// How many designs a waiting application is too close to.
pub data Obstacles { recorded: Int, ahead: Int }

// The list has every application, so it leaves their statements and advice to their files.
pub data ListedCase {
  key id: Text,
  bearer: Text,
  design: Design,
  applicant: Text,
  status: ShortStatus,
  since: Moment,
  obstacles: Obstacles?,
}

// Only a waiting application has findings.
pub data CaseFile {
  summary: Summary,
  applicant: Text,
  is_own: Bool,
  events: List<Event>,
  findings: Findings?,
  must_wait: Bool,
}

// Gives the line in order, and then the other applications, newest first.
export query list(staff: Staff, db: State) -> List<ListedCase> {
  recorded = search.recorded_designs(db)
  line = access.line(db, staff)
  waiting = line.map(it => it.design)
  var listed = List<ListedCase>()
  for index, in_line in line {
    obstacles = Obstacles {
      recorded: comparing.count_too_close(waiting[index], recorded, db.standard),
      ahead: comparing.count_too_close(waiting[index], waiting[..index], db.standard),
    }

    case = access.case(db, staff, in_line.id)
    listed.push(listed_case(db, case, :waiting(index + 1), obstacles))
  }

  for id in db.applications.all().reversed().keys() {
    case = access.case(db, staff, id)
    if case.application.stage is :waiting(_) { continue }
    status = progress.status_at(db, case.application.stage)
    listed.push(listed_case(db, case, status.short(), none))
  }

  listed
}

fn listed_case(
  db: State,
  case: access.Case,
  status: ShortStatus,
  obstacles: Obstacles?,
) -> ListedCase {
  ListedCase {
    id: case.id,
    bearer: case.application.proposal.bearer,
    design: case.application.proposal.design,
    applicant: account.name_of(db, case.applicant_id),
    status,
    since: case.application.since,
    obstacles,
  }
}

export query file(staff: Staff, db: State, id: Text) -> CaseFile {
  case = access.case(db, staff, id)
  findings = search.findings_for(db, staff, id)
  CaseFile {
    summary: progress.summary(db, case),
    applicant: account.name_of(db, case.applicant_id),
    is_own: case.applicant_id == staff.id,
    events: progress.events(db, access.history(db, staff, id)),
    findings,
    must_wait: findings is some(found) and found.must_wait(),
  }
}
