// What applicants do. Nothing here reads anyone else's application, so no reply or refusal can give
// one away.
import calls { Edit, Seen }
import server/backend { Tx, User }
import ../share/design { Design }
import ./access
import ./access { Case }
import ./findings { Rival }
import ./line
import ./progress
import ./progress { Event, Summary }
import ./records { Application, full_history, most_applications, Proposal, Stage }
import ./roles { Role }
import ./search
import ./shown { ShownApplication, ShownStage }
import ./state { State }

pub data OwnApplication { summary: Summary, events: List<Event> }

// A design that came with advice. It's still free if nothing is too close.
pub data Offer { key design: Design, too_close: List<Rival> }

// Gives the newest first.
export query mine(user: User, db: State) -> List<Summary> {
  claim succeeds and every summary in result {
    db.applications.row(summary.id)?.owner == user.id
      and db.application(summary.id)?.proposal == summary.proposal
  }

  access.own_cases(db, user).map(case => progress.summary(db, case)).reversed()
}

export query one(user: User, db: State, id: Text) -> OwnApplication {
  OwnApplication {
    summary: progress.summary(db, access.own_case(db, user, id)),
    events: progress.events(db, access.own_history(db, user, id)),
  }
}

// These go by the register alone. Each was clear of the line when it was offered, so to call one
// taken on that account would tell what has been applied for since.
export query offers(user: User, db: State, id: Text) -> List<Offer> {
  claim succeeds == (db.applications.row(id)?.owner == user.id)

  // It lists the present advice's designs, whether they're free or taken.
  claim if succeeds and db.application(id) is some(application) {
    if application.stage is :returned(advice) {
      result.map(it => it.design) == advice.changes
    } else {
      result.is_empty()
    }
  }

  // One is called taken just when it is, and names just the arms that it's too close to.
  claim if succeeds {
    every offer in result {
      offer.too_close.is_empty() == db.is_clear_of_register(offer.design) and every rival: Rival {
        offer.too_close.has(rival) == search.is_recorded_near(db, offer.design, rival)
      }
    }
  }

  offered_designs(access.own_case(db, user, id).application.stage).map(design => {
    Offer { design, too_close: search.too_close_in_register(db, design) }
  })
}

fn offered_designs(stage: Stage) -> List<Design> {
  if stage is :returned(advice) { advice.changes } else { [] }
}

// Returns the new application's id.
export mutation file(_user: User, edit db: State, edit tx: Tx, proposal: Proposal) -> Text {
  // Nothing that's recorded, or that others have applied for, can stop an applicant from filing.
  claim succeeds
    == (is_applicant(old tx)
      and (old db).applications.count_by(it => it.applicant, old tx.user_id) < most_applications)

  claim if succeeds {
    db.application(result)
        == Application { proposal, stage: :waiting(old db.last_place + 1), since: old tx.now }
      and db.applications.differs_only_at(old db.applications, result)
  }

  access.check_may_apply(tx)
  if db.applications.count_by(it => it.applicant, tx.user_id) >= most_applications {
    fail calls.invalid(
      "You've filed {most_applications} applications, which is the most that one account can."
    )
  }

  line.join(edit db, edit tx, proposal)
}

// Priority belongs to the design, so a new one goes to the back, while new wording or new marks
// keep their place. A returned application has no place to keep.
export mutation revise(
  user: User,
  edit db: State,
  edit tx: Tx,
  seen: Seen<ShownStage>,
  change: Edit<Proposal>,
) -> Proposal {
  claim succeeds
    == (is_applicant(old tx)
      and open_application(old db, user, seen.value.id, seen.value.since) is some(was)
      and change.over(was.proposal) returns revised
      and (was.stage is :waiting(_) and revised.design == was.proposal.design
        or (old db).history.count_under(seen.value.id) < full_history))

  claim if succeeds and (old db).application(seen.value.id) is some(was) {
    change.over(was.proposal) == result
      and db.application(seen.value.id)
        == if was.stage is :waiting(_) and result.design == was.proposal.design {
          Application { ..was, proposal: result }
        } else {
          Application {
            proposal: result,
            stage: :waiting(old db.last_place + 1),
            since: old tx.now,
          }
        }
  }

  claim db.applications.differs_only_at(old db.applications, seen.value.id)

  access.check_may_apply(tx)
  var case = access.own_case(db, user, seen.value.id)
  check_is_open(case.application.stage)
  proposal = change.over(case.application.proposal)
  check_has_not_moved(seen, case)
  keeps_place =
    case.application.stage is :waiting(_) and proposal.design == case.application.proposal.design
  case.application.proposal = proposal
  if keeps_place { line.save(edit db, case) } else { send_again(edit db, edit tx, case) }
  proposal
}

// Revises a returned application to one of the designs that came with its advice.
export mutation send_offer(
  user: User,
  edit db: State,
  edit tx: Tx,
  seen: Seen<ShownStage>,
  design: Design,
) {
  claim succeeds
    == (is_applicant(old tx)
      and open_application(old db, user, seen.value.id, seen.value.since) is some(was)
      and was.stage is :returned(advice)
      and advice.changes.has(design)
      and (old db).is_clear_of_register(design)
      and (old db).history.count_under(seen.value.id) < full_history)

  claim if succeeds and (old db).application(seen.value.id) is some(was) {
    db.application(seen.value.id) == Application {
      proposal: Proposal { ..was.proposal, design },
      stage: :waiting(old db.last_place + 1),
      since: old tx.now,
    }
  }

  claim db.applications.differs_only_at(old db.applications, seen.value.id)

  // A press never replaces a design that's in line, and so never costs anyone a place.
  claim if (old db).place_of(seen.value.id) is not none { fails }

  access.check_may_apply(tx)
  var case = access.own_case(db, user, seen.value.id)
  check_is_open(case.application.stage)
  check_has_not_moved(seen, case)
  if not offered_designs(case.application.stage).has(design) {
    fail calls.invalid("The office's advice doesn't offer that design.")
  }

  if search.too_close_in_register(db, design).first() is some(closest) {
    fail calls.invalid(
      "That design has been taken, so nothing was sent. It's too close to the arms of {closest.bearer}."
    )
  }

  case.application.proposal.design = design
  send_again(edit db, edit tx, case)
}

fn send_again(edit db: State, edit tx: Tx, take case: Case) {
  if db.history.count_under(case.id) >= full_history {
    fail calls.invalid("This application has been revised too often. File a new one instead.")
  }

  stage = line.take_last_place(edit db)
  line.move(edit db, edit tx, case, stage)
}

export mutation withdraw(user: User, edit db: State, edit tx: Tx, seen: Seen<ShownApplication>) {
  claim succeeds
    == (open_application(old db, user, seen.value.id, seen.value.since)?.proposal
      == seen.value.proposal)
  claim if succeeds {
    db.application(seen.value.id)
      == Application { proposal: seen.value.proposal, stage: :withdrawn, since: old tx.now }
  }

  claim db.applications.differs_only_at(old db.applications, seen.value.id)

  case = access.own_case(db, user, seen.value.id)
  check_is_open(case.application.stage)
  Application { proposal, since, .. } = case.application
  seen.check_unchanged(ShownApplication { id: case.id, proposal, since })
  line.move(edit db, edit tx, case, :withdrawn)
}

fn check_has_not_moved(seen: Seen<ShownStage>, case: Case) {
  seen.check_unchanged(
    ShownStage { id: case.id, since: case.application.since },
    message: "This application has moved since you saw it. Look it over again.",
  )
}

fn check_is_open(stage: Stage) {
  match stage {
    :waiting(_) | :returned(_) => {}
    :approved(_) =>
      fail calls.invalid("This application has been approved, so it can't be changed.")
    :withdrawn => fail calls.invalid("This application has been withdrawn.")
  }
}

// ## For the claims

// The caller was outside the office when their request arrived, and still is.
spec fn is_applicant(tx: Tx) -> Bool {
  tx.role < Role.researcher.rank()
    and (if tx.members.get(tx.user_id) is some(member) { member.role < Role.researcher.rank() })
}

// The application, if it's the user's own, is waiting or has been returned, and
// hasn't moved since they saw it.
spec fn open_application(db: State, user: User, id: Str, since: Moment) -> Application? {
  application = try db.application(id)
  if application.since != since { return none }
  if db.applications.row(id)?.owner == user.id and application.stage is :waiting(_) | :returned(_) {
    application
  } else {
    none
  }
}
