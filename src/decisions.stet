// A researcher's decisions. Changes take effect one at a time, so what's checked here is still true
// when it's saved, however many researchers press Approve at once.
import calls { Seen }
import server/backend { Staff, Tx }
import ../share/comparing
import ../share/design { Design }
import ../share/refusals { changed_elsewhere }
import ./access
import ./access { Case, InLine }
import ./decision_mail
import ./line
import ./records { Advice, Application, Entry, Proposal }
import ./search
import ./shown { ShownApplication, ShownVerdict }
import ./state { State }

// Returns the number of the new entry in the register.
export mutation approve(
  staff: Staff,
  edit db: State,
  edit tx: Tx,
  seen: Seen<ShownApplication>,
) -> Int {
  // The rules would all hold if nothing were ever approved, so this says exactly when it goes
  // through.
  claim succeeds
    == (may_decide(old db, old tx.user_id, seen.value)
      and (old db).is_clear_of_register(seen.value.proposal.design)
      and (old db).has_priority(seen.value.id))

  // What's granted is what the researcher saw.
  claim if succeeds {
    db.application(seen.value.id) == Application {
      proposal: seen.value.proposal,
      stage: :approved(result),
      since: old tx.now,
    }
      and db.register.row(result) == Entry {
        bearer: seen.value.proposal.bearer,
        design: seen.value.proposal.design,
        origin: :granted(seen.value.id),
        recorded_at: old tx.now,
      }
  }

  // It decides nothing else, and leaves the rest of the register as it was.
  claim db.applications.differs_only_at(old db.applications, seen.value.id)
  claim if succeeds {
    (old db).register.row(result) is none and db.register.differs_only_at(old db.register, result)
  }

  (case, place) = undecided_case(db, staff, tx, seen)
  Proposal { bearer, design, .. } = case.application.proposal
  check_clear_of_register(db, design)
  check_has_priority(access.line(db, staff), design, place, db.standard)

  db.last_entry += 1
  number = db.last_entry
  db.register.insert(number, Entry {
    bearer,
    design,
    origin: :granted(case.id),
    recorded_at: tx.now,
  })

  line.move(edit db, edit tx, case, :approved(number))
  decision_mail.queue(edit tx, case.applicant_id, case.id)
  number
}

export mutation return_with_advice(
  staff: Staff,
  edit db: State,
  edit tx: Tx,
  seen: Seen<ShownVerdict>,
  advice: Advice,
) {
  // It goes through unless the application has to wait, the researcher's screen is behind, or one
  // of the offers is unfit.
  claim succeeds
    == (may_decide(old db, old tx.user_id, seen.value.filing)
      and ((old db).has_priority(seen.value.filing.id)
        or not (old db).is_clear_of_register(seen.value.filing.proposal.design))
      and seen.value.is_clear == is_approvable(old db, seen.value.filing)
      and every offered in advice.changes {
        is_worth_offering(old db, seen.value.filing, offered)
          and advice.changes.count(it => it == offered) == 1
      })

  claim if succeeds {
    db.application(seen.value.filing.id) == Application {
      proposal: seen.value.filing.proposal,
      stage: :returned(advice),
      since: old tx.now,
    }
  }

  claim db.applications.differs_only_at(old db.applications, seen.value.filing.id)

  // Nobody is offered a design that gives up what they came for.
  claim if succeeds {
    every offered in advice.changes {
      comparing.keeps(seen.value.filing.proposal.kept, seen.value.filing.proposal.design, offered)
    }
  }

  // Nobody is told to change a design that their own search would call clear.
  claim if succeeds and not advice.changes.is_empty() {
    not (old db).is_clear_of_register(seen.value.filing.proposal.design)
  }

  (case, _) = undecided_case(db, staff, tx, Seen.of(seen.value.filing))
  found = search.findings_for(db, staff, case.id) else panic("it's waiting")
  if found.must_wait() {
    fail calls.invalid(
      "This has to wait. Only an earlier application is in its way, and a return would give away that design."
    )
  }

  seen.check_unchanged(
    ShownVerdict { ..seen.value, is_clear: found.too_close.is_empty() },
    message: "The search's verdict has changed since you saw it. Look it over again.",
  )
  if not advice.changes.all(offered => found.suggestions.changes.has(offered)) {
    fail calls.invalid(
      "One of the changes that you chose isn't among this file's suggestions now. Choose again."
    ).with_code(changed_elsewhere)
  }

  if advice.changes.any(offered => advice.changes.count(it => it == offered) != 1) {
    fail calls.invalid("Offer each change just once.")
  }

  line.move(edit db, edit tx, case, :returned(advice))
  decision_mail.queue(edit tx, case.applicant_id, case.id)
}

// Returns the application and its place, if it's still waiting just as the researcher saw it.
fn undecided_case(db: State, staff: Staff, tx: Tx, seen: Seen<ShownApplication>) -> (Case, Int) {
  case = access.case_to_decide(db, staff, tx, seen.value.id)
  place = match case.application.stage {
    :waiting(place) => place
    :returned(_) => fail calls.invalid("This application has already been returned.")
    :approved(_) => fail calls.invalid("This application has already been approved.")
    :withdrawn => fail calls.invalid("The applicant has withdrawn this application.")
  }

  current = ShownApplication {
    id: case.id,
    proposal: case.application.proposal,
    since: case.application.since,
  }

  seen.check_unchanged(
    current,
    message: "The applicant has changed this since you saw it. Look it over again.",
  )
  (case, place)
}

fn check_clear_of_register(db: State, design: Design) {
  claim succeeds == (every number: Int {
    if db.register.row(number) is some(entry) {
      comparing.differences(design, entry.design) >= db.standard
    }
  })

  for row in db.register.all() {
    if comparing.is_too_close(design, row.value().design, db.standard) {
      fail calls.invalid(
        "This can't be approved. It's too close to the arms of {row.value().bearer}, No. {row.key()} in the register."
      )
    }
  }
}

fn check_has_priority(waiting: [InLine], design: Design, place: Int, standard: comparing.Standard) {
  claim succeeds == (every other in waiting {
    if other.place < place { comparing.differences(design, other.design) >= standard }
  })

  for other in waiting {
    if other.place < place and comparing.is_too_close(design, other.design, standard) {
      fail calls.invalid(
        "This can't be approved yet. It's too close to the application for {other.bearer}, which came first."
      )
    }
  }
}

// ## For the claims

// The application is someone else's, and is waiting just as the researcher saw it.
spec fn may_decide(db: State, researcher_id: Str, seen: ShownApplication) -> Bool {
  db.applications.row(seen.id)?.owner != researcher_id
    and db.application(seen.id) is some(application)
    and application.stage is :waiting(_)
    and application.proposal == seen.proposal
    and application.since == seen.since
}

spec fn is_approvable(db: State, seen: ShownApplication) -> Bool {
  db.is_clear_of_register(seen.proposal.design) and db.has_priority(seen.id)
}

// The applicant's own search suggests this design, and it could be approved even from the back of
// the line.
spec fn is_worth_offering(db: State, seen: ShownApplication, offered: Design) -> Bool {
  db.suggests_to_applicant(seen.proposal.design, seen.proposal.kept, offered)
    and db.is_clear_of_line(offered, seen.id)
}
