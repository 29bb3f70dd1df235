// These tests break each rule in `State.rules` on purpose. The mutations never do, so nothing else
// would notice if a rule were weakened or removed.
import ../share/comparing { Features }
import ../share/design { Design }
import ./office { five_stars, four_stars, proposal_for, silver_stars, stars, tower }
import ./records
import ./records { Stage }

table role_of(user_id: Str) -> Role {
  "rita" => :researcher
  "reg"  => :registrar
  else   => :applicant
}

fn existing(design: Design) -> Entry {
  Entry { bearer: "Ashby", design, origin: :existing("A roll"), recorded_at: Moment.epoch() }
}

// Returns the rule that this edit breaks, or "" if it's allowed.
fn broken_by(user_id: Str, before: State, make_edit: fn(edit State)) -> Text {
  var after = copy before
  var tx = saved_state.fake_tx(user_id, Moment.epoch(), role_of(user_id).rank())
  make_edit(edit after)
  saved_state.run_rules(before, after, edit tx)
  if tx.broken_rule is some(rule) { "{rule.text()}" } else { "" }
}

test "only the office can set someone else's name" {
  expect broken_by(each("ann", "rita"), State {}, db => db.names.put("ann", "Ann")) == ""
  expect broken_by("bo", State {}, db => db.names.put("ann", "Ann")).contains("someone else's name")
}

test "only a registrar sets the standard" {
  expect broken_by("reg", State {}, db => { db.standard = 1 }) == ""
  expect broken_by(each("rita", "ann"), State {}, db => { db.standard = 1 })
    .contains("the standard")
}

fn ritas(before: Entry?, after: Entry?) -> Amendment {
  Amendment { at: Moment.epoch(), actor_id: "rita", before, after }
}

fn add_amendment(edit db: State, number: Int, amendment: Amendment) {
  db.amendments.insert((number, db.amendments.size() + 1), Private(office, amendment))
}

// Saves an entry, with none of a mutation's checks.
fn force_entry(edit db: State, number: Int, entry: Entry) {
  if entry.origin is :existing(_) {
    add_amendment(edit db, number, ritas(db.register.get(number), entry))
  }

  db.register.put(number, entry)
  db.last_entry = max(db.last_entry, number)
}

test "only the office changes the register" {
  var before = State {}
  force_entry(edit before, 1, existing(stars))
  expect broken_by("rita", before, db => force_entry(edit db, each(1, 2), existing(tower))) == ""
  expect broken_by("ann", before, db => force_entry(edit db, each(1, 2), existing(tower)))
    .contains("changes the register")
  expect broken_by("ann", before, db => db.register.remove(1)).contains("changes the register")
}

test "an entry's number is never used again" {
  (before, rule) = (State { last_entry: 2 }, "never used again")
  expect broken_by("rita", before, db => force_entry(edit db, 3, existing(stars))) == ""
  expect broken_by("rita", before, db => force_entry(edit db, each(1, 2), existing(stars)))
    .contains(rule)

  // Either of these would let a later entry take a number that had been used.
  expect broken_by("rita", before, db => db.register.put(3, existing(stars))).contains(rule)
  expect broken_by("rita", before, db => { db.last_entry = 1 }).contains(rule)
}

test "granted arms are never changed or removed" {
  var before = State {}
  before.register.put(1, Entry { ..existing(stars), origin: :granted("a") })
  expect broken_by("reg", before, db => db.register.remove(1)).contains("never changed")
  expect broken_by("reg", before, db => db.register.put(1, existing(stars)))
    .contains("never changed")
}

test "each change to existing arms adds one line to the register's history" {
  var before = State {}
  force_entry(edit before, 1, existing(stars))
  (number, entry): (Int, Entry?) =
    each((2, some(existing(tower))), (1, some(existing(tower))), (1, none))
  for lines in 0..=2 {
    refusal = broken_by("rita", before, db => {
      for _ in 0..lines {
        add_amendment(edit db, number, ritas(before.register.get(number), entry))
      }

      if entry is some(arms) { db.register.put(number, arms) } else { db.register.remove(number) }
      db.last_entry = 2
    })

    expect if lines == 1 { refusal == "" } else { refusal.contains("adds a line to the register") }
  }
}

test "a line of the register's history tells of a real change, and is the office's" {
  var before = State {}
  force_entry(edit before, 1, existing(stars))
  (removal, rule) = (ritas(existing(stars), none), "a real change")
  (line_number, line) = each(
    (0, Private(office, removal)),
    (3, Private(office, removal)),
    (2, Private("ann", removal)),
    (2, Private(office, Amendment { ..removal, actor_id: "reg" })),
    (2, Private(office, Amendment { ..removal, at: Moment.epoch() + 1s })),
    (2, Private(office, ritas(existing(tower), none))),
    (2, Private(office, ritas(existing(stars), existing(tower)))),
  )
  refusal = broken_by("rita", before, db => {
    db.register.remove(1)
    db.amendments.insert((1, line_number), line)
  })

  expect refusal.contains(rule)
  expect broken_by("rita", before, db => force_entry(edit db, 1, existing(stars))).contains(rule)
}

test "the register's history is never changed" {
  var before = State {}
  force_entry(edit before, 1, existing(stars))
  (forged, rule) = (Private(office, ritas(none, existing(tower))), "history is never changed")
  expect broken_by("reg", before, db => db.amendments.remove((1, 1))).contains(rule)
  expect broken_by("reg", before, db => db.amendments.put((1, 1), forged)).contains(rule)
}

// Saves an application under its applicant's name, with none of a mutation's checks. `actor` is
// whom its history names, if that's not the applicant.
fn force(edit db: State, applicant: Str, design: Design, stage: Stage, actor: Str? = none) {
  force_unrecorded(edit db, applicant, design, stage)
  add_line(edit db, applicant, Step {
    at: Moment.epoch(),
    actor_id: actor else applicant,
    design,
    stage,
  })
}

fn force_unrecorded(
  edit db: State,
  applicant: Str,
  design: Design,
  stage: Stage,
  since: Moment = Moment.epoch(),
) {
  application = Application { proposal: proposal_for(design), stage, since }
  db.applications.put(applicant, Private(applicant, application))
  if stage is :waiting(place) { db.last_place = max(db.last_place, place) }
}

fn add_line(edit db: State, id: Str, step: Step, owner: Str? = none) {
  db.history.insert((id, "{db.history.size()}"), Private(owner else id, step))
}

// Ann is waiting with `stars`, and Bo is behind her. The first place has been given up.
fn two_waiting(bos_design: Design) -> State {
  var db = State {}
  force(edit db, "ann", stars, :waiting(2))
  force(edit db, "bo", bos_design, :waiting(3))
  db
}

test "only its applicant files, revises or withdraws an application" {
  (before, rule, other) = (two_waiting(tower), "only its applicant", each("bo", "rita"))
  expect broken_by("ann", before, db => force(edit db, "ann", stars, :withdrawn)) == ""
  expect broken_by(other, before, db => force(edit db, "ann", stars, :withdrawn)).contains(rule)
  expect broken_by(other, before, db => force(edit db, "cy", stars, :waiting(4))).contains(rule)
  expect broken_by("ann", before, db => db.applications.remove("ann")).contains(rule)
}

test "the office's people don't file or revise an application, but may withdraw one" {
  (staff, rule) = (each("rita", "reg"), "don't file or revise")
  var before = State {}
  expect broken_by(staff, before, db => force(edit db, staff, stars, :waiting(1))).contains(rule)
  expect broken_by(staff, before, db => force(edit db, staff, stars, :withdrawn)).contains(rule)
  force(edit before, staff, stars, :waiting(1))
  expect broken_by(staff, before, db => force(edit db, staff, each(stars, tower), :waiting(2)))
    .contains(rule)
  expect broken_by(staff, before, db => force(edit db, staff, tower, :withdrawn)).contains(rule)
  expect broken_by(staff, before, db => force(edit db, staff, stars, :withdrawn)) == ""
}

test "a new or revised design takes the last place in line" {
  (before, rule) = (two_waiting(tower), "last place in line")
  expect broken_by("ann", before, db => force(edit db, "ann", tower, :waiting(4))) == ""
  expect broken_by("ann", before, db => force(edit db, "ann", tower, :waiting(2))).contains(rule)
  expect broken_by("bo", before, db => force(edit db, "bo", tower, :waiting(1))).contains(rule)
  expect broken_by("cy", before, db => force(edit db, "cy", tower, :waiting(1))).contains(rule)
  expect broken_by("cy", before, db => { db.last_place = 0 }).contains(rule)
}

test "an applicant can't file or revise without end" {
  (count, rule) = (each(99, 100, 150), "without end")
  var crowded = State {}, revised = two_waiting(tower)
  for number in 0..count {
    application = Application {
      proposal: proposal_for(stars),
      stage: :withdrawn,
      since: Moment.epoch(),
    }

    crowded.applications.put("earlier {number}", Private("ann", application))
  }

  for _ in 1..count { add_line(edit revised, "ann", withdrawal) }
  for before in [copy crowded, copy revised] {
    refusal = broken_by("ann", before, db => force(edit db, "ann", tower, :waiting(4)))
    expect if count < 100 { refusal == "" } else { refusal.contains(rule) }
    expect broken_by("cy", before, db => force(edit db, "cy", tower, :waiting(4))) == ""
  }

  expect broken_by("ann", revised, db => force(edit db, "ann", stars, :withdrawn)) == ""
}

test "an application's history is never changed" {
  var before = State {}
  step = Step { at: Moment.epoch(), actor_id: "ann", design: stars, stage: :waiting(1) }
  before.history.put(("ann", "1"), Private("ann", step))
  expect broken_by("ann", before, db => db.history.remove(("ann", "1"))).contains("history")
}

const withdrawal = Step { at: Moment.epoch(), actor_id: "ann", design: stars, stage: :withdrawn }

test "each move of an application is dated, and adds one line to its history" {
  (before, rule, later) = (two_waiting(tower), "adds a line", Moment.epoch() + 1s)
  for lines in 0..=2 {
    refusal = broken_by("ann", before, db => {
      force_unrecorded(edit db, "ann", stars, :withdrawn)
      for _ in 0..lines { add_line(edit db, "ann", withdrawal) }
    })

    expect if lines == 1 { refusal == "" } else { refusal.contains(rule) }
  }

  expect broken_by("cy", before, db => force_unrecorded(edit db, "cy", stars, :waiting(4)))
    .contains(rule)
  expect broken_by(
    "ann",
    before,
    db => force_unrecorded(edit db, "ann", stars, :waiting(2), since: later),
  ).contains(rule)
  misdated = broken_by("ann", before, db => {
    force_unrecorded(edit db, "ann", stars, :withdrawn, since: later)
    add_line(edit db, "ann", withdrawal)
  })

  expect misdated.contains(rule)
}

test "a line of history tells of a real move, and is its applicant's" {
  (before, rule) = (two_waiting(tower), "a real move")
  (step, owner) = each(
    (withdrawal, "bo"),
    (Step { ..withdrawal, at: Moment.epoch() + 1s }, "ann"),
    (Step { ..withdrawal, actor_id: "rita" }, "ann"),
    (Step { ..withdrawal, design: tower }, "ann"),
    (Step { ..withdrawal, stage: :approved(1) }, "ann"),
  )
  refusal = broken_by("ann", before, db => {
    force_unrecorded(edit db, "ann", stars, :withdrawn)
    add_line(edit db, "ann", step, owner: owner)
  })

  expect refusal.contains(rule)
  expect broken_by("ann", before, db => force(edit db, "ann", stars, :waiting(2))).contains(rule)
  expect broken_by("ann", before, db => add_line(edit db, "nobody", withdrawal)).contains(rule)
}

test "rows that are beyond the last place or the last number are noticed" {
  var db = two_waiting(tower)
  force_entry(edit db, 7, existing(stars))
  expect rules.nobody_is_past_last_place(db) and rules.no_entry_is_past_last(db)
  db.last_place -= 1
  db.last_entry -= 1
  expect not rules.nobody_is_past_last_place(db) and not rules.no_entry_is_past_last(db)
}

test "an approved or withdrawn application never changes" {
  var before = State {}
  force(edit before, "ann", stars, :withdrawn)
  expect broken_by("ann", before, db => force(edit db, "ann", stars, :waiting(1)))
    .contains("never changes")
}

// Approves an application and records `design` for it, with none of a mutation's checks.
fn force_grant(edit db: State, applicant: Str, design: Design, number: Int, actor: Str = "rita") {
  force(edit db, applicant, design, :approved(number), actor: actor)
  force_entry(edit db, number, Entry {
    ..existing(design),
    bearer: "The Lovells",
    origin: :granted(applicant),
  })
}

test "no design is approved while it's too close to recorded arms" {
  var before = two_waiting(tower)
  before.register.put(1, existing(Design { ..stars, count: 1, emblem: :key }))
  expect broken_by("rita", before, db => force_grant(edit db, "ann", stars, 2)) == ""
  before.standard = 3
  expect broken_by("rita", before, db => force_grant(edit db, "ann", stars, 2))
    .contains("recorded arms")
}

test "two close designs aren't approved in one change" {
  refusal = broken_by("rita", two_waiting(stars), db => {
    force_grant(edit db, "ann", stars, 1)
    force_grant(edit db, "bo", stars, 2)
  })

  expect refusal.contains("recorded arms")
}

test "no design is approved while it's too close to one that's waiting ahead" {
  before = two_waiting(stars)
  expect broken_by("rita", before, db => force_grant(edit db, "ann", stars, 1)) == ""
  expect broken_by("rita", before, db => force_grant(edit db, "bo", stars, 1))
    .contains("waiting ahead")
}

test "no application is returned while only one that's waiting ahead is in its way" {
  var before = two_waiting(four_stars)
  returned = Stage.returned(records.Advice { text: "No.", changes: [] })
  (applicant, count, standard, recorded, is_allowed) = each(
    ("bo", 4, 2, tower, false),
    ("bo", 4, 2, stars, true),   // too close to the register as well
    ("bo", 4, 1, tower, true),   // clear of both
    ("ann", 3, 2, tower, true),  // only too close to one behind
  )
  before.standard = standard
  force_entry(edit before, 1, existing(recorded))
  refusal = broken_by("rita", before, db => {
    force(edit db, applicant, Design { ..stars, count }, returned, actor: "rita")
  })

  expect if is_allowed { refusal == "" } else { refusal.contains("in its way") }
}

test "the arms that are granted are those that were approved" {
  (before, rule) = (two_waiting(tower), "those that were approved")
  expect broken_by("rita", before, db => force(edit db, "ann", stars, :approved(1))).contains(rule)
  grant = Entry { ..existing(tower), bearer: "The Lovells", origin: :granted("ann") }
  expect broken_by("rita", before, db => force_entry(edit db, 1, grant)).contains(rule)
  refusal = broken_by("rita", before, db => {
    force(edit db, "ann", stars, :approved(1))
    force_entry(edit db, 1, grant)
  })

  expect refusal.contains(rule)
}

test "only a researcher decides an application, as it stands, and never their own" {
  var before = State {}
  force(edit before, "rita", stars, :waiting(1))
  returned = Stage.returned(records.Advice { text: "No.", changes: [] })
  expect broken_by("bo", before, db => force(edit db, "rita", stars, returned))
    .contains("only a researcher")
  expect broken_by("reg", before, db => force_grant(edit db, "rita", stars, 1, actor: "reg")) == ""
  expect broken_by("rita", before, db => force_grant(edit db, "rita", stars, 1))
    .contains("never their own")
  expect broken_by("reg", before, db => force_grant(edit db, "rita", tower, 1))
    .contains("as it stands")
}

test "a change that's offered with advice clears the register and the line" {
  var before = two_waiting(Design { ..stars, emblem: :key, count: 1 })
  force_entry(edit before, 1, existing(Design { ..stars, pattern: :across, background: :red }))
  force_entry(edit before, 2, existing(five_stars))
  force(edit before, "cy", Design { ..stars, emblem: :rose }, :withdrawn)
  (changed, is_fit) = each(
    (Design { ..stars, emblem: :lily }, true),
    (stars, false),
    (tower, false),
    (Design { ..stars, pattern: :across }, false),  // too close to the register
    (Design { ..stars, emblem: :key }, false),      // too close to Bo, who is behind
  )
  advice = records.Advice {
    text: "Try this.",
    changes: [Design { ..stars, emblem: :rose }, changed],
  }

  refusal =
    broken_by("rita", before, db => force(edit db, "ann", stars, :returned(advice), actor: "rita"))
  expect if is_fit { refusal == "" } else { refusal.contains("offered with advice") }
}

test "a change that's offered with advice is one that the applicant's own search suggests" {
  silver = silver_stars(:chevron)
  (recorded, changed, is_fit) = each(
    (stars, silver, true),
    (stars, Design { ..stars, background: :red, pattern: :chevron }, false),  // alters what's kept
    (stars, Design { ..silver, emblem_color: :red }, false),  // has poor contrast
    (stars, Design { ..silver, count: 4 }, false),  // is further away
    (five_stars, silver, false),  // isn't needed
    (tower, silver, false),  // nothing is too close
  )
  proposal = proposal_for(stars, kept: Features { background: true })
  waiting = Application { proposal, stage: :waiting(1), since: Moment.epoch() }
  var before = State { last_place: 1 }
  before.applications.put("ann", Private("ann", waiting))
  force_entry(edit before, 1, existing(recorded))
  stage = Stage.returned(records.Advice { text: "Try this.", changes: [changed] })
  refusal = broken_by("rita", before, db => {
    db.applications.put("ann", Private("ann", Application { ..waiting, stage }))
    add_line(edit db, "ann", Step { at: Moment.epoch(), actor_id: "rita", design: stars, stage })
  })

  expect if is_fit { refusal == "" } else { refusal.contains("own search suggests") }
}

test "no change is offered twice" {
  var before = two_waiting(tower)
  force_entry(edit before, 1, existing(five_stars))
  roses = Design { ..stars, emblem: :rose }
  advice = records.Advice { text: "Try this.", changes: [roses, roses] }
  refusal =
    broken_by("rita", before, db => force(edit db, "ann", stars, :returned(advice), actor: "rita"))
  expect refusal.contains("offered twice")
}

test "only the office adds a note, and nobody changes one" {
  (note, rule) = (Note { author_id: "rita", at: Moment.epoch(), text: "Checked." }, "adds a note")
  var before = State {}
  before.notes.put(("ann", "1"), Private(office, note))
  expect broken_by("rita", before, db => db.notes.put(("ann", "2"), Private(office, note))) == ""
  expect broken_by("ann", before, db => db.notes.put(("ann", "2"), Private(office, note)))
    .contains(rule)
  expect broken_by("rita", before, db => db.notes.put(("ann", "2"), Private("ann", note)))
    .contains(rule)
  expect broken_by("rita", before, db => db.notes.remove(("ann", "1"))).contains(rule)
}
