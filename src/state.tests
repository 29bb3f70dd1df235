// These tests break each rule in `State.rules` on purpose. The mutations never do, so nothing else
// would notice if a rule were weakened or removed.
import ../share/design { Design }
import ./office { stars, tower }

table role_of(user_id: Str) -> Role {
  "rita" => :researcher
  "reg"  => :registrar
  else   => :applicant
}

fn existing(design: Design) -> Entry {
  Entry { bearer: "Ashby", design, origin: :existing("A roll"), recorded_at: Moment.epoch() }
}

// Returns the rule that this edit breaks, or "" if it's allowed.
fn broken_by(user_id: Str, before: State, make_edit: fn(edit State)) -> Text {
  var after = copy before
  var tx = saved_state.fake_tx(user_id, Moment.epoch(), role_of(user_id).rank())
  make_edit(edit after)
  saved_state.run_rules(before, after, edit tx)
  if tx.broken_rule is some(rule) { "{rule.text()}" } else { "" }
}

test "only the office can set someone else's name" {
  expect broken_by(each("ann", "rita"), State {}, db => db.names.put("ann", "Ann")) == ""
  expect broken_by("bo", State {}, db => db.names.put("ann", "Ann")).contains("someone else's name")
}

test "only the office changes the register" {
  var before = State {}
  before.register.put(1, existing(stars))
  expect broken_by("rita", before, db => db.register.put(each(1, 2), existing(tower))) == ""
  expect broken_by("ann", before, db => db.register.put(each(1, 2), existing(tower)))
    .contains("changes the register")
  expect broken_by("ann", before, db => db.register.remove(1)).contains("changes the register")
}

test "granted arms are never changed or removed" {
  var before = State {}
  before.register.put(1, Entry { ..existing(stars), origin: :granted("a") })
  expect broken_by("reg", before, db => db.register.remove(1)).contains("never changed")
  expect broken_by("reg", before, db => db.register.put(1, existing(stars)))
    .contains("never changed")
}
