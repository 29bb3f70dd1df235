// Runs made-up days at the office on the real server and on a plain model, which is written from
// NOTES.md and shares no code with the server, and compares all that each person is shown.
import calls { Edit }
import server/scenarios { TestClient, kill, start }
import ../share/comparing { Features }
import ../share/design { Design }
import ./account { joined, signed_in }
import ./applications
import ./cases
import ./findings { Standing }
import ./main { play }
import ./office
import ./office { proposal_for, stars }
import ./progress { Status }
import ./records { Advice }
import ./register { ExistingArms }
import ./register_history
import ./search
import ./standard
import ./suggesting { agree, model_search, Suggestions }

// With only eight designs, any two are close at some standard.
data Arms { has_keys: Bool, has_five: Bool, is_divided: Bool }

fn Arms.design(self) -> Design {
  Design {
    ..stars,
    emblem: if @has_keys { :key } else { :star },
    count: if @has_five { 5 } else { 3 },
    pattern: if @is_divided { :across } else { :plain },
  }
}

fn Arms.distance(self, other: Arms) -> Int { distance(@design(), other.design()) }

fn arms_with(design: Design) -> Arms? {
  arms = Arms {
    has_keys: design.emblem == :key,
    has_five: design.count == 5,
    is_divided: design.pattern == :across,
  }

  if arms.design() == design { arms } else { none }
}

// An offered design needn't be one of the eight.
fn distance(a: Design, b: Design) -> Int {
  [
    a.background == b.background,
    a.pattern == b.pattern,
    a.emblem == b.emblem,
    a.emblem_color == b.emblem_color,
    a.count == b.count,
  ].count(is_same => not is_same)
}

type Applicant = ann | bo
type Strictness = Int where 1 <= it <= 3

// Picks an application or an entry, counting round if there are fewer.
type Pick = Int where 0 <= it <= 5

type Action =
  | file(Applicant, Arms)
  | revise(Pick, Arms)
  | reword(Pick)
  | mark(Pick, Features)
  | send_offer(Pick, Arms)
  | withdraw(Pick)
  | approve(Pick)
  | send_back(Pick)
  | enter(Arms)
  | correct(Pick, Arms)
  | remove(Pick)
  | set_standard(Strictness)
  | crash

type Actions = List<Action> where it.size <= 12

// `outcome` is none while it's in line. `history` has the design after each move.
data Filed {
  id: Text,
  applicant: Applicant,
  bearer: Text,
  arms: Arms,
  kept: Features = Features {},
  outcome: Status?,
  history: List<Design>,
}

data Recorded { number: Int, arms: Arms, is_granted: Bool }

data Change { number: Int, before: Design?, after: Design? }

// `line` has indexes into `filed`, from the front.
data Model {
  standard: Strictness = 2,
  filed: List<Filed> = [],
  line: List<Int> = [],
  register: List<Recorded> = [],
  numbers_given: Int = 0,
  changes: List<Change> = [],
}

data People { registrar: TestClient, applicants: List<TestClient> }

fn Model.close_entries(self, arms: Arms) -> List<Standing> { @entries_near(arms.design()) }

fn Model.entries_near(self, design: Design) -> List<Standing> {
  @register
    .filter(it => distance(it.arms.design(), design) < @standard)
    .map(it => Standing.recorded(it.number))
}

fn Model.offered(self, index: Int) -> List<Design> {
  if @filed[index].outcome is some(:returned(advice)) { advice.changes } else { [] }
}

// Looks at the part of the line that's in `from..to`.
fn Model.close_in_line(self, arms: Arms, from: Int, to: Int) -> List<Standing> {
  var found = List<Standing>()
  for at in from..to {
    other = @filed[@line[at]]
    if other.arms.distance(arms) < @standard { found.push(:waiting(other.id, at + 1)) }
  }

  found
}

fn Model.is_approvable(self, index: Int) -> Bool {
  at = @line.find(index) else return false
  arms = @filed[index].arms
  @close_entries(arms).is_empty() and @close_in_line(arms, 0, at).is_empty()
}

fn Model.is_returnable(self, index: Int) -> Bool {
  at = @line.find(index) else return false
  arms = @filed[index].arms
  not @close_entries(arms).is_empty() or @close_in_line(arms, 0, at).is_empty()
}

// What's suggested for an application's design and marks, by a search that covers `waiting` as well
// as the register, less what's too close to `others`.
fn Model.suggestions(self, index: Int, waiting: [Int], others: [Int]) -> Suggestions {
  rivals = @register.map(it => it.arms.design()) + waiting.map(it => @filed[it].arms.design())
  line = others.map(it => @filed[it].arms.design())
  model_search(@filed[index].arms.design(), @filed[index].kept, rivals, @standard, line)
}

fn Model.in_file(self, index: Int) -> Suggestions {
  @suggestions(index, [], @line.filter(it => it != index))
}

fn Model.move(edit self, index: Int, outcome: Status?) {
  @line.retain(it => it != index)
  if outcome is none { @line.push(index) }
  @filed[index].outcome = outcome
  @filed[index].history.push(@filed[index].arms.design())
}

fn Model.record(edit self, arms: Arms, is_granted: Bool) -> Int {
  @numbers_given += 1
  @register.push(Recorded { number: @numbers_given, arms, is_granted })
  @numbers_given
}

// Takes the step on both, and expects the server to refuse it just when the model does.
fn Model.take_step(edit self, people: People, action: Action, step: Int) {
  staff = people.registrar
  match action {
    :file(applicant, arms) => {
      bearer = "House {step}"
      id = office.apply(people.applicants[Int(applicant)], arms.design(), bearer: bearer)
      @filed.push(Filed { id, applicant, bearer, arms, outcome: none, history: [] })
      @move(@filed.size - 1, none)
    }
    :revise(pick, arms) => @revise(people, pick % @filed.size, arms, "House {step}")
    :mark(pick, kept) => {
      index = pick % @filed.size
      @revise(people, index, @filed[index].arms, @filed[index].bearer, marks: kept)
    }
    :reword(pick) =>
      @revise(people, pick % @filed.size, @filed[pick % @filed.size].arms, "House {step}")
    :send_offer(pick, arms) => {
      index = pick % @filed.size
      (applicant, id) = (people.applicants[Int(@filed[index].applicant)], @filed[index].id)
      is_sendable = @offered(index).has(arms.design()) and @close_entries(arms).is_empty()
      expect goes_through(() => office.send_offer(applicant, id, arms.design())) == is_sendable
      if is_sendable {
        @filed[index].arms = arms
        @move(index, none)
      }
    }
    :withdraw(pick) => {
      index = pick % @filed.size
      (filed, is_open) = (@filed[index], @is_open(index))
      expect goes_through(() => office.withdraw(people.applicants[Int(filed.applicant)], filed.id))
        == is_open
      if is_open { @move(index, :withdrawn) }
    }
    :approve(pick) => {
      index = pick % @filed.size
      is_approvable = @is_approvable(index)
      expect goes_through(() => { _ = office.approve(staff, @filed[index].id) }) == is_approvable
      if is_approvable {
        number = @record(@filed[index].arms, true)
        @move(index, :approved(number))
      }
    }
    :send_back(pick) => {
      (index, text) = (pick % @filed.size, "Advice {step}")
      is_returnable = @is_returnable(index)

      // Any of the eight come first, so that a later step can send one.
      var changes = @in_file(index).changes.sorted_by(it => arms_with(it) is none)
      changes.truncate(3)
      expect goes_through(() => office.send_back(staff, @filed[index].id, text, changes: changes))
        == is_returnable
      if is_returnable { @move(index, :returned(Advice { text, changes })) }
    }
    :enter(arms) => {
      number = @record(arms, false)
      expect office.record(staff, "Roll {step}", arms.design()) == number
      @changes.push(Change { number, before: none, after: arms.design() })
    }
    :correct(pick, arms) => if not @register.is_empty() {
      at = pick % @register.size
      Recorded { number, is_granted, .. } = @register[at]
      seen = staff.send(Server.register.entry(number))
      was = ExistingArms {
        bearer: seen.bearer,
        source: seen.source else "None",
        design: seen.design,
      }

      change = Edit.of(was, ExistingArms { ..was, design: arms.design() })
      expect goes_through(() => { _ = staff.send(Server.register.correct(number, change)) })
        == not is_granted
      if not is_granted and arms != @register[at].arms {
        @changes.push(Change { number, before: @register[at].arms.design(), after: arms.design() })
        @register[at].arms = arms
      }
    }
    :remove(pick) => if not @register.is_empty() {
      Recorded { number, arms, is_granted } = @register[pick % @register.size]
      expect goes_through(() => office.remove(staff, number)) == not is_granted
      if not is_granted {
        @changes.push(Change { number, before: arms.design(), after: none })
      }

      @register.retain(it => it.is_granted or it.number != number)
    }
    :set_standard(level) => {
      _ = staff.send(Server.standard.set(Edit.of(@standard, level)))
      @standard = level
    }
    :crash => {
      kill()
      start([])
    }
  }
}

fn Model.is_open(self, index: Int) -> Bool { @filed[index].outcome is none | some(:returned(_)) }

fn Model.revise(
  edit self,
  people: People,
  index: Int,
  arms: Arms,
  bearer: Text,
  marks: Features? = none,
) {
  (applicant, is_open) = (people.applicants[Int(@filed[index].applicant)], @is_open(index))
  kept = marks else @filed[index].kept
  proposal = proposal_for(arms.design(), bearer: bearer, kept: kept)
  expect goes_through(() => office.revise(applicant, @filed[index].id, proposal)) == is_open
  if not is_open { return }
  keeps_place = @line.has(index) and arms == @filed[index].arms
  @filed[index].arms = arms
  @filed[index].bearer = bearer
  @filed[index].kept = kept
  if not keeps_place { @move(index, none) }
}

// A refusal has to be one that a mutation gives, and not the 500 of a broken rule or a panic.
fn goes_through(call: fn() fails calls.CallError) -> Bool {
  call() catch e {
    expect e.kind is :invalid | :forbidden
    return false
  }

  true
}

fn Model.check_applicants(self, people: People) {
  for applicant in Applicant.all {
    client = people.applicants[Int(applicant)]
    own_ids = @filed.filter(it => it.applicant == applicant).map(it => it.id)
    expect client.send(Server.applications.mine()).map(it => it.id) == own_ids.reversed()
  }

  for index, filed in @filed {
    own = people.applicants[Int(filed.applicant)].send(Server.applications.one(filed.id))
    expect own.summary.proposal
      == proposal_for(filed.arms.design(), bearer: filed.bearer, kept: filed.kept)
    expect own.summary.status
      == if @line.find(index) is some(at) { Status.waiting(at + 1) } else { filed.outcome }
    expect own.events.map(it => it.design) == filed.history

    offers = people.applicants[Int(filed.applicant)].send(Server.applications.offers(filed.id))
    expect offers.map(it => it.design) == @offered(index)
    for offer in offers {
      expect is_reordering(offer.too_close.map(it => it.standing), @entries_near(offer.design))
    }
  }

  expect people.applicants[0].send(Server.register.list()).map(it => (it.number, it.design))
    == @register.map(it => (it.number, it.arms.design()))
}

fn Model.check_office(self, staff: TestClient) {
  listed = staff.send(Server.cases.list())
  expect listed.size == @filed.size and listed.count(it => it.obstacles is not none) == @line.size
  for at, index in @line {
    Filed { id, arms, .. } = @filed[index]
    (recorded, ahead) = (@close_entries(arms), @close_in_line(arms, 0, at))
    expect listed[at].id == id and listed[at].status == :waiting(at + 1)
    expect listed[at].bearer == @filed[index].bearer and listed[at].design == arms.design()
    expect listed[at].obstacles == cases.Obstacles { recorded: recorded.size, ahead: ahead.size }

    file = staff.send(Server.cases.file(id))
    expect file.must_wait == not @is_returnable(index)
    found = file.findings else panic("it's waiting")
    expect is_reordering(found.too_close.map(it => it.standing), recorded + ahead)
    expect is_reordering(
      found.held_up.map(it => it.standing),
      @close_in_line(arms, at + 1, @line.size),
    )
  }

  clear_at = staff.send(Server.standard.outlook()).clear_at
  for level in 1..=3 {
    supposed = Model { ..copy self, standard: level }
    expect clear_at[level - 1] == @line.count(index => supposed.is_approvable(index))
  }
}

fn Model.check_suggestions(self, people: People) {
  for index in @line {
    Filed { id, applicant, arms, kept, .. } = @filed[index]
    search = Server.search.look_up(arms.design(), kept: kept)
    expect agree(
      people.applicants[Int(applicant)].send(search).suggestions,
      @suggestions(index, [], []),
    )
    expect agree(people.registrar.send(search).suggestions, @suggestions(index, @line, []))
    found = people.registrar.send(Server.cases.file(id)).findings else panic("it's waiting")
    expect agree(found.suggestions, @in_file(index))
  }
}

fn Model.check_history(self, staff: TestClient) {
  expect changes_to(staff, none) == @changes.reversed()
  for number in 1..=@numbers_given {
    expect changes_to(staff, number) == @changes.filter(it => it.number == number).reversed()
  }
}

fn changes_to(staff: TestClient, entry: Int?) -> List<Change> {
  staff.send(Server.register_history.list(entry, 0, 25)).rows.map(it => {
    Change { number: it.number, before: it.before?.design, after: it.after?.design }
  })
}

fn is_reordering(found: [Standing], expected: [Standing]) -> Bool {
  found.size == expected.size and expected.all(it => found.has(it))
}

fn compare_day(actions: [Action]) {
  play(() => {
    people = People { registrar: signed_in("admin"), applicants: [joined("ann"), joined("bo")] }
    var model = Model {}
    for step, action in actions {
      model.take_step(people, action, step)
      model.check_applicants(people)
      model.check_office(people.registrar)
    }

    model.check_suggestions(people)
    model.check_history(people.registrar)
  })
}

test "the server agrees with a plain model of the office" (
  first: Arms,
  second: Arms,
  actions: Actions,
) with scenarios {
  set_time_limit(3m)
  opening: List<Action> = [:file(:ann, first), :file(:bo, second)]
  compare_day(opening + actions)
}

type FewActions = List<Action> where it.size <= 4

// A day like those above seldom gets as far as sending an offered design.
test "the server agrees with the model when designs have been offered" (
  first: Arms,
  actions: FewActions,
  sent: (Arms, Arms, Arms),
) with scenarios {
  set_time_limit(3m)
  opening: List<Action> = [:enter(first), :file(:ann, first), :send_back(0)]
  compare_day(opening + actions + [sent.0, sent.1, sent.2].map(it => Action.send_offer(0, it)))
}
