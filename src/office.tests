// The people, the arms and the steps that scenes share. There are no tests here.
import calls { Edit, Seen }
import test_tabs { BrowserTab, css }
import server/scenarios { TestClient }
import ../share/comparing { Features, Standard }
import ../share/design { Design, Pattern }
import ./account { signed_in }
import ./applications
import ./cases
import ./decisions
import ./people { invited }
import ./progress { Status }
import ./records
import ./records { Proposal }
import ./register { ExistingArms }
import ./shown { ShownApplication, ShownStage, ShownVerdict }
import ./standard

pub const stars = Design {
  background: :blue,
  pattern: :plain,
  emblem: :star,
  emblem_color: :gold,
  count: 3,
}

pub const four_stars = Design { ..stars, count: 4 }
pub const five_stars = Design { ..stars, count: 5 }

// This differs from `stars` in all five features.
pub const tower = Design {
  background: :red,
  pattern: :chevron,
  emblem: :tower,
  emblem_color: :silver,
  count: 1,
}

pub const two_towers = Design { ..tower, count: 2 }

// The marks of someone who came for three stars on blue.
pub const on_blue = Features { background: true, emblem: true, count: true }

// With those marks and Vere's `stars` in the way, a search suggests these with each dividing
// pattern.
pub fn silver_stars(pattern: Pattern) -> Design {
  Design { ..stars, pattern, emblem_color: :silver }
}

// The label of such a suggestion.
pub fn to_silver_stars(pattern: Pattern) -> Text {
  "Change the pattern to {pattern.name} and the emblem color to silver"
}

pub fn researcher(name: Str) -> TestClient { invited(name, :researcher).0 }

// Enters existing arms, and returns their number.
pub fn record(staff: TestClient, bearer: Str, design: Design) -> Int {
  staff.send(Server.register.enter(ExistingArms { bearer, source: "Glover's Roll", design }))
}

pub fn correct(staff: TestClient, number: Int, design: Design) {
  was = staff.send(Server.register.existing_arms(number))
  _ = staff.send(Server.register.correct(number, Edit.of(was, ExistingArms { ..was, design })))
}

pub fn remove(staff: TestClient, number: Int) {
  staff.send(Server.register.remove(Seen.of(staff.send(Server.register.entry(number)))))
}

pub fn set_standard(level: Standard) {
  registrar = signed_in("admin")
  was = registrar.send(Server.standard.outlook()).standard
  expect registrar.send(Server.standard.set(Edit.of(was, level))) == level
}

pub fn proposal_for(
  design: Design,
  bearer: Str = "The Lovells",
  kept: Features = Features {},
) -> Proposal {
  Proposal { bearer, statement: "", design, kept }
}

// Files an application, and returns its id.
pub fn apply(
  applicant: TestClient,
  design: Design,
  bearer: Str = "The Lovells",
  kept: Features = Features {},
) -> Text {
  applicant.send(Server.applications.file(proposal_for(design, bearer: bearer, kept: kept)))
}

pub fn status_of(applicant: TestClient, id: Str) -> Status {
  applicant.send(Server.applications.one(id)).summary.status
}

// These give the application as its applicant sees it now.
pub fn to_revise(applicant: TestClient, id: Str) -> Seen<ShownStage> {
  Seen.of(ShownStage { id, since: applicant.send(Server.applications.one(id)).summary.since })
}

pub fn to_withdraw(applicant: TestClient, id: Str) -> Seen<ShownApplication> {
  summary = applicant.send(Server.applications.one(id)).summary
  Seen.of(ShownApplication { id, proposal: summary.proposal, since: summary.since })
}

pub fn revise(applicant: TestClient, id: Str, proposal: Proposal) {
  was = applicant.send(Server.applications.one(id)).summary.proposal
  _ = applicant.send(Server.applications.revise(to_revise(applicant, id), Edit.of(was, proposal)))
}

pub fn send_offer(applicant: TestClient, id: Str, design: Design) {
  applicant.send(Server.applications.send_offer(to_revise(applicant, id), design))
}

pub fn withdraw(applicant: TestClient, id: Str) {
  applicant.send(Server.applications.withdraw(to_withdraw(applicant, id)))
}

// These give it as a researcher sees it now.
pub fn to_approve(staff: TestClient, id: Str) -> Seen<ShownApplication> {
  summary = staff.send(Server.cases.file(id)).summary
  Seen.of(ShownApplication { id, proposal: summary.proposal, since: summary.since })
}

pub fn to_return(staff: TestClient, id: Str) -> Seen<ShownVerdict> {
  found = staff.send(Server.cases.file(id)).findings
  is_clear = found is some(findings) and findings.too_close.is_empty()
  Seen.of(ShownVerdict { filing: to_approve(staff, id).value, is_clear })
}

pub fn approve(staff: TestClient, id: Str) -> Int {
  staff.send(Server.decisions.approve(to_approve(staff, id)))
}

pub fn send_back(staff: TestClient, id: Str, text: Str, changes: List<Design> = []) {
  staff.send(Server.decisions.return_with_advice(to_return(staff, id), records.Advice {
    text,
    changes,
  }))
}

// The design that a screen shows, in words.
pub fn portrait(tab: BrowserTab) -> Text { tab.texts(css(".portrait strong")).join(" ") }

// The five features as the designer names them, in its order.
pub fn chosen(tab: BrowserTab) -> List<Text> { tab.texts(css(".designer legend span")) }
