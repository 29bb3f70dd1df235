// Shows what a search found: the verdict, and the arms that come close. On a screen whose design
// can be changed, lookup.stet says whether the findings are still that design's.
import icons { Icon }
import ../../share/comparing
import ../../share/comparing { Feature }
import ../../share/design { Design }
import ../../src/findings { Findings, Rival }
import ./first_few { FirstFew }
import ./progress_views { StatusBadge }
import ./shield { Shield }
import ./wording

pub view SimilarArms(findings: Findings) {
  if findings.too_close.is_empty() and not findings.nearest_clear.is_empty() {
    <div class="stack">
      <h2>"Similar, but different enough"</h2>
      <Rivals design={findings.design} rivals={findings.nearest_clear} class="nearest"/>
    </div>
  }
}

// While it `is_searching`, this gives only the standard, and nothing that was found.
pub view Verdict(findings: Findings, is_searching: Bool = false, children: view() = view() {}) {
  live count = clashes(findings, is_searching)

  <div class="verdict" class.is-clear={@count == 0} class.is-unknown={@count is none}>
    <Icon name={verdict_icon(@count)}/>
    <div role="status">
      <strong>{headline(@count, findings.covers_line)}</strong>
      <p>
        "At least {findings.standard} of the 5 features must differ from "
        if findings.covers_line {
          "each design that's recorded or waiting ahead."
        } else {
          "any other design. Earlier applications are confidential, so a researcher checks those once you've applied."
        }
      </p>
    </div>
    children()
  </div>
}

// On a phone the verdict comes after the designer, so this repeats it inside. A screen reader
// already hears the verdict itself.
pub view PinnedVerdict(findings: Findings, is_searching: Bool) {
  live count = clashes(findings, is_searching)

  <div
    class="pinned"
    class.is-clear={@count == 0}
    class.is-unknown={@count is none}
    aria-hidden="true"
  >
    <Icon name={verdict_icon(@count)}/>
    <strong>{headline(@count, findings.covers_line)}</strong>
  </div>
}

fn clashes(findings: Findings, is_searching: Bool) -> Int? {
  if is_searching { none } else { findings.too_close.size }
}

fn verdict_icon(count: Int?) -> icons.Drawing {
  match count {
    none => icons.shield
    some(0) => icons.shield_check
    some(_) => icons.shield_alert
  }
}

fn headline(count: Int?, covers_line: Bool) -> Text {
  match (count, covers_line) {
    (none, _) => "Searching…"
    (some(0), true) => "Nothing stands in its way"
    (some(0), false) => "Clear of the register"
    (some(many), _) => "Too close to {many.with_noun("other design", "other designs")}"
  }
}

pub view TooClose(findings: Findings) {
  if not findings.too_close.is_empty() {
    <Rivals design={findings.design} rivals={findings.too_close} class="too-close"/>
  }
}

const rivals_at_first = 5

pub view Rivals(design: Design, rivals: [Rival], ...div) {
  <div ...>
    <FirstFew items={rivals} at_first={rivals_at_first}>
      view list(shown) {
        <ul class="rivals">
          for rival in shown key rival.standing { <RivalRow design={design} rival={rival}/> }
        </ul>
      }
    </FirstFew>
  </div>
}

view RivalRow(design: Design, rival: Rival) {
  live count = comparing.differences(design, rival.design)

  <li>
    <Shield design={rival.design}/>
    <div class="about">
      <p>
        match rival.standing {
          :recorded(number) => {
            <a href="/register/{number}">{rival.bearer}</a>
            <small>"Register No. {number}"</small>
          }
          :waiting(id, position) => {
            <a href="/cases/{id}">{rival.bearer}</a>
            <StatusBadge status={:waiting(position)}/>
          }
        }
      </p>
      <ul class="features">
        for feature in Feature.all {
          differs = comparing.differs_in(design, rival.design, feature)
          <li class.differs={differs}>
            <small>
              {feature.label} <span class="sr-only">
                if differs { " differs: " } else { " is the same: " }
              </span>
            </small>
            {wording.value_of(rival.design, feature)}
          </li>
        }
      </ul>
    </div>
    <p class="tally">
      <strong>"{@count}"</strong> if @count == 1 { " difference" } else { " differences" }
    </p>
  </li>
}
