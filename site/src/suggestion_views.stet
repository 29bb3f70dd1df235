// Shows the ways to get clear of what's too close, or why there are none.
import ../../share/comparing
import ../../share/comparing { Feature, Features }
import ../../share/design { Design }
import ../../src/findings { Findings }
import ../../src/suggesting { DeadEnd }
import ./shield { Shield }
import ./wording

// If `picked` is given, each suggestion is a toggle.
pub view Changes(findings: Findings, picked: List<Design>? = none, on.pick: Design) {
  live changes = findings.suggestions.changes
  live singles = @changes.filter(it => comparing.differences(it, findings.design) == 1)
  live nearest = @changes.filter(it => comparing.differences(it, findings.design) > 1)

  if findings.suggestions.dead_end is some(reason) {
    <p class="alert warning dead-end">{explain(reason)}</p>
  }
  if not @singles.is_empty() {
    <div class="stack singles">
      <h2>"Single changes that would clear it"</h2>
      for features, designs in grouped(findings.design, @singles) key features {
        <Group
          design={findings.design}
          features={features}
          changes={designs}
          at_first={designs.size}
          picked={picked}
          on.pick={on.pick(value)}
        />
      }
    </div>
  }
  if @nearest.first() is some(first) {
    <div class="stack nearest-free" key={(findings.design, findings.kept)}>
      <hgroup>
        <h2>{@nearest.size.with_noun("nearest design", "nearest designs")}</h2>
        <p>
          if not @singles.is_empty() {
            "No single change has good contrast. "
          } else if first.has_contrast() {
            "No single change will do. "
          } else {
            "No single change will do, and nor will any design with good contrast. "
          }
          "Each of these changes {comparing.differences(first, findings.design)} features."
        </p>
      </hgroup>
      for features, designs in grouped(findings.design, @nearest) key features {
        <Group
          design={findings.design}
          features={features}
          changes={designs}
          at_first={nearest_at_first}
          picked={picked}
          on.pick={on.pick(value)}
        />
      }
    </div>
  }
}

const nearest_at_first = 6

// Groups designs by the features that they change, in the designer's order. Within a group, those
// with good contrast come first.
fn grouped(design: Design, changes: [Design]) -> Map<Features, List<Design>> {
  var groups = Map<Features, List<Design>>()
  for changed in changes.sorted_by(
    it => (
      comparing.differing(design, it).list().map(feature => Int(feature)),
      not it.has_contrast(),
    )
  ) {
    groups.get_or_insert(comparing.differing(design, changed), []).push(changed)
  }

  groups
}

view Group(
  design: Design,
  features: Features,
  changes: [Design],
  at_first: Int,
  picked: List<Design>?,
  on.pick: Design,
) {
  var shows_all = false
  live shown = if @shows_all { changes.size } else { min(changes.size, at_first) }
  live title = wording.heading(features.list())

  <div class="changes" role="group" aria-label="Changes of {@title.lower_ascii()}">
    <h3>{@title}</h3>
    <div>
      for changed in changes[..@shown] key changed {
        <button
          type="button"
          class="plain"
          aria-label={wording.change(design, changed)}
          aria-pressed={picked.map(all => all.has(changed))}
          on.click={on.pick(changed)}
        >
          <Shield design={changed}/>
          for feature in features.list() { <span>{wording.value_of(changed, feature)}</span> }
          if not changed.has_contrast() { <small class="poor">"Poor contrast"</small> }
        </button>
      }
    </div>
    if @shown < changes.size {
      <button type="button" class="link" on.click={@shows_all = true}>
        "Show all {changes.size}"
      </button>
    }
  </div>
}

fn explain(reason: DeadEnd) -> Text {
  match reason {
    :none_is_free => "No design is free, even with nothing kept."
    :none_will_do(liftable) if liftable.is_empty() =>
      "No design will do with these marks, and lifting any one of them isn't enough."
    :none_will_do(liftable) => "No design will do with these marks. It would help to lift the mark on {wording.features(liftable, conjunction: "or")}."
    :line_takes_all => "The line takes them all. Each design that the applicant's own search suggests is too close to another waiting application, so there's nothing to attach."
  }
}
