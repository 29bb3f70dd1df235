// Shows the ways to get clear of what's too close, or why there are none.
import ../../share/comparing
import ../../share/comparing { Feature, Features }
import ../../share/design { Design }
import ../../src/findings { Findings }
import ../../src/suggesting { DeadEnd }
import ./first_few { FirstFew }
import ./shield { Shield }
import ./wording

// If `offered` is given, each suggestion is a toggle, and those ones are on.
pub view SuggestedDesigns(findings: Findings, offered: List<Design>? = none, on.choose: Design) {
  live suggested = findings.suggestions.changes
  live singles = @suggested.filter(it => comparing.differences(it, findings.design) == 1)
  live nearest = @suggested.filter(it => comparing.differences(it, findings.design) > 1)

  if findings.suggestions.dead_end is some(reason) {
    <p class="alert warning dead-end">{explain(reason)}</p>
  }
  if not @singles.is_empty() {
    <div class="stack singles">
      <h2>"Single changes that would clear it"</h2>
      for features, designs in grouped(findings.design, @singles) key features {
        <Group
          design={findings.design}
          features={features}
          suggested={designs}
          at_first={designs.size}
          offered={offered}
          on.choose={on.choose(value)}
        />
      }
    </div>
  }
  if @nearest.first() is some(first) {
    <div class="stack nearest-free" key={(findings.design, findings.kept)}>
      <hgroup>
        <h2>{@nearest.size.with_noun("nearest design", "nearest designs")}</h2>
        <p>
          if not @singles.is_empty() {
            "No single change has good contrast. "
          } else if first.has_contrast() {
            "No single change will do. "
          } else {
            "No single change will do, and nor will any design with good contrast. "
          }
          "Each of these changes {comparing.differences(first, findings.design)} features."
        </p>
      </hgroup>
      for features, designs in grouped(findings.design, @nearest) key features {
        <Group
          design={findings.design}
          features={features}
          suggested={designs}
          at_first={nearest_at_first}
          offered={offered}
          on.choose={on.choose(value)}
        />
      }
    </div>
  }
}

const nearest_at_first = 6

// Groups designs by the features that they change, in the designer's order. Within a group, those
// with good contrast come first.
fn grouped(design: Design, suggested: [Design]) -> Map<Features, List<Design>> {
  var groups = Map<Features, List<Design>>()
  for suggestion in suggested.sorted_by(
    it => (
      comparing.differing(design, it).list().map(feature => Int(feature)),
      not it.has_contrast(),
    )
  ) {
    groups.get_or_insert(comparing.differing(design, suggestion), []).push(suggestion)
  }

  groups
}

view Group(
  design: Design,
  features: Features,
  suggested: [Design],
  at_first: Int,
  offered: List<Design>?,
  on.choose: Design,
) {
  live title = wording.heading(features.list())

  <div class="changes" role="group" aria-label="Changes of {@title.lower_ascii()}">
    <h3>{@title}</h3>
    <FirstFew items={suggested} at_first={at_first}>
      view list(shown) {
        <div>
          for suggestion in shown key suggestion {
            <button
              type="button"
              class="plain"
              aria-label={wording.change(design, suggestion)}
              aria-pressed={offered.map(all => all.has(suggestion))}
              on.click={on.choose(suggestion)}
            >
              <Shield design={suggestion}/>
              for feature in features.list() {
                <span>{wording.value_of(suggestion, feature)}</span>
              }
              if not suggestion.has_contrast() { <small class="poor">"Poor contrast"</small> }
            </button>
          }
        </div>
      }
    </FirstFew>
  </div>
}

fn explain(reason: DeadEnd) -> Text {
  match reason {
    :none_is_free => "No design is free, even with nothing kept."
    :none_will_do(liftable) if liftable.is_empty() =>
      "No design will do with these marks, and lifting any one of them isn't enough."
    :none_will_do(liftable) => "No design will do with these marks. It would help to lift the mark on {wording.features(liftable, conjunction: "or")}."
    :line_takes_all => "The line takes them all. Each design that the applicant's own search suggests is too close to another waiting application, so there's nothing to attach."
  }
}
