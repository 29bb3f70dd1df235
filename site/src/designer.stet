// A shield, and the five choices that make it.
import ../../share/comparing { Feature, Features }
import ../../share/design { Color, Design, Emblem, most_emblems, Pattern }
import ../../src/findings { Findings }
import ./artwork
import ./findings_views { PinnedVerdict }
import ./shield { Background, Portrait }

// If there are `findings`, their verdict stays in view on a phone. If `kept` is given, each feature
// can be marked.
pub view Designer(
  design: Design,
  kept: Features? = none,
  findings: Findings? = none,
  on.change: Design,
  on.keep: Features,
) {
  <section class="card designer" aria-label="Design">
    if findings is some(found) { <PinnedVerdict design={design} findings={found}/> }
    <Portrait design={design}/>
    <Choices
      feature={:background}
      kept={kept}
      on.keep={on.keep(value)}
      chosen={design.background.label}
    >
      for color in Color.all {
        <Choice
          group="Background"
          label={color.label}
          is_chosen={color == design.background}
          on.choose={on.change(with_background(design, color))}
        >
          <Swatch color={color}/>
        </Choice>
      }
    </Choices>
    <Choices feature={:pattern} kept={kept} on.keep={on.keep(value)} chosen={design.pattern.label}>
      for pattern in Pattern.all {
        <Choice
          group="Pattern"
          label={pattern.label}
          is_chosen={pattern == design.pattern}
          on.choose={on.change(Design { ..design, pattern })}
        >
          <svg class="shield" viewBox="0 0 100 120" aria-hidden="true">
            <Background color={design.background} pattern={pattern}/>
          </svg>
        </Choice>
      }
    </Choices>
    <Choices feature={:emblem} kept={kept} on.keep={on.keep(value)} chosen={design.emblem.label}>
      for emblem in Emblem.all {
        <Choice
          group="Emblem"
          label={emblem.label}
          is_chosen={emblem == design.emblem}
          on.choose={on.change(Design { ..design, emblem })}
        >
          <svg class="figure" viewBox="-54 -54 108 108" aria-hidden="true">
            <path d={artwork.outline(emblem)}/>
          </svg>
        </Choice>
      }
    </Choices>
    <Choices
      feature={:emblem_color}
      kept={kept}
      on.keep={on.keep(value)}
      chosen={design.emblem_color.label}
    >
      for color in Color.all {
        <Choice
          group="Emblem color"
          label={color.label}
          is_chosen={color == design.emblem_color}
          on.choose={on.change(with_emblem_color(design, color))}
        >
          <Swatch color={color}/>
        </Choice>
      }
    </Choices>
    <Choices feature={:count} kept={kept} on.keep={on.keep(value)} chosen="{design.count}">
      for count in 1..=most_emblems {
        <Choice
          group="Number"
          label="{count}"
          is_chosen={count == design.count}
          on.choose={on.change(Design { ..design, count })}
        >
          "{count}"
        </Choice>
      }
    </Choices>
    if not design.has_contrast() {
      <p class="alert warning">
        "This will be hard to make out. Heralds put gold or silver on a color, or a color on gold or silver."
      </p>
    }
  </section>
}

// An emblem can't be the color of its background, so choosing that swaps the two.
fn with_background(design: Design, color: Color) -> Design {
  if color == design.emblem_color {
    swapped(design)
  } else {
    Design { ..design, background: color }
  }
}

fn with_emblem_color(design: Design, color: Color) -> Design {
  if color == design.background {
    swapped(design)
  } else {
    Design { ..design, emblem_color: color }
  }
}

fn swapped(design: Design) -> Design {
  Design { ..design, background: design.emblem_color, emblem_color: design.background }
}

view Choices(feature: Feature, chosen: Str, kept: Features?, on.keep: Features, children: view()) {
  <fieldset>
    <legend>{feature.label} <span aria-hidden="true">{chosen}</span></legend>
    if kept is some(marks) {
      <label class="keep" title="No suggestion will change this">
        <input
          type="checkbox"
          aria-label="Keep the {feature.label.lower_ascii()}"
          data-never-store=""
          checked={marks.has(feature)}
          on.change={on.keep(marks.setting(feature, checked))}
        />
        "Keep"
      </label>
    }
    <div class="choices">children()</div>
  </fieldset>
}

view Choice(group: Literal, label: Str, is_chosen: Bool, on.choose, children: view()) {
  <label class="choice" title={label}>
    <input
      type="radio"
      name={group}
      aria-label="{group}: {label}"
      data-never-store=""
      checked={is_chosen}
      on.change={on.choose()}
    />
    children()
  </label>
}

view Swatch(color: Color) {
  <span class="swatch" style.background-color={artwork.paint(color)}></span>
}
