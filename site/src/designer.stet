// A shield, and the five choices that make it.
import ../../share/comparing { Feature, Features, keeps }
import ../../share/design { Color, Design, Emblem, most_emblems, Pattern }
import ./artwork
import ./shield { Background, Portrait }

// If `kept` is given, each feature can be marked. Any `children` go at the top.
pub view Designer(
  design: Design,
  kept: Features? = none,
  on.change: Design,
  on.keep: Features,
  children: view() = view() {},
) {
  live marks = kept else Features {}

  <section class="card designer" aria-label="Design">
    children()
    <Portrait design={design}/>
    <Choices
      feature={:background}
      kept={kept}
      on.keep={on.keep(value)}
      chosen={design.background.label}
    >
      <Colors part={:background} design={design} kept={@marks} on.change={on.change(value)}/>
    </Choices>
    <Choices feature={:pattern} kept={kept} on.keep={on.keep(value)} chosen={design.pattern.label}>
      for pattern in Pattern.all {
        <Choice
          group="Pattern"
          label={pattern.label}
          is_chosen={pattern == design.pattern}
          on.choose={on.change(Design { ..design, pattern })}
        >
          <svg class="shield" viewBox="0 0 100 120" aria-hidden="true">
            <Background color={design.background} pattern={pattern}/>
          </svg>
        </Choice>
      }
    </Choices>
    <Choices feature={:emblem} kept={kept} on.keep={on.keep(value)} chosen={design.emblem.label}>
      for emblem in Emblem.all {
        <Choice
          group="Emblem"
          label={emblem.label}
          is_chosen={emblem == design.emblem}
          on.choose={on.change(Design { ..design, emblem })}
        >
          <svg class="figure" viewBox="-54 -54 108 108" aria-hidden="true">
            <path d={artwork.outline(emblem)}/>
          </svg>
        </Choice>
      }
    </Choices>
    <Choices
      feature={:emblem_color}
      kept={kept}
      on.keep={on.keep(value)}
      chosen={design.emblem_color.label}
    >
      <Colors part={:emblem_color} design={design} kept={@marks} on.change={on.change(value)}/>
    </Choices>
    <Choices feature={:count} kept={kept} on.keep={on.keep(value)} chosen="{design.count}">
      for count in 1..=most_emblems {
        <Choice
          group="Number"
          label="{count}"
          is_chosen={count == design.count}
          on.choose={on.change(Design { ..design, count })}
        >
          "{count}"
        </Choice>
      }
    </Choices>
    if not design.has_contrast() {
      <p class="alert warning">
        "This will be hard to make out. Heralds put gold or silver on a color, or a color on gold or silver."
      </p>
    }
  </section>
}

// The two features that are colors.
table Part     | feature: Feature | label: Literal | other: Str {
  background   | :background      | "Background"   | "emblem color"
  emblem_color | :emblem_color    | "Emblem color" | "background"
}

fn color_of(design: Design, part: Part) -> Color {
  if part is :background { design.background } else { design.emblem_color }
}

// An emblem can't be the color of its background, so choosing that swaps the two. Returns none if
// that would change the other while it's kept.
fn with_color(design: Design, kept: Features, part: Part, color: Color) -> Design? {
  claim (result is none) == match part {
    :background => color == design.emblem_color and kept.emblem_color
    :emblem_color => color == design.background and kept.background
  }

  claim if result is some(changed) {
    color_of(changed, part) == color and keeps(kept.setting(part.feature, false), design, changed)
  }

  match part {
    :background if color != design.emblem_color => Design { ..design, background: color }
    :emblem_color if color != design.background => Design { ..design, emblem_color: color }
    :background if not kept.emblem_color => swapped(design)
    :emblem_color if not kept.background => swapped(design)
    else => none
  }
}

fn swapped(design: Design) -> Design {
  Design { ..design, background: design.emblem_color, emblem_color: design.background }
}

view Colors(part: Part, design: Design, kept: Features, on.change: Design) {
  // The notice of a swap lasts until the design next changes.
  var swapped_to: Design? = none

  task end_notice {
    restart on design

    if @swapped_to != design { @swapped_to = none }
  }

  fn choose(color: Color) {
    changed = with_color(design, kept, part, color) else panic("that choice is disabled")
    if changed == swapped(design) { @swapped_to = changed }
    on.change(changed)
  }

  live barred = Color.all.first_where(color => with_color(design, kept, part, color) is none)

  for color in Color.all {
    <Choice
      group={part.label}
      label={color.label}
      is_chosen={color == color_of(design, part)}
      disabled={color == @barred}
      on.choose={choose(color)}
    >
      <Swatch color={color}/>
    </Choice>
  }
  <div class="remarks" aria-live="polite">
    if @barred is some(color) {
      <p class="why">"{color.label} can't be chosen, as it's the kept {part.other}."</p>
    }
    if @swapped_to == design { <p>"The two colors were swapped, as they must differ."</p> }
  </div>
}

view Choices(feature: Feature, chosen: Str, kept: Features?, on.keep: Features, children: view()) {
  <fieldset>
    <legend>{feature.label} <span aria-hidden="true">{chosen}</span></legend>
    if kept is some(marks) {
      <label class="keep" title="No suggestion will change this">
        <input
          type="checkbox"
          aria-label="Keep the {feature.label.lower_ascii()}"
          data-never-store=""
          checked={marks.has(feature)}
          on.change={on.keep(marks.setting(feature, checked))}
        />
        "Keep"
      </label>
    }
    <div class="choices">children()</div>
  </fieldset>
}

view Choice(group: Literal, label: Str, is_chosen: Bool, on.choose, children: view(), ...input) {
  <label class="choice" title={label}>
    <input
      type="radio"
      name={group}
      aria-label="{group}: {label}"
      data-never-store=""
      checked={is_chosen}
      on.change={on.choose()}
      ...
    />
    children()
  </label>
}

view Swatch(color: Color) {
  <span class="swatch" style.background-color={artwork.paint(color)}></span>
}
