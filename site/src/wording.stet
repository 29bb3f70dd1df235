// Designs in words: everyday ones, and the blazon that heralds use.
import ../../share/comparing
import ../../share/comparing { Feature }
import ../../share/design { Color, Design, Emblem, EmblemCount, Pattern }

// Such as "Three gold stars on blue, quartered".
pub fn describe(design: Design) -> Text {
  emblems = if design.count == 1 { Text(design.emblem.name) } else { plural(design.emblem) }
  pattern = match design.pattern {
    :plain => ""
    :upright => ", divided upright"
    :across => ", divided across"
    :diagonal => ", divided diagonally"
    :chevron => ", divided by a chevron"
    :quartered => ", quartered"
    :crossed => ", divided crosswise"
  }

  "{number_word(design.count)} {design.emblem_color.name} {emblems} on {design.background.name}{pattern}"
}

fn plural(emblem: Emblem) -> Text {
  match emblem {
    :cross => "crosses"
    :lily => "lilies"
    else => "{emblem.name}s"
  }
}

pub fn value_of(design: Design, feature: Feature) -> Text {
  match feature {
    :background => design.background.label
    :pattern => design.pattern.label
    :emblem => design.emblem.label
    :emblem_color => design.emblem_color.label
    :count => number_word(design.count)
  }
}

// Such as "the background, the emblem and the number".
pub fn features(named: [Feature], conjunction: Str = "and") -> Text {
  listed(named.map(feature => "the {feature.label.lower_ascii()}"), conjunction)
}

// Such as "Background, emblem and number".
pub fn heading(named: [Feature]) -> Text {
  words = listed(named.map(feature => Text(feature.label)), "and")
  words[..1] + words[1..].lower_ascii()
}

fn listed(parts: [Text], conjunction: Str) -> Text {
  if parts.size < 2 { return parts.join("") }
  "{parts[..parts.size - 1].join(", ")} {conjunction} {parts[parts.size - 1]}"
}

// Such as "Change the emblem to rose", or "Change the background to silver (poor contrast)".
pub fn change(design: Design, changed: Design) -> Text {
  parts = comparing.differing(design, changed)
    .list()
    .map(feature => "the {feature.label} to {value_of(changed, feature)}".lower_ascii())
  warning = if changed.has_contrast() { "" } else { " (poor contrast)" }
  "Change {listed(parts, "and")}{warning}"
}

// Such as "Quarterly light and dark Azure, three mullets Or".
pub fn blazon(design: Design) -> Text {
  (one, several) = charge(design.emblem)
  charges = if design.count == 1 {
    Text(one)
  } else {
    "{number_word(design.count).lower_ascii()} {several}"
  }

  "{division(design.pattern)}{shades(design.pattern, design.background)}{tincture(design.background)}, {charges} {tincture(design.emblem_color)}"
}

// In the order that they're drawn. Only black has a second shade that's lighter than its first.
table shades(pattern: Pattern, background: Color) -> Str {
  :plain | _      => ""
  _      | :black => "dark and light "
  _      | _      => "light and dark "
}

table number_word(count: EmblemCount) -> Str {
  1    => "One"
  2    => "Two"
  3    => "Three"
  4    => "Four"
  5    => "Five"
  else => "Six"
}

table tincture(color: Color) -> Str {
  :gold   => "Or"
  :silver => "Argent"
  :red    => "Gules"
  :blue   => "Azure"
  :green  => "Vert"
  :purple => "Purpure"
  :black  => "Sable"
}

table division(pattern: Pattern) -> Str {
  :plain     => ""
  :upright   => "Per pale "
  :across    => "Per fess "
  :diagonal  => "Per bend "
  :chevron   => "Per chevron "
  :quartered => "Quarterly "
  :crossed   => "Per saltire "
}

// What heralds call one of an emblem, and several.
table charge(emblem: Emblem) -> (Str, Str) {
  :star     => ("a mullet", "mullets")
  :crescent => ("a crescent", "crescents")
  :cross    => ("a cross formy", "crosses formy")
  :lily     => ("a fleur-de-lis", "fleurs-de-lis")
  :rose     => ("a rose", "roses")
  :shell    => ("an escallop", "escallops")
  :crown    => ("a crown", "crowns")
  :tower    => ("a tower", "towers")
  :key      => ("a key", "keys")
  :sword    => ("a sword", "swords")
  :anchor   => ("an anchor", "anchors")
  :eagle    => ("an eagle displayed", "eagles displayed")
}
