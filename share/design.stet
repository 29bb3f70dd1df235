// A coat of arms, as the five features that the office compares.

// Heralds divide their palette into metals and colors, and lay one kind on the other for contrast.
pub table Color | label: Str | is_metal: Bool {
  gold          | "Gold"     | true
  silver        | "Silver"   | true
  red           | "Red"      | false
  blue          | "Blue"     | false
  green         | "Green"    | false
  purple        | "Purple"   | false
  black         | "Black"    | false
}

pub table Pattern | label: Str {
  plain           | "Plain"
  upright         | "Upright"
  across          | "Across"
  diagonal        | "Diagonal"
  chevron         | "Chevron"
  quartered       | "Quartered"
  crossed         | "Crossed"
}

pub table Emblem | label: Str {
  star           | "Star"
  crescent       | "Crescent"
  cross          | "Cross"
  lily           | "Lily"
  rose           | "Rose"
  shell          | "Shell"
  crown          | "Crown"
  tower          | "Tower"
  key            | "Key"
  sword          | "Sword"
  anchor         | "Anchor"
  eagle          | "Eagle"
}

pub const most_emblems = 6

pub type EmblemCount = Int where 1 <= it <= most_emblems, "Choose from 1 to 6 emblems."

pub data Design {
  background: Color,
  pattern: Pattern,
  emblem: Emblem,
  emblem_color: Color,
  count: EmblemCount,
} where emblem_color != background, "An emblem can't be the color of its background."

pub fn Design.has_contrast(self) -> Bool {
  claim result == ((@background is :gold | :silver) != (@emblem_color is :gold | :silver))

  @background.is_metal != @emblem_color.is_metal
}
