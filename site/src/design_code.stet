// A design as it's written in an address, such as blue-plain-star-gold-3, and the features to keep,
// such as background-emblem.
import ../../share/comparing { Features }
import ../../share/design { Color, Design, Emblem, EmblemCount, Pattern }

const first_design = Design {
  background: :blue,
  pattern: :plain,
  emblem: :star,
  emblem_color: :gold,
  count: 3,
}

pub fn write(design: Design) -> Text {
  Design { background, pattern, emblem, emblem_color, count } = design
  "{background.name}-{pattern.name}-{emblem.name}-{emblem_color.name}-{count}"
}

pub fn read(code: Str) -> Design? {
  parts = code.split('-').list()
  if parts.size != 5 { return none }
  (background, emblem_color) = (try Color.from_name(parts[0]), try Color.from_name(parts[3]))
  if background == emblem_color { return none }
  Design {
    background,
    pattern: try Pattern.from_name(parts[1]),
    emblem: try Emblem.from_name(parts[2]),
    emblem_color,
    count: try EmblemCount.of(try parts[4].to_int()),
  }
}

// Gives a design to start from if the address has none.
pub fn read_or_first(code: Str) -> Design { read(code) else first_design }

pub fn write_kept(kept: Features) -> Text { kept.list().map(feature => feature.name).join("-") }

// This passes over any word that isn't a feature.
pub fn read_kept(code: Str) -> Features {
  Features.matching(feature => code.split('-').any(word => word == feature.name))
}

test "all marks are read back as they were written" (kept: Features) {
  expect read_kept(write_kept(kept)) == kept
}

expect read_kept("lion-emblem_color-") == Features { emblem_color: true }

test "every design is read back as it was written" (design: Design) {
  expect read(write(design)) == design
}

expect read(each("", "blue-plain-star-blue-3", "blue-plain-star-gold-7", "blue-plain-lion-gold-3"))
  is none
