// Counts the differences between designs.
import ./design { Design }

pub table Feature | label: Str {
  background      | "Background"
  pattern         | "Pattern"
  emblem          | "Emblem"
  emblem_color    | "Emblem color"
  count           | "Number"
}

// Some of the five features, such as those that a person has marked to keep.
pub data Features {
  background: Bool = false,
  pattern: Bool = false,
  emblem: Bool = false,
  emblem_color: Bool = false,
  count: Bool = false,
}

pub const all_features = Features.matching(_ => true)

pub fn Features.matching(is_in: fn(Feature) -> Bool) -> Features {
  claim every feature: Feature { result.has(feature) == is_in(feature) }

  Features {
    background: is_in(:background),
    pattern: is_in(:pattern),
    emblem: is_in(:emblem),
    emblem_color: is_in(:emblem_color),
    count: is_in(:count),
  }
}

pub fn Features.has(self, feature: Feature) -> Bool {
  match feature {
    :background => @background
    :pattern => @pattern
    :emblem => @emblem
    :emblem_color => @emblem_color
    :count => @count
  }
}

pub fn Features.size(self) -> Int {
  one_if(@background) + one_if(@pattern) + one_if(@emblem) + one_if(@emblem_color) + one_if(@count)
}

pub fn Features.list(self) -> List<Feature> { Feature.all.filter(feature => @has(feature)) }

pub fn Features.setting(self, feature: Feature, is_in: Bool) -> Features {
  Features.matching(other => if other == feature { is_in } else { @has(other) })
}

// How many features the office requires to differ.
pub type Standard = Int where 1 <= it <= 5, "Choose from 1 to 5 features."

// How many designs a researcher may offer with their advice.
pub const most_offered = 3

pub fn differs_in(a: Design, b: Design, feature: Feature) -> Bool {
  match feature {
    :background => a.background != b.background
    :pattern => a.pattern != b.pattern
    :emblem => a.emblem != b.emblem
    :emblem_color => a.emblem_color != b.emblem_color
    :count => a.count != b.count
  }
}

pub fn differing(a: Design, b: Design) -> Features {
  Features.matching(feature => differs_in(a, b, feature))
}

pub fn differences(a: Design, b: Design) -> Int {
  claim result == Feature.all.count(feature => differs_in(a, b, feature))
  claim (result == 0) == (a == b)

  one_if(a.background != b.background)
    + one_if(a.pattern != b.pattern)
    + one_if(a.emblem != b.emblem)
    + one_if(a.emblem_color != b.emblem_color)
    + one_if(a.count != b.count)
}

fn one_if(is_true: Bool) -> Int {
  if is_true { 1 } else { 0 }
}

// Whether a change leaves every kept feature as it is.
pub fn keeps(kept: Features, design: Design, changed: Design) -> Bool {
  claim result == (every feature: Feature {
    if kept.has(feature) { not differs_in(design, changed, feature) }
  })

  (not kept.background or design.background == changed.background)
    and (not kept.pattern or design.pattern == changed.pattern)
    and (not kept.emblem or design.emblem == changed.emblem)
    and (not kept.emblem_color or design.emblem_color == changed.emblem_color)
    and (not kept.count or design.count == changed.count)
}

pub fn is_too_close(a: Design, b: Design, standard: Standard) -> Bool {
  // However lax the office is, two people never get the very same arms. However strict it is, it
  // never objects to arms that have nothing in common.
  claim if a == b { result }
  claim if (every feature: Feature { differs_in(a, b, feature) }) { not result }

  differences(a, b) < standard
}

// It makes no difference which of two designs came first.
pub proof fn closeness_is_mutual(a: Design, b: Design, standard: Standard) {
  claim is_too_close(a, b, standard) == is_too_close(b, a, standard)
}

pub fn is_clear(design: Design, rivals: [Design], standard: Standard) -> Bool {
  claim result == (every rival in rivals { differences(design, rival) >= standard })

  rivals.all(rival => not is_too_close(design, rival, standard))
}

pub fn count_too_close(design: Design, rivals: [Design], standard: Standard) -> Int {
  claim (result == 0) == is_clear(design, rivals, standard)

  rivals.count(rival => is_too_close(design, rival, standard))
}
