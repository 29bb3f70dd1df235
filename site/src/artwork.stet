// The paints and outlines that shields are drawn with. A shield is 100 wide and 120 high.
import ../../share/design { Color, Emblem, EmblemCount, Pattern }

pub const shield_outline: Literal = "M3 3H97V58C97 89 75 107 50 117C25 107 3 89 3 58Z"

pub table paint(color: Color) -> Literal {
  :gold   => "#f2c23e"
  :silver => "#f6f4ee"
  :red    => "#c8283a"
  :blue   => "#2a62bd"
  :green  => "#238550"
  :purple => "#8444a5"
  :black  => "#1d1c21"
}

// A pattern is drawn in a second shade of the background, since a second color would look like a
// sixth feature.
pub table shade(color: Color) -> Literal {
  :gold   => "#cf9719"
  :silver => "#c6c8cc"
  :red    => "#8a1524"
  :blue   => "#173c80"
  :green  => "#115531"
  :purple => "#54256f"
  :black  => "#4b4a54"
}

// The part of the shield that takes the second shade.
pub table shaded_part(pattern: Pattern) -> Literal {
  :plain     => ""
  :upright   => "M50 0H100V120H50Z"
  :across    => "M0 55H100V120H0Z"
  :diagonal  => "M0 0L100 110V120H0Z"
  :chevron   => "M0 92L50 40L100 92V120H0Z"
  :quartered => "M50 0H100V55H0V120H50Z"
  :crossed   => "M0 0L100 110V0L0 110Z"
}

// Where each emblem's center goes, and how much its outline is scaled.
pub data Arrangement { centers: List<(Int, Int)>, scale: F64 }

pub fn arrange(count: EmblemCount) -> Arrangement {
  claim result.centers.size == count

  match count {
    1 => Arrangement { centers: [(50, 53)], scale: 0.68 }
    2 => Arrangement { centers: [(28, 50), (72, 50)], scale: 0.41 }
    3 => Arrangement { centers: [(28, 30), (72, 30), (50, 79)], scale: 0.38 }
    4 => Arrangement { centers: [(29, 29), (71, 29), (31, 73), (69, 73)], scale: 0.33 }
    5 => Arrangement { centers: [(25, 23), (75, 23), (50, 52), (31, 80), (69, 80)], scale: 0.28 }
    else => Arrangement {
      centers: [(21, 23), (50, 23), (79, 23), (33, 57), (67, 57), (50, 90)],
      scale: 0.27,
    }
  }
}

// Each emblem runs from -50 to 50 both ways, and is filled by the even-odd rule.
pub table outline(emblem: Emblem) -> Literal {
  :star     => "M0-47L12-11H50L19 11L31 47L0 25L-31 47L-19 11L-50-11H-12Z"
  :crescent => "M-20-42A46 46 0 1 0 20-42A33 33 0 1 1-20-42Z"
  :cross    => "M-22-47H22Q8-28 7-7Q28-8 47-22V22Q28 8 7 7Q8 28 22 47H-22Q-8 28-7 7Q-28 8-47 22V-22Q-28-8-7-7Q-8-28-22-47Z"
  :lily     => "M0-50C20-30 16-12 6 10H-6C-16-12-20-30 0-50ZM9 10C13-14 30-24 41-15C51-6 45 13 31 12C37 0 24-6 18 10ZM-9 10C-13-14-30-24-41-15C-51-6-45 13-31 12C-37 0-24-6-18 10ZM-21 10H21V19H-21ZM-5 19H5Q14 36 0 50Q-14 36-5 19ZM8 19H16Q19 29 28 27Q24 42 13 33ZM-8 19H-16Q-19 29-28 27Q-24 42-13 33Z"
  :rose     => "M-16-22C-36-52-8-50 0-45C8-50 36-52 16-22C38-50 45-23 43-14C50-7 61 18 26 8C60 21 36 36 26 36C22 45 1 63 0 27C-1 63-22 45-26 36C-36 36-60 21-26 8C-61 18-50-7-43-14C-45-23-38-50-16-22ZM0-14A14 14 0 1 0 0 14A14 14 0 1 0 0-14ZM0-7A7 7 0 1 0 0 7A7 7 0 1 0 0-7Z"
  :shell    => "M-22-42H22L20-26L7-30L0-33L-7-30L-20-26ZM0-33L13 40Q0 54-13 40ZM0-33L35 27Q31 45 13 40ZM0-33L47 5Q51 23 35 27ZM0-33L-35 27Q-31 45-13 40ZM0-33L-47 5Q-51 23-35 27Z"
  :crown    => "M-38 20L-45-20L-21 0L0-30L21 0L45-20L38 20ZM-38 24H38V37H-38ZM0-44A7 7 0 1 0 0-30A7 7 0 1 0 0-44ZM-44-32A6 6 0 1 0-44-20A6 6 0 1 0-44-32ZM44-32A6 6 0 1 0 44-20A6 6 0 1 0 44-32Z"
  :tower    => "M-32-47H-18V-36H-7V-47H7V-36H18V-47H32V-24L22-16L25 34L34 40V48H11V27A11 11 0 0 0-11 27V48H-34V40L-25 34L-22-16L-32-24ZM-4-14H4V3H-4Z"
  :key      => "M-6-50H6V-45H31V-35H22V-29H31V-19H6V0H12V7H6V10A20 20 0 1 1-6 10V7H-12V0H-6ZM0 19A10 10 0 1 0 0 39A10 10 0 1 0 0 19Z"
  :sword    => "M0-52L9-38V15H-9V-38ZM-28 15H28V24H-28ZM-5 24H5V38H-5ZM0 37A7 7 0 1 0 0 51A7 7 0 1 0 0 37Z"
  :anchor   => "M-5-28A12 12 0 1 1 5-28V-23H25V-14H5V34Q24 32 31 19L23 16L44 3L46 28L39 24Q28 43 0 50Q-28 43-39 24L-46 28L-44 3L-23 16L-31 19Q-24 32-5 34V-14H-25V-23H-5ZM0-44A5 5 0 1 0 0-34A5 5 0 1 0 0-44Z"
  :eagle    => "M-19-36Q-18-44-9-44Q0-53 7-44L12-43L7-37Q5-25 11-19Q25-17 28-31Q32-43 47-44L41-33L51-29L43-22L51-13L41-11L46 1L35-2L36 11L27 3L23 13L17 2L11 5L25 22L35 20L31 27L36 34L27 32L23 39L21 29L8 18L6 25L15 43L6 40L0 51L-6 40L-15 43L-6 25L-8 18L-21 29L-23 39L-27 32L-36 34L-31 27L-35 20L-25 22L-11 5L-17 2L-23 13L-27 3L-36 11L-35-2L-46 1L-41-11L-51-13L-43-22L-51-29L-41-33L-47-44Q-32-43-28-31Q-25-17-11-19Q-4-26-7-35Z"
}

// Two choices that looked alike would make different arms look the same.
expect Set.of(Emblem.all.map(emblem => "{outline(emblem)}")).size == Emblem.all.size
expect Set.of(Pattern.all.map(pattern => "{shaded_part(pattern)}")).size == Pattern.all.size

expect Set.of(Color.all.flat_map(color => ["{paint(color)}", "{shade(color)}"])).size
  == 2 * Color.all.size
