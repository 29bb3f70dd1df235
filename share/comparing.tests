const stars = Design {
  background: :blue,
  pattern: :plain,
  emblem: :star,
  emblem_color: :gold,
  count: 3,
}

expect differences(stars, stars) == 0
expect differences(stars, Design { ..stars, count: 6 }) == 1
expect differences(stars, Design { ..stars, pattern: :across, emblem: :key }) == 2

// Swapping the two colors changes both.
expect differences(stars, Design { ..stars, background: :gold, emblem_color: :blue }) == 2
