const lilies = Design {
  background: :blue,
  pattern: :plain,
  emblem: :lily,
  emblem_color: :gold,
  count: 3,
}

const eagle = Design {
  background: :silver,
  pattern: :upright,
  emblem: :eagle,
  emblem_color: :black,
  count: 1,
}

expect describe(lilies) == "Three gold lilies on blue"
expect describe(eagle) == "One black eagle on silver, divided upright"
expect blazon(lilies) == "Azure, three fleurs-de-lis Or"
expect blazon(eagle) == "Per pale light and dark Argent, an eagle displayed Sable"

expect change(lilies, Design { ..lilies, emblem_color: :red, emblem: :rose, count: 1 })
  == "Change the emblem to rose, the emblem color to red and the number to one (poor contrast)"

test "a divided shield is blazoned with both of its shades" {
  expect Pattern.all.map(pattern => Text(blazon(Design { ..lilies, pattern }).cut(',').0)) == [
    "Azure",
    "Per pale light and dark Azure",
    "Per fess light and dark Azure",
    "Per bend light and dark Azure",
    "Per chevron light and dark Azure",
    "Quarterly light and dark Azure",
    "Per saltire light and dark Azure",
  ]
}

test "a divided black shield is blazoned with its dark shade first" {
  stars = Design { ..lilies, emblem: :star, background: :black, pattern: :across }
  expect blazon(stars) == "Per fess dark and light Sable, three mullets Or"
  expect blazon(Design { ..stars, pattern: :plain }) == "Sable, three mullets Or"
  expect blazon(Design { ..stars, background: :blue })
    == "Per fess light and dark Azure, three mullets Or"
}

test "designs that differ in any one feature are worded differently" {
  var designs = List<Design>()
  for pattern in Pattern.all {
    for emblem in Emblem.all {
      for count in 1..=6 { designs.push(Design { ..lilies, pattern, emblem, count }) }
    }
  }

  for color in Color.all.filter(it => it != :blue and it != :gold) {
    designs.extend([
      Design { ..lilies, background: color },
      Design { ..lilies, emblem_color: color },
    ])
  }

  expect Set.of(designs.map(describe)).size == designs.size
  expect Set.of(designs.map(blazon)).size == designs.size
}
