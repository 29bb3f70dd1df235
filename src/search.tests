// What the calls for the desk and for a file suggest, worked out by hand.
import server/scenarios { TestClient }
import ../share/comparing { all_features, differences, Features }
import ../share/design { Color, Design, Pattern }
import ./account { joined }
import ./cases
import ./main { play }
import ./office
import ./office { apply, five_stars, on_blue, record, researcher, silver_stars, stars, status_of }
import ./search
import ./suggesting { Suggestions }

with scenarios

fn at_desk(person: TestClient, design: Design, kept: Features) -> Suggestions {
  person.send(Server.search.look_up(design, kept: kept)).suggestions
}

fn in_file(staff: TestClient, id: Str) -> Suggestions {
  (staff.send(Server.cases.file(id)).findings else panic("it's waiting")).suggestions
}

fn are_just(found: Suggestions, expected: [Design]) -> Bool {
  found.changes.size == expected.size
    and expected.all(it => found.changes.has(it))
    and found.dead_end is none
}

const divided_silver_stars = Pattern.all.filter(it => it != :plain).map(silver_stars)

test "when no single change will do, the desk gives the nearest designs that keep what's marked" {
  play(() => {
    ann = joined("ann")
    _ = record(researcher("rita"), "Vere", stars)
    nearest = at_desk(ann, stars, Features {}).changes
    expect nearest.size == 275
      and nearest.all(it => differences(it, stars) == 2 and it.has_contrast())
    expect nearest.count(it => it.background != :blue and it.emblem_color != :gold) == 14
    expect are_just(at_desk(ann, stars, on_blue), divided_silver_stars)

    office.set_standard(3)
    further = at_desk(ann, stars, Features { emblem: true, count: true }).changes
    expect further.size == 84
      and further.all(
        it => it.background != :blue and it.emblem_color != :gold and it.pattern != :plain
      )
  })
}

test "single changes with poor contrast are joined by the nearest designs that have good contrast" {
  play(() => {
    rita = researcher("rita")
    _ = record(rita, "Kerr", Design { ..stars, background: :red })
    _ = record(rita, "Murray", Design { ..silver_stars(:plain), count: 4 })
    var expected = List<Design>()
    for color in [Color.red, :blue, :green, :purple, :black] {
      for background in [Color.gold, :silver] {
        expected.push(Design { ..stars, background, emblem_color: color })
      }

      if color != :blue { expected.push(Design { ..stars, emblem_color: color }) }
      if color is not :red | :blue {
        expected.push(Design { ..silver_stars(:plain), background: color })
      }
    }

    found = at_desk(joined("ann"), stars, Features { pattern: true, emblem: true, count: true })
    expect expected.size == 4 + 13 and are_just(found, expected)
  })
}

test "if nothing with good contrast will do, the desk gives the nearest with poor contrast" {
  play(() => {
    red_stars = Design { ..stars, emblem_color: :red }
    _ = record(researcher("rita"), "Hay", red_stars)
    kept = Features { background: true, emblem: true, emblem_color: true }
    found = at_desk(joined("ann"), red_stars, kept).changes
    expect found.size == 30
      and found.all(it => it.pattern != :plain and it.count != 3 and not it.has_contrast())
  })
}

test "if no design will do, the desk names the marks that are worth lifting, or says that none is free" {
  play(() => {
    (rita, ann) = (researcher("rita"), joined("ann"))
    kerr = record(rita, "Kerr", Design { ..stars, background: :red })
    expect at_desk(ann, stars, all_features)
      == Suggestions { dead_end: :none_will_do([:pattern, :emblem, :emblem_color, :count]) }
    office.remove(rita, kerr)
    expect at_desk(ann, stars, all_features) == Suggestions {}

    office.set_standard(5)
    for background in Color.all {
      emblem_color = if background is :gold { Color.red } else { :gold }
      _ = record(rita, "Kerr", Design { ..stars, background, emblem_color })
    }

    expect at_desk(ann, stars, each(all_features, Features {}))
      == Suggestions { dead_end: :none_is_free }
  })
}

test "a file suggests what its applicant's search does, less what the line takes, and only that can be attached" {
  play(() => {
    (rita, ann, bo) = (researcher("rita"), joined("ann"), joined("bo"))
    _ = record(rita, "Vere", stars)
    id = apply(bo, stars, kept: on_blue)
    _ = apply(ann, Design { ..silver_stars(:across), count: 4 })
    expect are_just(at_desk(bo, stars, on_blue), divided_silver_stars)
    expect are_just(in_file(rita, id), divided_silver_stars.filter(it => it.pattern != :across))
    for unfit in [silver_stars(:across), Design { ..stars, background: :red, pattern: :chevron }] {
      expect office.send_back(rita, id, "Try this.", changes: [unfit]) fails e
        and e.kind is :invalid
    }

    office.send_back(rita, id, "Try this.", changes: [silver_stars(:chevron)])
    expect status_of(bo, id) is :returned(_)
  })
}

test "a file looks no further when the line takes every suggestion, though the office's desk does" {
  play(() => {
    (rita, ann, bo) = (researcher("rita"), joined("ann"), joined("bo"))
    _ = record(rita, "Vere", five_stars)
    (id, _) = (apply(bo, stars, kept: on_blue), apply(ann, stars))
    own = at_desk(bo, stars, on_blue).changes
    expect own.size == 11 and own.all(it => differences(it, stars) == 1)
    expect own.count(it => not it.has_contrast()) == 4
    expect in_file(rita, id) == Suggestions { dead_end: :line_takes_all }
    expect are_just(at_desk(rita, stars, on_blue), divided_silver_stars)
    for further in divided_silver_stars {
      expect office.send_back(rita, id, "Try this.", changes: [further]) fails e
        and e.kind is :invalid
    }

    office.send_back(rita, id, "Think again.")
    expect status_of(bo, id) is :returned(_)
  })
}

test "an application that has to wait gets no suggestions" {
  play(() => {
    _ = apply(joined("ann"), five_stars)
    expect in_file(researcher("rita"), apply(joined("bo"), stars)) == Suggestions {}
  })
}
