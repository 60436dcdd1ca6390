fn hour(n: Int) -> Moment { Moment.epoch() + 1h * n }

fn link(sensor: Str, row: Str, from: Int, until: Int? = none) -> Link {
  Link { sensor, row, span: Span { from: hour(from), until: until.map(n => hour(n)) } }
}

test "a link starts at its first moment, and stops just before its end" {
  links = [link("A", "B", 1, 3), link("B", "A", 1, 3)]
  expect [0, 1, 2, 3].map(n => "{owner(links, "A", hour(n))}") == ["A", "B", "B", "A"]
  expect owner(links, "C", hour(2)) == "C"
}

test "a later link overrides an earlier one only where they overlap" {
  rotation = [link("A", "B", 0), link("B", "C", 0), link("C", "A", 0)]
  links = Wiring.of(rotation + [link("A", "C", 2, 4), link("B", "B", 2, 4)]).links
  expect ["A", "B", "C"].map(sensor => "{owner(links, sensor, hour(3))}") == ["C", "B", "A"]
  expect ["A", "B", "C"].map(sensor => "{owner(links, sensor, hour(4))}") == ["B", "C", "A"]
}

test "a row whose own sensor hasn't moved is taken" {
  expect Wiring.of([link("A", "B", 5)]) fails Clash { first: "A", second: "B", row: "B", .. }
}

test "a clash is found where one half of a swap ends early" {
  clash = Wiring.of([link("A", "B", 0), link("B", "A", 0, 900_000)]) catch found {
    expect found == Clash { first: "A", second: "B", row: "B", time: hour(900_000) }
    return
  }

  panic("accepted {clash.links.size} links")
}

type Name = a | b | c
type Hour = Int where 0 <= it <= 4

test "links are refused just when some hour has a clash" (drawn: List<(Name, Name, Hour, Hour?)>) {
  links = drawn.map(((sensor, row, from, until)) => link(sensor.name, row.name, from, until))
  var has_clash = false
  for n in 0..=5 {
    var rows = [Name.a, Name.b, Name.c]
    for (sensor, row, from, until) in drawn {
      if from <= n < (until else 9) { rows[Int(sensor)] = row }
    }

    if Set.of(rows).size < 3 { has_clash = true }
    for sensor in Name.all {
      expect owner(links, sensor.name, hour(n)) == rows[Int(sensor)].name
    }
  }

  if has_clash {
    expect Wiring.of(links) fails Clash { .. }
  } else {
    expect Wiring.of(links).links == links
  }
}
