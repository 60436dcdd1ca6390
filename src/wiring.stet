// Works out which row each sensor was really measuring at any time.
//
// A sensor goes by the name of the row that it reports under, so a sensor that no link covers is
// measuring the row of its own name.

// The times from `from` up to, but not including, `until`. Without `until`, it never ends.
pub data Span { from: Moment, until: Moment? = none }

// The claims use this and never `covers`, so that a slip in the code can't change them too.
pub spec fn is_during(time: Moment, span: Span) -> Bool {
  match span.until {
    some(end) => span.from <= time < end
    none => span.from <= time
  }
}

pub fn Span.covers(self, time: Moment) -> Bool {
  claim result == is_during(time, self)

  @from <= time and not (@until is some(end) and end <= time)
}

pub fn Span.overlaps(self, other: Span) -> Bool { @covers(other.from) or other.covers(@from) }

// Says that during `span`, the sensor was measuring `row`.
pub data Link { sensor: Text, row: Text, span: Span }

// Two sensors that would both have `row` at `time`.
pub data Clash { first: Text, second: Text, row: Text, time: Moment }

// The last link that covers this sensor at this time decides.
pub spec fn true_row(links: [Link], sensor: Str, time: Moment) -> Str {
  last = links.last() else return sensor
  if last.sensor == sensor and is_during(time, last.span) { return last.row }
  true_row(links[..links.size - 1], sensor, time)
}

spec fn is_clear_at(links: [Link], time: Moment) -> Bool {
  every first: Text, second: Text {
    if first != second {
      true_row(links, first, time) != true_row(links, second, time)
    }
  }
}

spec fn is_real(clash: Clash, links: [Link]) -> Bool {
  clash.first != clash.second
    and true_row(links, clash.first, clash.time) == clash.row
    and true_row(links, clash.second, clash.time) == clash.row
}

pub type Wiring { pub readonly links: List<Link> }
  // Two sensors never have the same row at once.
  claim every time: Moment { is_clear_at(@links, time) }

// Later links override earlier ones. Fails with the earliest Clash, if there is one.
pub fn Wiring.of(links: [Link]) -> Wiring {
  claim if succeeds { result.links == links }
  claim if fails Clash(clash) { is_real(clash, links) }

  times = turning_points(links)
  for time in times {
    if clash_at(links, time) is some(clash) { fail clash }
  }

  prove every time: Moment { is_clear_at(links, time) } by { clear_between(links, times, time) }
  Wiring { links }
}

// Returns the row that the sensor's reading at this time belongs to.
pub fn owner(links: [Link], sensor: Str, time: Moment) -> Str {
  claim result == true_row(links, sensor, time)

  for link in reverse links {
    if link.span.covers(time) and link.sensor == sensor { return link.row }
  }

  sensor
}

// Leaves out the links that don't matter to these sensors in this span, to keep `owner` quick.
pub fn narrowed(links: [Link], sensors: Set<Text>, span: Span) -> List<Link> {
  claim every sensor: Text, time: Moment {
    if sensors.has(sensor) and is_during(time, span) {
      true_row(result, sensor, time) == true_row(links, sensor, time)
    }
  }

  var kept = List<Link>()
  for link in links {
    if link.span.overlaps(span) and sensors.has(link.sensor) { kept.push(link) }
  }

  kept
}

// Returns the only times at which the wiring can change, in order.
fn turning_points(links: [Link]) -> List<Moment> {
  claim has_every_end(result, links)

  var times = Set<Moment>()
  for at, link in links {
    invariant every done in links[..at] { times.has(done.span.from) }
    invariant every done in links[..at] {
      if done.span.until is some(end) { times.has(end) }
    }

    times.add(link.span.from)
    if link.span.until is some(end) { times.add(end) }
  }

  times.keys().sorted()
}

fn clash_at(links: [Link], time: Moment) -> Clash? {
  claim if result is some(clash) { is_real(clash, links) } else { is_clear_at(links, time) }

  rows = rewired_at(links, time)
  var sensors = Map<Text, Text>()
  for sensor, row in rows {
    invariant every taken, seen in sensors { rows.get(seen) == taken and not _rest.has(seen) }
    invariant every seen, taken in rows {
      _rest.has(seen) or (rows.has(taken) and sensors.get(taken) == seen)
    }

    // The row's own sensor is still on it, unless a link says otherwise.
    if not rows.has(row) { return Clash { first: sensor, second: row, row, time } }
    if sensors.get(row) is some(first) { return Clash { first, second: sensor, row, time } }
    sensors[row] = sensor
  }

  none
}

// Returns the row of each sensor that a link covers at this time.
fn rewired_at(links: [Link], time: Moment) -> Map<Text, Text> {
  claim every sensor: Text {
    true_row(links, sensor, time) == (result.get(sensor) else sensor)
  }

  var rows = Map<Text, Text>()
  for link in links {
    if link.span.covers(time) { rows[link.sensor] = link.row }
  }

  rows
}

spec fn has_every_end(times: [Moment], links: [Link]) -> Bool {
  every link in links {
    times.has(link.span.from) and if link.span.until is some(end) { times.has(end) } else { true }
  }
}

spec fn latest_by(times: [Moment], limit: Moment) -> Moment? {
  claim if result is some(latest) {
    times.has(latest) and latest <= limit and every time in times { time <= latest or time > limit }
  } else {
    every time in times { time > limit }
  }

  last = times.last() else return none
  others = latest_by(times[..times.size - 1], limit)
  if last > limit or (others is some(other) and other > last) { others } else { last }
}

// The wiring at any time is that of the turning point before it, so only those need checking.
proof fn clear_between(links: [Link], times: [Moment], time: Moment) {
  require has_every_end(times, links), every point in times { is_clear_at(links, point) }
  claim is_clear_at(links, time)

  if latest_by(times, time) is some(point) {
    prove every sensor: Text {
      true_row(links, sensor, time) == true_row(links, sensor, point)
    } by {
      same_links_same_row(links, sensor, time, point)
    }
  }
}

proof fn same_links_same_row(links: [Link], sensor: Str, time: Moment, other: Moment) {
  require every link in links { is_during(time, link.span) == is_during(other, link.span) }
  claim true_row(links, sensor, time) == true_row(links, sensor, other)

  if links.size > 0 {
    same_links_same_row(links[..links.size - 1], sensor, time, other)
  }
}
