// Cuts a span of time into a report's periods.
import time { Date }
import zone { Zone }
import ./problem { Problem }
import ./wiring { Span, is_during }

const max_periods = 10_000

pub type Unit = day | month

// Each period runs from one edge up to the next, so there can be no gap or overlap between two.
pub type Periods { pub readonly edges: List<Moment> }
  claim @edges.size >= 2 and are_rising(@edges)

spec fn are_rising(edges: [Moment]) -> Bool {
  every later in 0..edges.size {
    every earlier in 0..later { edges[earlier] < edges[later] }
  }
}

pub spec fn Periods.is_in(self, period: Int, time: Moment) -> Bool {
  0 <= period < @edges.size - 1 and @edges[period] <= time < @edges[period + 1]
}

pub spec fn Periods.spans(self, time: Moment) -> Bool {
  @edges[0] <= time < @edges[@edges.size - 1]
}

// Cuts the span where each local day or month starts, or not at all if there's no unit.
pub fn Periods.of(from: Moment, until: Moment, unit: Unit?, farm_zone: Zone) -> Periods {
  claim if succeeds {
    result.edges.first() == from and result.edges.last() == until
  }

  claim if succeeds { result.edges.size - 1 <= 10_000 }
  claim if unit is none { succeeds == (from < until) }
  claim if unit is none and succeeds { result.edges.size == 2 }

  if until <= from { fail Problem { message: "--until has to be after --from" } }

  var edges: List<Moment> = [from]
  if unit is some(step) {
    var next: Date? = step.first_day(farm_zone.to_local(from).date)
    while next is some(date) {
      start = farm_zone.start_of_day(date)
      if start >= until { break }

      // This leaves out a day that began by `from`, and one that the zone skipped.
      if start > edges[edges.size - 1] { edges.push(start) }
      if edges.size > max_periods {
        fail Problem { message: "there would be over {max_periods.with_commas()} periods" }
      }

      next = step.after(date)
    }
  }

  edges.push(until)
  Periods { edges }
}

fn Unit.first_day(self, date: Date) -> Date {
  match self {
    :day => date
    :month => date.with_day(1)
  }
}

// Returns none at the calendar's end.
fn Unit.after(self, date: Date) -> Date? {
  match self {
    :day => date.plus_days(1)
    :month => date.plus_months(1)
  }
}

pub fn Periods.count(self) -> Int { @edges.size - 1 }

pub fn Periods.whole(self) -> Span {
  claim every time: Moment { is_during(time, result) == @spans(time) }

  Span { from: @edges[0], until: @edges[@count()] }
}

// Returns the position of the period that has this time, if any does.
pub fn Periods.find(self, time: Moment) -> Int? {
  // Each time in the span is in just one period, and no other time is in any.
  claim every period: Int { (result == period) == @is_in(period, time) }
  claim (result is not none) == @spans(time)

  passed = @edges.partition_point(edge => edge <= time)
  if 0 < passed < @edges.size { passed - 1 } else { none }
}
