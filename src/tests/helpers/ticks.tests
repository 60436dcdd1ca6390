// Lines for small generated files. With just six different ones, rows often have equal lines, and
// loggers often repeat theirs.

pub table Day | date: Str {
  early       | "2026-04-05"
  middle      | "2026-04-15"
  late        | "2026-04-25"
}

pub data Tick { day: Day, is_zero: Bool }

pub type Ticks = List<Tick> where it.size <= 4

// Each line follows its line break.
pub fn lines_of(ticks: [Tick], line_break: Str) -> List<Text> {
  ticks.map(tick => "{line_break}{tick.day.date}T00:00:00Z,{if tick.is_zero { 0 } else { 1 }}")
}
