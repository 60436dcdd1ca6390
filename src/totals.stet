// Each row's energy, as it was logged and as it's corrected.
import unicode
import ./monthly { WattHours }

// The sums are in thousandths of a watt-hour.
pub type Totals { logged: Map<Text, i128>, corrected: Map<Text, i128> }
  // The corrections don't change the farm's total.
  claim @logged.values().sum() == @corrected.values().sum()

pub fn Totals.new() -> Totals { Totals { logged: Map(), corrected: Map() } }

// Counts a reading that was logged under `sensor`, and belongs to `row`.
pub fn Totals.add(edit self, sensor: Str, row: Str, energy: WattHours) {
  @logged.get_or_insert(sensor, 0) += energy.units
  @corrected.get_or_insert(row, 0) += energy.units
}

// Lists `rows`, and any other row that has been counted.
pub fn Totals.table(self, rows: [Text]) -> Text {
  var lines: List<List<Text>> = [["row", "logged Wh", "corrected Wh", "change"]]
  for row in Set.of(rows + @logged.keys() + @corrected.keys()) {
    lines.push(cells(row, @logged.get(row) else 0, @corrected.get(row) else 0))
  }

  lines.push(cells("(farm)", @logged.values().sum(), @corrected.values().sum()))
  unicode.format_table(lines, [:left, :right, :right, :right]).trim_end()
}

fn cells(name: Str, logged: i128, corrected: i128) -> List<Text> {
  sign = if corrected > logged { "+" } else { "" }
  [name, watt_hours(logged), watt_hours(corrected), sign + watt_hours(corrected - logged)]
}

fn watt_hours(thousandths: i128) -> Text {
  if thousandths < 0 { return "-" + watt_hours(-thousandths) }
  "{thousandths / 1000}.{Int(thousandths % 1000).zero_pad(3)}"
}

expect watt_hours(-5) == "-0.005"

test "the largest readings add up exactly" {
  var totals = Totals.new()
  for _ in 0..2 { totals.add("A", "B", WattHours.units(Int.max_value())) }
  expect totals.table(["A", "B"]).contains("+18446744073709551.614")
}
