const april = YearMonth { year: 2026, month: 4 }

test "line breaks, blank lines and further columns are kept with their readings" {
  sheet = parse(
    "\u{feff}time,wh,state\r\n2026-04-01T00:30:00+02:00,-1.5,ok\r\n\n2026-05-01T00:00:00Z,7",
    april,
  )
  expect sheet.lines.map(line => line.energy?.units) == [-1500, 7000]
  expect sheet.lines.map(line => line.text.utf8_lossy())
    == ["\r\n2026-04-01T00:30:00+02:00,-1.5,ok", "\r\n\n2026-05-01T00:00:00Z,7"]
  expect sheet.trailer.is_empty()
}

test "damage is reported with its line" {
  expect parse("", april) fails Damage { line_number: 1, flaw: :bad_header }
  expect parse("time,kwh\n", april) fails Damage { line_number: 1, flaw: :bad_header }
  expect parse("time,wh\n\n2026-04-31T00:00:00Z,1", april) fails Damage {
    line_number: 3,
    flaw: :bad_time,
  }

  expect parse("time,wh\n2026-05-02T00:00:00Z,1", april) fails Damage {
    line_number: 2,
    flaw: :wrong_month,
  }

  cell = each("", ",0.0001", ",99999999999999999999")
  expect parse("time,wh\n2026-04-01T00:00:00Z{cell}\n", april) fails Damage {
    line_number: 2,
    flaw: :bad_energy,
  }
}

test "a reading is blank if its cell is empty, or is NaN in any capitals" {
  cell = each("", "{each("n", "N")}{each("a", "A")}{each("n", "N")}")
  line = "\n2026-04-10T12:00:00Z,{cell}{each("", ",", ",600,ok")}"
  sheet = parse("time,wh{line}{each("", "\n", "\r\n")}", april)
  expect sheet.lines.map(it => (it.energy, it.text.utf8_lossy())) == [(none, line)]
}

test "nothing else passes for a blank" {
  cell = each("N/A", "-nan", "+nan", " ", "\t", " NaN", "NaN ", "na", "nan0", "inf", "-", `""`)
  expect parse("time,wh\n2026-04-10T12:00:00Z,{cell}{each("", ",5")}\n", april) fails Damage {
    line_number: 2,
    flaw: :bad_energy,
  }
}

test "a blank reading needs a sound time" {
  (stamp, flaw) = each(
    ("", Flaw.bad_time),
    ("2026-04-10T12:00:00", Flaw.bad_time),
    ("2026-05-02T00:00:00Z", Flaw.wrong_month),
  )
  expect parse("time,wh\n{stamp},{each("", "NaN")}\n", april) fails Damage { line_number: 2, flaw }
}

test "only a month's name is a monthly file" {
  expect month_of("2026-04.csv") == april
  expect month_of(each("2026-4.csv", "2026-13.csv", "2026-04.csv~", "notes.csv")) is none
}

test "a damaged byte never causes a panic" (position: u8, byte: u8) {
  var contents = copy "time,wh\r\n2026-04-01T00:30:00+02:00,1.5\n2026-04-02T00:00:00Z,7,x\n".bytes
  contents[Int(position) % contents.size] = byte
  _ = parse(contents, april) catch _ { return }
}
