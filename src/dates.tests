fn named(name: Str) -> DateFormat { format_named(name) else panic("there's no such format") }

test "New Year's Day follows New Year's Eve in every format" {
  for (name, eve, day) in [
    ("YYYYMMDD", 2026_12_31, 2027_01_01),
    ("CYYMMDD", 99_12_31, 100_01_01),
    ("YYMMDD", 26_12_31, 27_01_01),
    ("YYYYDDD", 2024_366, 2025_001),
    ("CYYDDD", 124_366, 125_001),
    ("YYDDD", 24_366, 25_001),
    ("MMDDYYYY", 12_31_2026, 1_01_2027),
    ("MMDDYY", 12_31_26, 1_01_27),
    ("DDMMYYYY", 31_12_2026, 1_01_2027),
    ("DDMMYY", 31_12_26, 1_01_27),
  ] {
    format = named(name)
    number = format.day_of(eve) else panic("it's a date")
    expect format.day_of(day) == number + 1
    expect format.digits_of(number) == eve and format.digits_of(number + 1) == day
  }
}

test "what isn't a date has no day number" {
  expect named("YYYYMMDD").day_of(each(0, 9999_99_99, 2027_13_01, 2027_01_00, 2027_01_32)) is none
}

expect named("YYDDD").day_of(27_000) is none and named("YYDDD").day_of(27_367) is none
expect named("DDMMYY").day_of(1_01_01_27) is none
