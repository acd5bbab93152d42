// Numbers the days, so that dates that are near each other get numbers that are too.
//
// Every month is given 31 days, and every year of ordinal dates 366. That wastes a few hundredths
// of a bit, needs no calendar, and lets a date such as 30 February pass.
import ./numbers { Value }

pub type DateFormat =
  | year_month_day
  | year_day  // the day is from 001 to 366
  | month_day_year(YearSize)
  | day_month_year(YearSize)

pub table YearSize | scale: Int {
  two_digits       | 100
  four_digits      | 10_000
}

// A C is a digit for the century.
pub table format_named(name: Str) -> DateFormat? {
  "YYYYMMDD" or "CYYMMDD" or "YYMMDD" => :year_month_day
  "YYYYDDD" or "CYYDDD" or "YYDDD"    => :year_day
  "MMDDYYYY"                          => :month_day_year(:four_digits)
  "MMDDYY"                            => :month_day_year(:two_digits)
  "DDMMYYYY"                          => :day_month_year(:four_digits)
  "DDMMYY"                            => :day_month_year(:two_digits)
  else                                => none
}

const year_days = 12 * 31

// Returns the date's day number, or none if its digits aren't a date, as with 00000000.
pub fn DateFormat.day_of(self, digits: Value) -> Value? {
  // Every date comes back from its day number.
  claim if result is some(day) { @digits_of(day) == digits }

  match self {
    :year_month_day => day_number(digits / 10_000, digits / 100 % 100, digits % 100)
    :year_day => if 1 <= digits % 1000 <= 366 {
      digits / 1000 * 366 + digits % 1000 - 1
    } else {
      none
    }
    :month_day_year(year) => {
      day_number(digits % year.scale, digits / year.scale / 100, digits / year.scale % 100)
    }
    :day_month_year(year) => {
      day_number(digits % year.scale, digits / year.scale % 100, digits / year.scale / 100)
    }
  }
}

fn day_number(year: Int, month: Int, day: Int) -> Value? {
  if 1 <= month <= 12 and 1 <= day <= 31 {
    year * year_days + (month - 1) * 31 + day - 1
  } else {
    none
  }
}

// Undoes `day_of`. Returns none if the date would have too many digits.
pub fn DateFormat.digits_of(self, number: Value) -> Value? {
  (year, month, day) =
    (number / year_days, number % year_days / 31 + 1, number % year_days % 31 + 1)
  Value.of(match self {
    :year_month_day => 10_000 * year + 100 * month + day
    :year_day => number / 366 * 1000 + number % 366 + 1
    :month_day_year(size) => (100 * month + day) * size.scale + year
    :day_month_year(size) => (100 * day + month) * size.scale + year
  })
}
