test "each month begins where the last one ended, and has its first and last moments" {
  var start = time.parse("1999-01-01T00:00:00Z") else panic("it's a time")
  for year in 1999..=2401 {
    is_leap = year % 4 == 0 and (year % 100 != 0 or year % 400 == 0)
    for at, days in [31, if is_leap { 29 } else { 28 }, 31, 30, 31, 30, 31, 31, 30, 31, 30, 31] {
      period = Period { start, end: start + 24h * days }
      expect month(YearMonth { year, month: at + 1 }) == period
      expect month_of(period.start) == period and month_of(period.end - 1us) == period
      start = period.end
    }
  }
}
