// The time, and the calendar months that it falls in. A month is in UTC.
import time { YearMonth }
import server/db { Tx }
import server/row

// This is the database's time, so that every copy of the server goes by one clock.
pub fn now(edit tx: Tx) -> Moment { row.required(tx.one<Moment>("select now()")) }

// From `start` up to, but not including, `end`.
pub data Period { start: Moment, end: Moment }

pub fn month(named: YearMonth) -> Period {
  Period { start: named.first_day().start_of_day(), end: named.last_day().start_of_day() + 24h }
}

pub fn month_of(moment: Moment) -> Period { month(time.date(moment).year_month()) }
