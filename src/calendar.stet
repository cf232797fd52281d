// Callers name months by the calendar. Inside the library they're numbered, for arithmetic.
import time { YearMonth }

// The calendar ends with the year 9999.
pub const period_count = 120_000

// The number of months since January of the year 0.
pub type Period = Int where 0 <= it < period_count

pub fn period_of(month: YearMonth) -> Period { month.year * 12 + month.month - 1 }

pub fn month_of(period: Period) -> YearMonth {
  claim period_of(result) == period

  YearMonth { year: period / 12, month: period % 12 + 1 }
}

expect month_of(period_of(YearMonth { year: 2026, month: 12 }) + 1)
  == YearMonth { year: 2027, month: 1 }
