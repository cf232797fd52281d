// Short ways to write the inputs of a test.
import time { YearMonth }
import ./calendar { Period, period_of }
import ./terms { Terms }

pub fn month(text: Str) -> YearMonth { YearMonth.read(text) else panic("that isn't a month") }

pub fn period(text: Str) -> Period { period_of(month(text)) }

// These charge 100.00 a month, from January to December 2026.
pub fn one_year() -> Terms {
  Terms { cost: 1200, start: month("2026-01"), life_months: 12, method: :straight_line }
}
