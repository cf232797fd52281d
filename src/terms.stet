// The figures that a component is depreciated by, and the charge that they give for one month.
import time { YearMonth }
import ./calendar { Period, period_count, period_of }
import ./money { Amount, Money, SignedAmount }
import ./refusal { Problem }

pub type Method = straight_line | sum_of_years_digits | declining_150 | double_declining

pub type Life = Int where 1 <= it <= period_count

pub data Terms {
  cost: Amount,
  salvage: Amount = 0,
  start: YearMonth,   // The first month that's charged.
  life_months: Life,  // The whole life, counted from `start`.
  method: Method,
}

// The first period after the component's life.
pub fn Terms.end(self) -> Int { period_of(@start) + @life_months }

pub spec fn Terms.depreciable(self) -> Money { @cost - @salvage }

pub spec fn Terms.make_sense(self) -> Bool { @salvage <= @cost and @end() <= period_count }

pub fn Terms.validate(self) {
  if @salvage > @cost { fail Problem.salvage_above_cost }
  if @end() > period_count { fail Problem.past_the_calendar }
}

// What the method asks for one month, as NOTES.md has it. Only claims use this.
pub spec fn Terms.charge_due(self, period: Int, book_value: Money) -> Money {
  opaque

  claim if book_value <= @salvage or period < period_of(@start) { result == 0 }

  left = book_value - @salvage
  months = period_of(@start) + @life_months - period
  if left <= 0 or period < period_of(@start) { return 0 }
  if months <= 1 { return left }

  even = rounded(left, 1, months)
  match @method {
    :straight_line => even
    :sum_of_years_digits => rounded(left, (months + 11) / 12, digits_through(months))
    :declining_150 => min(left, max(even, rounded(book_value, 150, 100 * @life_months)))
    :double_declining => min(left, max(even, rounded(book_value, 200, 100 * @life_months)))
  }
}

// A fraction of an amount, to the nearest cent, with half a cent rounded up.
spec fn rounded(amount: Money, top: Int, bottom: Int) -> Money {
  require bottom >= 1

  Money.units((2 * amount.units * top + bottom) / (2 * bottom))
}

// The last twelve months of a life weigh 1 each, the twelve before them 2, and so on.
spec fn digits_through(months: Int) -> Int {
  claim result >= months

  if months <= 0 { 0 } else { digits_through(months - 1) + (months + 11) / 12 }
}

// A charge depends only on where the component stands, and not on how it got there. So later
// months make up for rounding, and a schedule can be picked up in any month, under any terms.
pub fn Terms.charge(self, period: Period, book_value: SignedAmount) -> Amount {
  claim result == @charge_due(period, book_value)

  // No charge passes the salvage value, and the life's last month reaches it.
  claim result <= max(book_value - @salvage, 0)
  claim if period >= @end() - 1 { result == max(book_value - @salvage, 0) }

  if period < period_of(@start) or book_value <= @salvage { return 0 }

  remaining: Amount = book_value - @salvage
  months_left = @end() - period
  if months_left <= 1 { return remaining }

  even_share = share(remaining, 1, months_left)
  match @method {
    :straight_line => even_share
    :sum_of_years_digits => share(remaining, digit(months_left), digit_total(months_left))
    :declining_150 => @declining_charge(book_value, 150).clamp(even_share, remaining)
    :double_declining => @declining_charge(book_value, 200).clamp(even_share, remaining)
  }
}

// Applies a percentage of the straight-line rate to the book value.
fn Terms.declining_charge(self, book_value: Amount, percent: Int) -> Amount {
  share(book_value, percent, @life_months * 100)
}

// A month's weight is the number of years that are left, counting its own.
fn digit(months_left: Life) -> Int { months_left.ceil_div(12) }

// Adds up `digit` over all the months that are left.
fn digit_total(months_left: Life) -> Int {
  claim result == digits_through(months_left)

  proof digits_add_up(months_left)
  whole_years = months_left / 12
  (whole_years + 1) * (6 * whole_years + months_left % 12)
}

fn share(amount: Amount, part: Int, whole: Int) -> Amount {
  require 0 <= part <= whole, whole >= 1

  claim result == rounded(amount, part, whole)

  amount.mul_div(part, whole, :half_up) else panic("a share is no more than its amount")
}

proof fn digits_add_up(months: Int) {
  require months >= 0
  claim digits_through(months) == (months / 12 + 1) * (6 * (months / 12) + months % 12)

  if months > 0 { digits_add_up(months - 1) }
}
