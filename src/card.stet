// One component's entries and postings, kept up together as its months are closed.
import time { YearMonth }
import ./book { Component, Posting, may_hide_a_total }
import ./calendar { Period, period_of }
import ./journal { Entry, Kind, LedgerAccount }
import ./money { Money, SignedAmount }
import ./movement { Figure, Movement }
import ./policy { Policy }
import ./refusal { Problem }
import ./years { EarlierYears }

pub type Card {
  policy: Policy,
  asset: Text,
  pub readonly component: Component,  // With the postings for the entries below.
  posted: Money,                      // The total of its postings.
  pub readonly started: Period,       // The earliest start that's been booked for it.
  pub readonly entries: List<Entry> = [],
}
  claim every entry in @entries { entry.balances() }

pub fn Card.new(
  policy: Policy,
  asset: Str,
  take component: Component,
  posted: Money,
  started: Period,
) -> Card {
  Card { policy, asset, component, posted, started }
}

pub spec fn Card.figure(self, figure: Figure) -> Money {
  match figure {
    :cost => journal.debited(@entries, :cost)
    :depreciation => -journal.debited(@entries, :accumulated_depreciation)
    :posted => @component.posted.sum(posting => Money(posting.amount))
  }
}

// Movements have to come in the order that they're booked.
pub fn Card.enter(edit self, movement: Movement) {
  proved require movement.adds_up()

  claim if succeeds {
    every figure: Figure {
      @figure(figure) == (old self).figure(figure) + movement.change_in(figure)
    }
  }

  match movement.effect {
    :cost(amount) => @add_entry(movement, :cost, [(:cost, amount), (:clearing, -amount)])
    :charge(amount) => @depreciate(movement, :charge, amount, 0)
    :catch_up(amount, earlier) => @depreciate(movement, :catch_up, amount, @retained_part(earlier))
    :disposal(disposal, retained) => @add_entry(movement, :disposal, [
      (:accumulated_depreciation, disposal.depreciation),
      (:clearing, disposal.proceeds),
      (:retained_earnings, -retained),
      (:gain_or_loss, retained - disposal.gain),
      (:cost, -disposal.cost),
    ])
    :corrected_start(start) => @correct_start(movement.month, start)
  }
}

// `retained` is the part of the amount that goes to retained earnings.
fn Card.depreciate(
  edit self,
  movement: Movement,
  kind: Kind,
  amount: Money,
  retained: SignedAmount,
) {
  @post(movement.month, retained, earlier_years: true)
  @post(movement.month, amount - retained)
  @add_entry(movement, kind, [
    (:retained_earnings, retained),
    (:expense, amount - retained),
    (:accumulated_depreciation, -amount),
  ])
}

// A catch-up's earlier part, or 0 if it needs none or that's immaterial.
fn Card.retained_part(self, earlier: EarlierYears?) -> SignedAmount {
  needed = earlier else return 0
  if may_hide_a_total(@component.posted, @started, needed.year_start) { fail Problem.hidden_total }
  years.retained_catch_up(needed, @component.posted, @policy)
}

// The next run has to be able to read each posting, and to add them up.
fn Card.post(edit self, month: YearMonth, change: Money, earlier_years: Bool = false) {
  if change == 0 { return }

  amount = SignedAmount.of(change) else fail Problem.too_much_to_post
  @posted = SignedAmount.of(@posted + amount) else fail Problem.too_much_to_post
  @component.posted.push(Posting { month, amount, earlier_years })

  // Having no postings showed that nothing was charged in earlier years. A first one would hide
  // that from a later catch-up, so it's said outright.
  if @component.posted.size == 1 and @may_hide_a_total_in(month) { @post_zero() }
}

// A start in this year showed that nothing was charged in earlier ones. If that's moved back, it's
// said outright, so that the next run isn't refused.
fn Card.correct_start(edit self, month: YearMonth, start: Period) {
  was_in_doubt = @may_hide_a_total_in(month)
  @started = min(@started, start)
  if not was_in_doubt and @may_hide_a_total_in(month) { @post_zero() }
}

fn Card.may_hide_a_total_in(self, month: YearMonth) -> Bool {
  @policy.year_start(period_of(month)) is some(year_start)
    and may_hide_a_total(@component.posted, @started, year_start)
}

// Puts a 0 for earlier years before the first posting, and in its month.
fn Card.post_zero(edit self) {
  month = @component.posted[0].month
  @component.posted.insert(0, Posting { month, amount: 0, earlier_years: true })
}

fn Card.add_entry(edit self, movement: Movement, kind: Kind, amounts: [(LedgerAccount, Money)]) {
  proved require amounts.sum(each => each.1) == 0

  lines = journal.lines(amounts)
  if lines.is_empty() { return }

  Movement { month, event, .. } = movement
  @entries.push(Entry { month, asset: @asset, component: @component.id, kind, event, lines })
}
