// One component's entries and postings, kept up together as its months are closed.
import time { YearMonth }
import ./book { Component, Posting }
import ./calendar { period_of }
import ./hidden_total { Watch }
import ./journal { Entry, Kind, LedgerAccount }
import ./money { Money, SignedAmount }
import ./movement { Figure, Movement }
import ./policy { Policy }
import ./refusal { Problem }
import ./years

pub type Card {
  policy: Policy,
  asset: Text,
  pub readonly component: Component,  // With the postings for the entries below.
  posted: Money,                      // The total of its postings.
  pub readonly watch: Watch,
  pub readonly entries: List<Entry> = [],
}
  claim every entry in @entries { entry.balances() }

pub fn Card.new(
  policy: Policy,
  asset: Str,
  take component: Component,
  posted: Money,
  watch: Watch,
) -> Card {
  Card { policy, asset, component, posted, watch }
}

pub spec fn Card.figure(self, figure: Figure) -> Money {
  match figure {
    :cost => journal.debited(@entries, :cost)
    :depreciation => -journal.debited(@entries, :accumulated_depreciation)
    :posted => @component.posted.sum(posting => Money(posting.amount))
  }
}

// Movements have to come in the order that they're booked.
pub fn Card.enter(edit self, movement: Movement) {
  proved require movement.adds_up()

  claim if succeeds {
    every figure: Figure {
      @figure(figure) == (old self).figure(figure) + movement.change_in(figure)
    }
  }

  match movement.effect {
    :cost(amount) => @add_entry(movement, :cost, [(:cost, amount), (:clearing, -amount)])
    :charge(amount) => @depreciate(movement, :charge, amount, 0)
    :catch_up(amount, earlier, start) => {
      @watch.note_start(start)
      retained = years.retained_catch_up(earlier, @component.posted, @watch, @policy)
      @depreciate(movement, :catch_up, amount, retained)
    }
    :disposal(disposal, retained) => @add_entry(movement, :disposal, [
      (:accumulated_depreciation, disposal.depreciation),
      (:clearing, disposal.proceeds),
      (:retained_earnings, -retained),
      (:gain_or_loss, retained - disposal.gain),
      (:cost, -disposal.cost),
    ])
  }
}

// `retained` is the part of the amount that goes to retained earnings.
fn Card.depreciate(
  edit self,
  movement: Movement,
  kind: Kind,
  amount: Money,
  retained: SignedAmount,
) {
  @post(movement.month, retained, earlier_years: true)
  @post(movement.month, amount - retained)
  if @policy.year_start(period_of(movement.month)) is some(year_start) {
    @watch.keep_out_of_doubt(edit @component.posted, year_start)
  }

  @add_entry(movement, kind, [
    (:retained_earnings, retained),
    (:expense, amount - retained),
    (:accumulated_depreciation, -amount),
  ])
}

// The next run has to be able to read each posting, and to add them up.
fn Card.post(edit self, month: YearMonth, change: Money, earlier_years: Bool = false) {
  if change == 0 { return }

  amount = SignedAmount.of(change) else fail Problem.too_much_to_post
  @posted = SignedAmount.of(@posted + amount) else fail Problem.too_much_to_post
  @component.posted.push(Posting { month, amount, earlier_years })
}

fn Card.add_entry(edit self, movement: Movement, kind: Kind, amounts: [(LedgerAccount, Money)]) {
  proved require amounts.sum(each => each.1) == 0

  lines = journal.lines(amounts)
  if lines.is_empty() { return }

  Movement { month, event, .. } = movement
  @entries.push(Entry { month, asset: @asset, component: @component.id, kind, event, lines })
}
