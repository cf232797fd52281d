// One component's entries and postings, kept up together as its months are closed.
import time { YearMonth }
import ./book { Component, Posting }
import ./journal { Entry, Kind, LedgerAccount }
import ./money { Money, SignedAmount }
import ./movement { Movement }
import ./refusal { Problem }

pub type Card {
  asset: Text,
  pub readonly component: Component,  // With the postings for the entries below.
  posted: Money,                      // The total of its postings.
  pub readonly entries: List<Entry> = [],
}

pub fn Card.new(asset: Str, take component: Component, posted: Money) -> Card {
  Card { asset, component, posted }
}

// Movements have to come in the order that they're booked.
pub fn Card.enter(edit self, movement: Movement) {
  match movement.effect {
    :cost(amount) => @add_entry(movement, :cost, [(:cost, amount), (:clearing, -amount)])
    :charge(amount) => @depreciate(movement, :charge, amount)
    :catch_up(amount) => @depreciate(movement, :catch_up, amount)
    :disposal(disposal) => @add_entry(movement, :disposal, [
      (:accumulated_depreciation, disposal.depreciation),
      (:clearing, disposal.proceeds),
      (:gain_or_loss, -disposal.gain),
      (:cost, -disposal.cost),
    ])
  }
}

fn Card.depreciate(edit self, movement: Movement, kind: Kind, amount: Money) {
  @post(movement.month, amount)
  @add_entry(movement, kind, [(:expense, amount), (:accumulated_depreciation, -amount)])
}

// The next run has to be able to read each posting, and to add them up.
fn Card.post(edit self, month: YearMonth, amount: Money) {
  posting = Posting { month, amount: SignedAmount.of(amount) else fail Problem.too_much_to_post }
  @posted = SignedAmount.of(@posted + amount) else fail Problem.too_much_to_post
  @component.posted.push(posting)
}

fn Card.add_entry(edit self, movement: Movement, kind: Kind, amounts: [(LedgerAccount, Money)]) {
  lines = journal.lines(amounts)
  if lines.is_empty() { return }

  Movement { month, event, .. } = movement
  @entries.push(Entry { month, asset: @asset, component: @component.id, kind, event, lines })
}
