// Closes months: turns what a revision books in them into a journal.
import time { YearMonth }
import ./book { Book }
import ./calendar { Period, month_of, period_of }
import ./depreciation { Worked }
import ./journal { Entry, Journal, Kind, Line }
import ./movement { Effect, Movement }
import ./refusal { Refusal }
import ./register

pub data Closing { journal: Journal }

// Closes the months from the open one to `through`. Fails with a Refusal if that's closed already,
// or if the book can't be revised.
pub fn close(book: Book, through: YearMonth) -> Closing {
  open = depreciation.first_open_period(book)
  records = register.records(book, open)
  all_worked = records.map(record => depreciation.rework(record, book.policy, open))
  if period_of(through) < open { fail Refusal { subject: :book, problem: :already_closed } }

  arrivals = arrivals_in(book, open)
  var entries = List<Entry>()
  for at, record in records {
    arrival = copy arrivals.get((record.asset, record.component.id))
    for movement in movements_through(all_worked[at], arrival, through) {
      (kind, lines) = journalize(movement.effect)
      if lines.is_empty() { continue }

      entries.push(Entry {
        month: movement.month,
        asset: record.asset,
        component: record.component.id,
        kind,
        event: movement.event,
        lines,
      })
    }
  }

  entries.sort_by_int(entry => period_of(entry.month))
  Closing { journal: Journal { from: month_of(open), through, entries } }
}

// The cost of each replacement whose removal is still to be booked, by its asset and its id.
fn arrivals_in(book: Book, open: Period) -> Map<(Text, Text), Movement> {
  var arrivals = Map<(Text, Text), Movement>()
  for event in book.events {
    if event.booked_in is none
        and event.change is :removal(removal)
        and removal.replacement is some(replacement) {
      arrivals[(event.asset, replacement.id)] = Movement {
        month: month_of(event.booking_period(open)),
        event: event.id,
        effect: :cost(replacement.terms.cost),
      }
    }
  }

  arrivals
}

// The sort is stable, so a month begins with a replacement's cost, and ends with the charge.
fn movements_through(
  worked: Worked,
  take arrival: Movement?,
  through: YearMonth,
) -> List<Movement> {
  var movements = List<Movement>()
  if arrival is some(cost) { movements.push(cost) }
  movements.extend(worked.movements)
  for row in worked.reworked.schedule {
    movements.push(Movement { month: row.month, event: none, effect: :charge(row.charge) })
  }

  movements.retain(movement => period_of(movement.month) <= period_of(through))
  movements.sort_by_int(movement => period_of(movement.month))
  movements
}

fn journalize(effect: Effect) -> (Kind, List<Line>) {
  match effect {
    :cost(amount) => (:cost, journal.lines([(:cost, amount), (:clearing, -amount)]))
    :charge(amount) =>
      (:charge, journal.lines([(:expense, amount), (:accumulated_depreciation, -amount)]))
    :catch_up(amount) =>
      (:catch_up, journal.lines([(:expense, amount), (:accumulated_depreciation, -amount)]))
    :disposal(disposal) => (
      :disposal,
      journal.lines([
        (:accumulated_depreciation, disposal.depreciation),
        (:clearing, disposal.proceeds),
        (:gain_or_loss, -disposal.gain),
        (:cost, -disposal.cost),
      ]),
    )
  }
}
