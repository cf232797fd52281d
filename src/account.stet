// One component's depreciation account, carried forward from its posted charges.
import ./book { Event, Posting }
import ./calendar { Period, month_of, period_count, period_of }
import ./history { History }
import ./money { Amount, Money, SignedAmount }
import ./movement { Effect, Movement }
import ./policy { Nature, Reason }
import ./position { Position }
import ./promises { Ledger }
import ./refusal { Problem }
import ./revision { CatchUp, Cause, Decision, Disposal, Reworked, Row }
import ./terms { Terms }
import ./years { Reach }

part proofs/account

pub type Account {
  opened: Period,
  posted: Money,
  history: History,
  position: Position,  // What the ledger will show, once all that's below is booked.
  now: Int,            // The first period that hasn't been charged.
  decisions: List<Decision> = [],
  catch_ups: List<CatchUp> = [],
  disposals: List<Disposal> = [],
  schedule: List<Row> = [],
  pub readonly movements: List<Movement> = [],  // All but the charges, in the order they're booked.
}
  claim @opened <= @now
  claim @position.depreciation
    == @posted + @catch_ups.sum(entry => entry.amount) + @schedule.sum(row => row.charge)
  claim every row in @schedule { @opened <= period_of(row.month) < @now }
  claim every entry in @catch_ups { @opened <= period_of(entry.month) <= @now }
  claim every event in @history.events { event.is_known_in(@now) }
  claim if @history.late_removal is some(event) { event.is_late_removal(@opened) }
  claim @ledger().rows_are_right()
  claim @ledger().charges_are_right(@opened, @now)
  claim @ledger().catch_ups_add_up()
  claim promises.catch_ups_are_decided(@catch_ups, @decisions)
  claim every entry in @disposals { @opened <= period_of(entry.month) }
  claim every movement in @movements { movement.is_sound(@opened) }
  claim every period in @opened..@now {
    @ledger().is_told_by(@movements, period, @ledger().terms_in(period).cost)
  }
  claim every period in @now..period_count {
    @ledger().is_told_by(@movements, period, @position.terms.cost)
  }
  claim if @history.removed is some(removed) {
    every row in @schedule { period_of(row.month) < removed }
  }

spec fn Account.is_removed(self) -> Bool { @history.removed is not none }

pub spec fn Account.estimates_salvage(self) -> Bool { @history.estimates_salvage() }

pub spec fn Account.ledger(self) -> Ledger {
  Ledger {
    first: @history.first,
    events: @history.events,
    posted: @posted,
    decisions: @decisions,
    catch_ups: @catch_ups,
    disposals: @disposals,
    schedule: @schedule,
  }
}

pub spec fn Account.late_removal(self) -> Event? { @history.late_removal }

// The ledger with a late removal among its events, since that's decided before it's recorded.
spec fn Account.foreseen(self) -> Ledger {
  removal = @late_removal() else return @ledger()
  Ledger { ..@ledger(), events: [removal] + @history.events }
}

// The ledger has taken up all that's in the history.
pub spec fn Account.is_current(self) -> Bool {
  @position.terms == @history.terms()
    and @foreseen().decides_every_event(@opened)
    and @foreseen().entries_have_causes(@opened)
    and @has_right_disposals()
}

spec fn Account.has_right_disposals(self) -> Bool {
  cost = @position.terms.cost
  @ledger().disposals_are_right(cost, cost - @position.depreciation, @opened)
}

// Only a new salvage value can leave more charged than the depreciable cost.
pub spec fn Account.is_on_course(self) -> Bool {
  @estimates_salvage()
    or @position.depreciation <= @position.terms.depreciable() == @history.depreciable()
}

// What's been caught up since `before` hasn't charged past the salvage value, unless the error is
// material or the component is removed.
spec fn Account.keeps_to_salvage(self, before: Position) -> Bool {
  added = @position.depreciation - before.depreciation
  added <= 0
    or @position.depreciation <= @position.terms.depreciable()
    or added >= @history.policy.materiality
    or @is_removed()
    or @late_removal() is not none
}

pub fn Account.open(take history: History, postings: [Posting], open: Period) -> Account {
  proved require every event in history.events { not event.is_new() }
  proved require if history.late_removal is some(event) { event.is_late_removal(open) }

  posted = posted_total(postings, open)
  position = Position { terms: history.latest_terms(), depreciation: posted }
  Account { opened: open, posted, history, position, now: open }
}

fn posted_total(postings: [Posting], open: Period) -> SignedAmount {
  claim if succeeds { result == postings.sum(posting => posting.amount) }

  var total: SignedAmount = 0
  for posting in postings {
    if period_of(posting.month) >= open { fail Problem.posted_in_open_month }
    total = SignedAmount.of(total + posting.amount) else fail Problem.posted_too_much
  }

  total
}

// Posted charges that differ from those that were due are an error, though no event reports it.
// After a late removal, the difference is the removal's. So that's decided here, ahead of its turn,
// and the events that are dated before it find only what they change themselves.
pub fn Account.review_postings(edit self) {
  proved require @position.terms == @history.terms(), @has_right_disposals()
  proved require @ledger().entries_have_causes(@opened)
  proved require @now == @opened, @ledger().events.all(event => not event.is_new())

  claim if succeeds { @is_on_course() }
  claim if succeeds { @keeps_to_salvage(old @position) }
  claim @history == old @history
  claim if succeeds { @is_current() }

  due = @history.replay(@now)
  if @history.late_removal is some(event) {
    @settle(@finding(:event(event.id), :late_removal), due)
  } else if due != @position {
    @settle(@finding(:posted_charges, :error), due)
  }
}

// Schedules the charges up to a new event, and books it. Events have to come in order of time.
pub fn Account.book(edit self, event: Event) {
  proved require event.is_new(), @is_current()

  claim if succeeds {
    @estimates_salvage() == ((old self).estimates_salvage() or event.estimates(:salvage))
  }

  claim @late_removal() == (old self).late_removal()
  claim if succeeds and (old self).is_on_course() { @is_on_course() }
  claim if succeeds {
    @is_current()
      and @ledger().first == (old self).ledger().first
      and @ledger().events == (old self).ledger().events + [event]
  }

  @advance(event.booking_period(@opened))
  @apply(event)
}

fn Account.apply(edit self, event: Event) {
  require @now == max(period_of(event.month), @opened)
  proved require event.is_new(), @is_current()

  // These are the parts of `is_current`, which are proved sooner one by one.
  claim if succeeds { @position.terms == @history.terms() }
  claim if succeeds { @foreseen().decides_every_event(@opened) }
  claim if succeeds { @foreseen().entries_have_causes(@opened) }
  claim if succeeds { @has_right_disposals() }

  // An estimate changes no earlier charge and no disposal, and is never caught up itself. At most,
  // a new salvage value brings forward the taking back of an overcharge that was there before it.
  claim @schedule == old @schedule
  claim if event.change is :estimate(estimate) {
    @disposals == old @disposals
      and (@catch_ups == old @catch_ups
        or (estimate.salvage is not none
          and @position.depreciation == (old @history).replay(@now).depreciation
          and @position.depreciation < old @position.depreciation))
  }

  claim if succeeds { @keeps_to_salvage(old @position) }
  claim if succeeds and (old self).is_on_course() { @is_on_course() }

  // A removal's gain is its proceeds, less the book value.
  claim if succeeds and event.change is :removal(removal) {
    @history.removed == period_of(event.month)
      and @disposals.size == old @disposals.size + 1
      and @disposals[@disposals.size - 1].gain
        == removal.proceeds - @position.terms.cost + @position.depreciation
  }

  if @history.standing_figures(event)?.salvage is some(salvage) { @clear_stranded_error(salvage) }

  finding = @finding(:event(event.id), @history.nature_of(event))
  before = @position
  proof later_event_keeps_charges(@ledger(), event, @opened, @now)
  @history.record(event, @now)

  // The event accounts for a stranded error before it, and for its own catch-up.
  prove @foreseen().entries_have_causes(@opened)
  if event != @history.late_removal { @settle(finding, @history.replay(@now)) }
  prove @foreseen().entries_have_causes(@opened)  // This shortens the search.

  if event.change is :removal(removal) {
    @write_off(finding.cause, removal.proceeds)
  } else if @history.removed is not none {
    @adjust_gain(finding, before)
  }
}

// A small overcharge can leave the book value under a new salvage value, where no charges are left
// to absorb it. So it's taken back first, under the old terms.
fn Account.clear_stranded_error(edit self, salvage: Amount) {
  due = @history.replay(@now)
  if @position.book_value() < min(salvage, due.book_value()) {
    @settle(@finding(:posted_charges, :stranded_error), due)
  }
}

// Something to settle: a new event, or a difference in the posted charges.
data Finding { cause: Cause, nature: Nature, reach: Reach }

// An event's finding has to be made before the event is recorded.
fn Account.finding(self, take cause: Cause, nature: Nature) -> Finding {
  reach = years.reach_of(cause, nature, @history, @now)
  Finding { cause, nature, reach }
}

// Takes up the terms of `due`, and catches up with its depreciation if the policy says so.
fn Account.settle(edit self, finding: Finding, due: Position) {
  @take_up_terms(finding.cause, due.terms)
  @book_verdict(finding, @judge(finding.nature, due))
}

fn Account.take_up_terms(edit self, cause: Cause, terms: Terms) {
  added_cost = terms.cost - @position.terms.cost
  if added_cost != 0 { @movements.push(@movement(cause, :cost(added_cost))) }
  @position.terms = terms
}

// How a finding is treated, and how much is caught up for it.
type Verdict { reason: Reason, amount: Money }
  claim @amount == 0 or @reason.treatment is :corrects_history

fn Account.judge(self, nature: Nature, due: Position) -> Verdict {
  policy = @history.policy
  is_in_service = @history.stop() is none

  // What was due can be past a salvage value that's been estimated since. A small error belongs to
  // the future, so it stops at that value as the schedule does.
  var amount = due.depreciation - @position.depreciation
  if is_in_service and amount < policy.materiality { amount = min(amount, @position.remaining()) }

  reason = policy.judge(nature, amount, is_in_service and @position.can_finish(@now))
  Verdict { reason, amount: if reason.treatment is :future_only { 0 } else { amount } }
}

fn Account.book_verdict(edit self, finding: Finding, verdict: Verdict) {
  Verdict { reason, amount } = verdict
  cause = finding.cause
  month = month_of(@now)
  @decisions.push(Decision { cause, month, treatment: reason.treatment, reason })

  // Even with nothing to catch up, a cause that reaches earlier years matters to a close. It may
  // move money between the years, or move the start back into them.
  if amount != 0 or finding.reach is not :this_year {
    earlier = years.to_catch_up(amount, finding.reach, @history, @now)
    @movements.push(@movement(cause, :catch_up(amount, earlier, @position.terms.start)))
  }

  if amount != 0 {
    charged = @position.depreciation
    entry = CatchUp { cause, month, charged, due: charged + amount, amount }
    proof later_catch_up_keeps_rows(@ledger(), entry)
    @catch_ups.push(entry)
    @position.depreciation = entry.due
  }
}

fn Account.write_off(edit self, cause: Cause, proceeds: Amount) {
  entry = @disposal(cause, @position.terms.cost, @position.depreciation, proceeds)
  retained = years.retained_gain(proceeds, @history, @now)
  @movements.push(@movement(cause, :disposal(entry, retained)))
  @disposals.push(entry)
}

// The book value is already written off, so a change in it changes the gain. Even with no change,
// an error can move some of the gain between years.
fn Account.adjust_gain(edit self, finding: Finding, before: Position) {
  cost = @position.terms.cost - before.terms.cost
  depreciation = @position.depreciation - before.depreciation
  entry = @disposal(finding.cause, cost, depreciation, 0)
  retained = years.retained_adjustment(finding.reach, @history, @now)
  @movements.push(@movement(finding.cause, :disposal(entry, retained)))
  if cost != 0 or depreciation != 0 { @disposals.push(entry) }
}

fn Account.disposal(
  self,
  cause: Cause,
  cost: Money,
  depreciation: Money,
  proceeds: Amount,
) -> Disposal {
  gain = proceeds - (cost - depreciation)
  Disposal { cause, month: month_of(@now), cost, depreciation, proceeds, gain }
}

fn Account.movement(self, cause: Cause, take effect: Effect) -> Movement {
  Movement { month: month_of(@now), event: if cause is :event(id) { id } else { none }, effect }
}

// Schedules the charges for the periods before `until`.
fn Account.advance(edit self, until: Int) {
  require @now <= until <= period_count
  proved require @is_current()

  claim @schedule.size >= old @schedule.size and @schedule[..old @schedule.size] == old @schedule

  // Charges never take the book value below the salvage value, or any further below it.
  claim @position.depreciation <= max(old @position.depreciation, @position.terms.depreciable())
  claim @position.terms == old @position.terms
  claim @is_current()
  claim if @is_removed() { @position == old @position }
  claim if @history.removed is none and until > old @now and until >= @position.terms.end() {
    @position.depreciation >= @position.terms.depreciable()
  }

  first = max(@now, period_of(@position.terms.start))
  proof idle_months_are_right(@ledger(), @opened, @now, min(first, until))
  for period in first..until {
    invariant @ledger().charges_are_right(@opened, min(period, until))
    invariant if period > first and period >= @position.terms.end() { @position.remaining() == 0 }
    invariant @ledger().rows_are_right()
    invariant @ledger().catch_ups_add_up()

    if @history.removed is not none or @position.remaining() == 0 {
      proof idle_months_are_right(@ledger(), @opened, period, until)
      break
    }

    charge = @position.charge(period)
    if charge == 0 {
      proof idle_months_are_right(@ledger(), @opened, period, period + 1)
      continue
    }

    row = Row { month: month_of(period), charge, book_value: @position.book_value() }
    proof next_row_is_right(@ledger(), row)
    proof next_charge_is_right(@ledger(), row, @opened)
    proof later_row_keeps_catch_ups(@ledger(), row)
    @schedule.push(row)
  }

  @now = until
}

// Schedules the rest of the component's life. If that's over, what's left goes into one month.
pub fn Account.finish(take self, asset: Str, component: Str) -> Reworked {
  proved require @is_current()
  proved require if @late_removal() is some(removal) { @ledger().events.has(removal) }

  claim result.adds_up() and result.is_finished() and result.stops_at_removal()
  claim result.starts_in(old @opened)
  claim result.posted == old @posted
  claim promises.ledger_of(result, (old self).ledger().first, (old self).ledger().events)
    .is_always_told_by(old @movements, old @opened)
  claim promises.follows_events(
    result,
    (old self).ledger().first,
    (old self).ledger().events,
    old @opened,
  )
  claim if (old self).is_on_course() and not (old self).estimates_salvage() {
    result.ends_on_salvage() and result.final_book_value >= result.terms.salvage
  }

  @advance(max(@position.terms.end(), @now + 1))
  proof idle_months_are_right(@ledger(), @opened, @now, period_count)
  Reworked {
    asset,
    component,
    posted: @posted,
    terms: @position.terms,
    final_book_value: @position.book_value(),
    decisions: @decisions,
    catch_ups: @catch_ups,
    disposals: @disposals,
    schedule: @schedule,
    removed: @history.removed.map(period => month_of(period)),
  }
}
