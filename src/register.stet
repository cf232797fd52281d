// Sorts a book's events out to the components that they're about.
import ./book { Asset, Book, Component, Event }
import ./calendar { Period, period_of }
import ./refusal { Refusal }

// A component, with its events in the order that they're booked.
pub data Record {
  asset: Text,
  component: Component,
  booked_events: List<Event> = [],
  new_events: List<Event> = [],
}

pub spec fn Record.events(self) -> [Event] { @booked_events + @new_events }

pub spec fn Record.is_split(self) -> Bool {
  @booked_events.all(event => not event.is_new()) and @new_events.all(event => event.is_new())
}

pub spec fn Record.estimates_salvage(self) -> Bool {
  @booked_events.any(event => event.estimates(:salvage))
    or @new_events.any(event => event.estimates(:salvage))
}

// It has all of `events` that name its component, and no others.
spec fn Record.has_its_share(self, events: [Event]) -> Bool {
  @booked_events
      == events.filter(event => event.is_about(@asset, @component.id) and not event.is_new())
    and @new_events
      == events.filter(event => event.is_about(@asset, @component.id) and event.is_new())
}

type Register {
  assets: Map<Text, Map<Text, Record>> = Map(),  // Records by asset, and then by component.
  added: ProofOnly<List<Event>> = proof_only([]),
}
  claim every asset: Text, id: Text {
    if record_in(@assets, asset, id) is some(record) {
      record.asset == asset and record.component.id == id and record.has_its_share(@added)
    }
  }
  claim every event in @added { record_in(@assets, event.asset, event.component) is not none }

spec fn record_in(assets: Map<Text, Map<Text, Record>>, asset: Str, id: Str) -> Record? {
  components = assets.get(asset) else return none
  components.get(id)
}

spec fn Register.has(self, asset: Str, component: Component) -> Bool {
  record_in(@assets, asset, component.id) is some(record) and record.component == component
}

pub fn records(book: Book, open: Period) -> List<Record> {
  proved require open == book.open_period()

  // Each component and replacement has one record, with just its own events.
  claim if succeeds {
    every asset: Text, component: Component {
      if book.has(asset, component) {
        result.any(record => record.asset == asset and record.component == component)
      }
    }
  }

  claim if succeeds {
    result.all_distinct(record => (record.asset, record.component.id))
  }

  claim if succeeds {
    every record in result {
      book.has(record.asset, record.component)
        and record.is_split()
        and record.events() == book.events_of(record.asset, record.component.id)
    }
  }

  var register = Register {}
  for at, listed in book.assets {
    invariant register.added == []
    invariant every asset: Text, component: Component {
      register.has(asset, component)
        == book.assets[..at].any(each => each.id == asset and each.components.has(component))
    }

    register.add_asset(listed)
  }

  var event_ids = Set<Text>()
  events = book.events.sorted_by(each => (each.booking_period(open), period_of(each.month)))
  prove events == book.events_in_order() by {
    stable_sorts_agree(
      events,
      book.events_in_order(),
      book.events,
      (a, b) => (a.entered_in(open), period_of(a.month)) < (b.entered_in(open), period_of(b.month)),
    )
  }

  for at, event in events {
    invariant register.added == events[..at]
    invariant every asset: Text, component: Component {
      register.has(asset, component)
        == (book.assets.any(each => each.id == asset and each.components.has(component))
          or events[..at].any(each => each.brings_in(asset, component)))
    }

    if not event_ids.add(event.id) { fail event.refusal(:duplicate_id) }
    if event.booked_in is some(month) {
      if period_of(month) >= open { fail event.refusal(:booked_in_open_month) }
      if month < event.month { fail event.refusal(:booked_too_early) }
    }

    register.add_event(event)
    if event.change is :removal(removal) and removal.replacement is some(replacement) {
      register.add_component(event.asset, replacement)
    }
  }

  prove every asset: Text, component: Component {
    register.has(asset, component) == book.has(asset, component)
  }

  register.records()
}

fn Register.add_asset(edit self, listed: Asset) {
  claim @added == old @added
  claim if succeeds {
    every asset: Text, component: Component {
      @has(asset, component)
        == ((old self).has(asset, component)
          or (listed.id == asset and listed.components.has(component)))
    }
  }

  if @assets.has(listed.id) {
    fail Refusal { subject: :asset(listed.id), problem: :duplicate_id }
  }

  @assets[listed.id] = Map()
  for each in listed.components {
    invariant @added == old @added

    @add_component(listed.id, each)
  }
}

fn Register.add_component(edit self, asset: Str, component: Component) {
  claim @added == old @added
  claim if succeeds {
    every owner: Text, other: Component {
      @has(owner, other)
        == ((old self).has(owner, other) or (owner == asset and other == component))
    }
  }

  edit components = @assets.get(asset) else panic("an asset is added before its components")
  if components.has(component.id) {
    fail Refusal { subject: :component(asset, component.id), problem: :duplicate_id }
  }

  components[component.id] = Record { asset, component }
}

fn Register.add_event(edit self, event: Event) {
  claim if succeeds { @added == old @added + [event] }
  claim every asset: Text, component: Component {
    @has(asset, component) == (old self).has(asset, component)
  }

  edit components = @assets.get(event.asset) else fail event.refusal(:unknown_asset)
  edit record = components.get(event.component) else fail event.refusal(:unknown_component)
  edit events = if event.booked_in is none { record.new_events } else { record.booked_events }
  events.push(event)
  @added = proof_only(@added + [event])
}

fn Register.records(self) -> List<Record> {
  claim every record in result {
    record_in(@assets, record.asset, record.component.id) == record
  }

  claim every asset: Text, id: Text {
    if record_in(@assets, asset, id) is some(record) { result.has(record) }
  }

  claim result.all_distinct(record => (record.asset, record.component.id))

  var all = List<Record>()
  for _, components in @assets {
    invariant every record in all {
      record_in(@assets, record.asset, record.component.id) == record
        and not _rest.has(record.asset)
    }

    invariant every asset: Text, id: Text {
      if not _rest.has(asset) and record_in(@assets, asset, id) is some(record) { all.has(record) }
    }

    invariant all.all_distinct(record => (record.asset, record.component.id))

    all.append(components.values())
  }

  all
}
