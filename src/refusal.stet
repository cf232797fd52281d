// Why a book can't be revised or closed.

pub data Refusal { subject: Subject, problem: Problem }

pub type Subject = book | asset(Text) | component(asset: Text, id: Text) | event(Text)

pub table Problem      | message: Str {
  duplicate_id         | "its id is used twice"
  unknown_asset        | "there's no such asset"
  unknown_component    | "the asset has no such component at that time"
  salvage_above_cost   | "the salvage value would be above the cost"
  credits_above_cost   | "the credits would be more than the cost"
  already_removed      | "the component has been removed"
  removed_before_start | "the component would be removed before its start"
  past_the_calendar    | "it runs past the year 9999"
  posted_in_open_month | "a charge is posted in a month that isn't closed"
  booked_in_open_month | "it's marked as booked in a month that isn't closed"
  booked_too_early     | "it's marked as booked before it happened"
  posted_too_much      | "the posted charges add up to more than the largest amount"
  already_closed       | "that month is closed already"
  hidden_total         | "its postings need splitting at the year's start, even if 0 came before"
  too_much_to_post     | "its postings in the next book would pass the largest amount"
}

pub Refusal is Shown {
  fn text(self) -> Text {
    subject = match @subject {
      :book => "the book"
      :asset(id) => "asset {id}"
      :component(asset, id) => "component {asset}/{id}"
      :event(id) => "event {id}"
    }

    "{subject}: {@problem.message}"
  }
}
