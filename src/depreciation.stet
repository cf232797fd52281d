// The library's entry point. It uses no files and no clock, so the same book always gives the same
// revision.
import ./account { Account }
import ./book { Book }
import ./calendar { Period, month_of, period_of }
import ./refusal { Problem, Refusal }
import ./revision { Revision, Reworked }

pub fn revise(book: Book) -> Revision {
  open = Period.of(period_of(book.closed_through) + 1)
    else fail Refusal { subject: :book, problem: :past_the_calendar }

  var components = List<Reworked>(), asset_ids = Set<Text>()
  for asset in book.assets {
    if not asset_ids.add(asset.id) {
      fail Refusal { subject: :asset(asset.id), problem: :duplicate_id }
    }

    var component_ids = Set<Text>()
    for component in asset.components {
      {
        if not component_ids.add(component.id) { fail Problem.duplicate_id }
        var account = Account.open(component, open)
        account.review_postings(book.policy)
        components.push(account.finish(asset.id, component.id))
      } catch problem {
        fail Refusal { subject: :component(asset.id, component.id), problem }
      }
    }
  }

  Revision { open_month: month_of(open), components }
}
