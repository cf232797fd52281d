// Decides whether something corrects history or affects only the future.
import json { Json }
import time
import ./calendar { Period }
import ./money { Amount, Money }
import ./terms { Life }

pub data Policy {
  materiality: Amount,  // An error that misstates depreciation by this much is corrected at once.
  supplier_credits: CreditRule,
  year_starts: time.Month? = none,  // Without it, nothing goes to retained earnings.

  // Whether the next book has totals in place of a list.
  merge_postings: Bool = false,
}

pub Policy is Json { omits_defaults = true }

// Whether a credit means that the cost was wrong all along, or only lowers what's left.
pub type CreditRule =
  | correct_history
  | future_only
  | correct_within_months(Life)  // It corrects history if it's dated this early in the life.

pub type Treatment = corrects_history | future_only

pub table Reason    | treatment: Treatment | explanation: Str {
  changed_estimate  | :future_only         | "it's a changed estimate"
  credit_for_future | :future_only         | "the policy applies this credit to the future"
  removal           | :future_only         | "the charges stop"
  late_removal      | :corrects_history    | "the removal was reported late"
  material_error    | :corrects_history    | "the error is material"
  immaterial_error  | :future_only         | "the error is immaterial"
  cannot_be_spread  | :corrects_history    | "the remaining life can't absorb it"
}

// What kind of change an event is, before its size is weighed. An overcharge is stranded if a new
// salvage value is about to stop the charges that were absorbing it.
pub type Nature = estimate | error | stranded_error | future_credit | removal | late_removal

// `age` is the number of months from the component's start to the credit.
pub fn Policy.is_credit_an_error(self, age: Int) -> Bool {
  match @supplier_credits {
    :correct_history => true
    :future_only => false
    :correct_within_months(months) => age < months
  }
}

pub fn Policy.is_material(self, amount: Money) -> Bool { amount.abs() >= @materiality }

// The first period of the financial year that has `period`. The calendar's first year may be short.
pub fn Policy.year_start(self, period: Period) -> Period? {
  month = try @year_starts
  max(period - (period + 13 - month) % 12, 0)
}

// `misstatement` is the depreciation that's due so far, less what's been charged. `can_spread` says
// whether the schedule could still end on the salvage value if that were left alone. It can't after
// a removal, so there materiality doesn't come into it. Under a materiality of 0, every error
// corrects history, even one that misstates nothing.
pub fn Policy.judge(self, nature: Nature, misstatement: Money, can_spread: Bool) -> Reason {
  claim if nature is :estimate { result.treatment is :future_only }
  claim if nature is :error and can_spread {
    (result.treatment is :corrects_history)
      == (misstatement >= @materiality or misstatement <= -@materiality)
  }

  claim if nature is not :estimate and misstatement != 0 and not can_spread {
    result.treatment is :corrects_history
  }

  reason_for(nature, @is_material(misstatement), misstatement != 0 and not can_spread)
}

table reason_for(nature: Nature, is_material: Bool, must_catch_up: Bool) -> Reason {
  :estimate                 | _     | _     => :changed_estimate
  :stranded_error           | _     | _     => :cannot_be_spread
  :error                    | true  | _     => :material_error
  :late_removal             | _     | true  => :late_removal
  _                         | _     | true  => :cannot_be_spread
  :error                    | false | false => :immaterial_error
  :future_credit            | _     | false => :credit_for_future
  :removal or :late_removal | _     | false => :removal
}
