// Decides whether something corrects history or affects only the future.
import ./money { Amount, Money }
import ./terms { Life }

pub data Policy {
  materiality: Amount,  // An error that misstates depreciation by this much is corrected at once.
  supplier_credits: CreditRule,
}

// Whether a credit means that the cost was wrong all along, or only lowers what's left.
pub type CreditRule =
  | correct_history
  | future_only
  | correct_within_months(Life)  // It corrects history if it's dated this early in the life.

pub type Treatment = corrects_history | future_only

pub table Reason    | treatment: Treatment | explanation: Str {
  changed_estimate  | :future_only         | "it's a changed estimate"
  credit_for_future | :future_only         | "the policy applies this credit to the future"
  removal           | :future_only         | "the charges stop"
  late_removal      | :corrects_history    | "the removal was reported late"
  material_error    | :corrects_history    | "the error is material"
  immaterial_error  | :future_only         | "the error is immaterial"
  cannot_be_spread  | :corrects_history    | "the remaining life can't absorb it"
}

// `misstatement` is the depreciation that's due so far, less what's been charged. `can_spread` says
// whether the schedule could still end on the salvage value if that were left alone.
pub fn Policy.judge_error(self, misstatement: Money, can_spread: Bool) -> Reason {
  if misstatement.abs() >= @materiality { return :material_error }
  spread_if_possible(:immaterial_error, misstatement, can_spread)
}

// `age` is the number of months from the component's start to the credit.
pub fn Policy.is_credit_an_error(self, age: Int) -> Bool {
  match @supplier_credits {
    :correct_history => true
    :future_only => false
    :correct_within_months(months) => age < months
  }
}

// Judges something that the policy leaves to the future, which holds only if there's room for it.
pub fn spread_if_possible(reason: Reason, misstatement: Money, can_spread: Bool) -> Reason {
  if misstatement != 0 and not can_spread { :cannot_be_spread } else { reason }
}

// A removed component has no future to spread an error over, so materiality doesn't come into it.
pub fn judge_removal(misstatement: Money, is_late: Bool) -> Reason {
  if misstatement == 0 { :removal } else if is_late { :late_removal } else { :cannot_be_spread }
}
