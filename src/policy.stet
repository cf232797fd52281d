// Decides whether something corrects history or affects only the future.
import ./money { Amount, Money }

pub data Policy {
  materiality: Amount,  // An error that misstates depreciation by this much is corrected at once.
}

pub type Treatment = corrects_history | future_only

pub table Reason   | treatment: Treatment | explanation: Str {
  changed_estimate | :future_only         | "it's a changed estimate"
  material_error   | :corrects_history    | "the error is material"
  immaterial_error | :future_only         | "the error is immaterial"
  cannot_be_spread | :corrects_history    | "the remaining life can't absorb it"
}

// `misstatement` is the depreciation that's due so far, less what's been charged. `can_spread` says
// whether the schedule could still end on the salvage value if that were left alone.
pub fn Policy.judge_error(self, misstatement: Money, can_spread: Bool) -> Reason {
  if misstatement.abs() >= @materiality { return :material_error }
  if misstatement != 0 and not can_spread { :cannot_be_spread } else { :immaterial_error }
}
