// Why an amount couldn't be documented.

pub type Reason =
  | several_explanations
  | no_explanation
  | too_many_combinations
  | not_shipped
  | payment_difference
  | order_held
  | needs_note
  | waiting

pub data Doubt { reason: Reason, details: List<Text> }
