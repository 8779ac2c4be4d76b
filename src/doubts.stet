// Why an amount couldn't be documented.

pub type Reason = several_explanations | no_explanation | too_many_combinations

pub data Doubt { reason: Reason, details: List<Text> }
