// Why an amount couldn't be documented.

pub type Reason = several_explanations | no_explanation

pub data Doubt { reason: Reason, details: List<Text> }
