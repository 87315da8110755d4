// How amounts of money are written.
import ../rules/market { note }

pub fn exact(amount: Int) -> Text { "♪{digits(amount)}" }

pub fn signed(amount: Int) -> Text { "{sign(amount)}{exact(amount)}" }

// The size of an amount, with no sign or symbol.
pub fn digits(amount: Int) -> Text {
  "{(amount.abs() / note).with_commas()}.{(amount.abs() % note).zero_pad(2)}"
}

// The class that colors a gain or a loss.
pub fn tone(amount: Int) -> Literal {
  if amount > 0 { "gain" } else if amount < 0 { "loss" } else { "even" }
}

fn sign(amount: Int) -> Str {
  if amount > 0 { "+" } else if amount < 0 { "−" } else { "" }
}

expect exact(1234_05) == "♪1,234.05"
expect signed(-7) == "−♪0.07" and signed(0) == "♪0.00" and signed(2_50) == "+♪2.50"
