// How amounts of money are written.
import ../rules/market { note }

pub fn exact(amount: Int) -> Text { "♪{digits(amount)}" }

pub fn signed(amount: Int) -> Text { "{sign(amount)}{exact(amount)}" }

// A chart's label. It's in whole notes, unless that would round a small gain or loss away.
pub fn brief(amount: Int) -> Text {
  if 0 < amount.abs() < 10 * note { return "{sign(amount)}{digits(amount)}" }
  "{sign(amount)}{((amount.abs() + note / 2) / note).with_commas()}"
}

// The size of an amount, with no sign or symbol.
pub fn digits(amount: Int) -> Text {
  "{(amount.abs() / note).with_commas()}.{(amount.abs() % note).zero_pad(2)}"
}

// The class that colors a gain or a loss.
pub fn tone(amount: Int) -> Literal {
  if amount > 0 { "gain" } else if amount < 0 { "loss" } else { "even" }
}

fn sign(amount: Int) -> Str {
  if amount > 0 { "+" } else if amount < 0 { "−" } else { "" }
}

expect brief(-361_72) == "−362" and brief(40) == "+0.40" and brief(0) == "0"
expect exact(1234_05) == "♪1,234.05"
expect signed(-7) == "−♪0.07" and signed(0) == "♪0.00" and signed(2_50) == "+♪2.50"
