// What both of the slip's forms end with: the terms of the trade, and the button that makes it.
import ../draft
import ../evening
import ./money

pub view Terms(children: view()) {
  <p class="terms" role="status">children()<GivenBack/></p>
}

pub view Button(is_allowed: Bool, children: view()) {
  <button id="deal" class="deal" disabled={not is_allowed}>children()</button>
}

// Warns if the sales on the slip would give back some of the welcome offer's discount.
view GivenBack() {
  amount = evening.play.saving - (draft.preview?.saving else return)

  if amount > 0 {
    " This includes giving back "
    <b>{money.exact(amount)}</b>
    " of your discount, as no jury has voted."
  }
}

pub fn why_closed() -> Str {
  if evening.speaking is some(:viewers(_)) { return "Betting is closed while a call is read." }
  "Betting is closed while a jury speaks."
}
