// Buying and selling one country's tickets.
import ../draft
import ../evening
import ../rules/countries { Country }
import ../rules/game { Refusal }
import ../rules/market { note, payout }
import ./deal
import ./flags { Flag }
import ./money

pub view OrderForm() {
  live refusal: Refusal? = if evening.speaking is none {
    evening.play.refusal(draft.order)
  } else {
    :closed
  }

  <form on.submit={draft.submit()}>
    <Song country={draft.country}/>
    <Amount/>
    <deal.Terms>
      if @refusal is some(reason) { {explanation(reason)} } else { <Stakes/> }
    </deal.Terms>
    <deal.Button is_allowed={@refusal is none}>
      if @refusal is none {
        "{draft.mode.label} {draft.count} for {money.exact(evening.play.quote(draft.order))}"
        if evening.is_offer_open {
          " "
          <small class="usual">
            "usually "<s>{money.exact(evening.play.usual_quote(draft.order))}</s>
          </small>
        }
      } else {
        "{draft.mode.label} tickets"
      }
    </deal.Button>
  </form>
}

view Song(country: Country) {
  <div class="song">
    <Flag country={country}/>
    <select aria-label="Country" value={country} on.change={draft.set_country(value)}>
      for choice in Country.all { <option value={choice.name}>{choice.title}</option> }
    </select>
    <p><i>"“{country.song}”"</i>" by {country.artist}"</p>
    <p class="friends">{friends_line(country)}</p>
  </div>
}

fn friends_line(country: Country) -> Text {
  friends = evening.play.board.lineup.friends_of(country)
  to_come = friends.filter(friend => evening.play.board.waiting.has(friend))
  if friends.is_empty() { return "No friendly neighbors tonight" }
  if to_come.is_empty() { return "♥ Its friends have all voted" }
  "♥ Still to vote: {to_come.map(friend => Text(friend.title)).join(", ")}"
}

view Amount() {
  <div class="amount">
    <input
      aria-label="Tickets"
      placeholder="Tickets"
      inputmode="numeric"
      maxlength="7"
      autocomplete="off"
      value={draft.typed_count}
      on.input={draft.type_count(value)}
    />
    // The key makes a new slider for a new range, since the old one would clamp the count.
    <input
      key={draft.most}
      type="range"
      aria-label="Slide to choose tickets"
      min="0"
      max={draft.most}
      value={draft.count}
      on.input={draft.set_count(value)}
    />
  </div>
  <div class="presets">
    if draft.mode == :buy {
      for notes in [50, 100, 250] {
        <Preset label="♪{notes}" count={evening.play.affordable(draft.country, notes * note)}/>
      }
      <Preset label="All in" count={draft.most}/>
    } else {
      <Preset label="A quarter" count={draft.most / 4}/>
      <Preset label="Half" count={draft.most / 2}/>
      <Preset label="All" count={draft.most}/>
    }
  </div>
}

view Preset(label: Str, count: Int) {
  <button
    type="button"
    class="small"
    disabled={not (0 < count <= draft.most)}
    on.click={draft.set_count(count)}
  >
    {label}
  </button>
}

view Stakes() {
  charge = evening.play.quote(draft.order)
  prize = draft.count * payout

  if draft.mode == :buy { "Pays " } else { "Gives up " }
  <b>{money.exact(prize)}</b>" if {draft.country.title} wins. "
  if charge > prize {
    <span class="loss">"That’s less than it costs!"</span>
  } else {
    "That’s about {money.exact(charge / max(1, draft.count))} a ticket, with the fee."
  }
}

fn explanation(reason: Refusal) -> Text {
  name = draft.country.title
  holding = "You hold {evening.play.held(draft.country).with_noun("ticket", "tickets")} on {name}."
  match reason {
    :closed => deal.why_closed()
    :out_of_the_race => "{name} can no longer win."
    :no_tickets if draft.typed_count.is_blank() => "{holding} Each pays ♪100 if it wins."
    :no_tickets => "Enter a whole number of tickets, from 1 up."
    :too_few_held => "That’s too many. {holding}"
    :too_dear => "Your cash covers {draft.most.with_noun("ticket", "tickets")}."
    :worthless => "Nobody will pay for those just now."
  }
}
