// The televote's part of the stage.
import ../evening
import ../rules/broadcast
import ../rules/countries { Country }
import ../rules/televote { viewer_awards }
import ./flags { Flag }

live to_come = evening.running_order[evening.televotes.size..].list()

// The call that's being read, or else the latest, counting from 1.
pub live call_number = evening.calls_heard + if evening.speaking is none { 0 } else { 1 }

pub fn headline() -> Text {
  read_now = evening.televotes[2 * (@call_number - 1)..]
  last = read_now.last() else return "The viewers give {@to_come[0].title}…"
  given = "{last.points} points to {last.country.title}"
  if read_now.size == 1 { return "{given}. And {@to_come[0].title}…" }
  if evening.play.board.winner() is some(winner) { return "{given}. {winner.title} wins!" }
  if evening.play.board.leader() == last.country { "{given}, in the lead!" } else { given }
}

// The two countries of that call.
pub view Envelopes() {
  <div class="envelopes">
    for country in evening.running_order[2 * (@call_number - 1)..2 * @call_number] {
      <Envelope country={country}/>
    }
  </div>
}

view Envelope(country: Country) {
  live from_juries = evening.play.board.jury_points(country)

  <div class="envelope" class.due={@to_come.first() == country}>
    <Flag country={country}/>
    <b>{country.title}</b>
    if televote.award_to(evening.televotes, country) is some(points) {
      <strong class="opened">"+{points}"</strong>
      <small>"{@from_juries + points} in all"</small>
    } else {
      <strong class="sealed">"?"</strong>
      <small>"{@from_juries} from the juries"</small>
    }
  </div>
}

// Who's next, what it needs, and which awards are left.
pub view Prospects() {
  next = @to_come.first() else return
  needed = broadcast.points_to_lead(evening.play.board, evening.televotes, next)

  <div class="prospects">
    <p class="next">
      "Next: "<b>{next.title}</b>
      if needed == 0 {
        ", which already leads."
      } else {
        ", which needs "<em>{needed.with_noun("point", "points")}</em>" to lead."
      }
      if evening.televotes.size % 2 == 0 { " Then {@to_come[1].title}." }
    </p>
    <small id="awards-left">"Awards left"</small>
    <ol aria-labelledby="awards-left">
      for points in viewer_awards.reversed() {
        is_gone = evening.televotes.any(award => award.points == points)
        <li
          class.gone={is_gone}
          class.enough={not is_gone and points >= needed}
          aria-hidden={is_gone}
        >
          "{points}"
        </li>
      }
    </ol>
  </div>
}
