import widgets/dialog
import ../evening
import ../rules/countries { Country }
import ../rules/market { fee_percent }
import ./flags { Flag }

pub view HowToPlay(on.close) {
  <dialog.Dialog aria-label="How to play" class="how" on.close={on.close()}>
    <div class="stack">
      <div class="bunting">
        for country in Country.all { <Flag country={country}/> }
      </div>
      <h2>"Good evening, Melodia!"</h2>
      <p>
        "Twelve countries have sung, and their juries and viewers are about to vote. You have "
        <b>"♪1,000"</b>" of play money, and a few rumors that the bookmaker hasn’t heard."
      </p>
      <ol>
        <li>
          <b>"Back a song."</b>
          " A ticket pays ♪100 if its country wins, so a price of ♪20 means about one chance in five."
          if evening.play.board.lineup.has_offer() {
            " Before the first jury, your first bet is 10% off."
          }
        </li>
        <li>
          <b>"Call the juries."</b>
          " They like good songs and friendly neighbors. Prices move after each one, and you can buy or sell before the next."
        </li>
        <li>
          <b>"Read the televote."</b>
          " The viewers give each country 0 to 120 points, in six calls of two. You can trade between calls, and the highest total wins."
        </li>
        <li>
          <b>"Hedge, or hold your nerve."</b>
          " If your pick takes off, cover its rivals until every bar is green. Then you win whoever wins."
        </li>
      </ol>
      if not evening.play.board.lineup.has_televote() {
        <p class="muted">
          "This night began before the televote was added, so it ends with the last jury."
        </p>
      }
      <details>
        <summary>"The small print"</summary>
        <p>
          "Each jury gives 1 to 8, 10 and 12 points, once each, and never to itself. Stars are the "
          "press’s opinion, and an underrated song is better than its stars."
        </p>
        <p>
          "The viewers give 0, 10, 20 and so on to 100, and 120, one award to each country. They "
          "like good songs, but have their own taste and ignore friendships. Their awards are read "
          "from the bottom of the juries’ standings to the top. A tie goes to more televote points, "
          "then to more twelves, and then to the first in the alphabet."
        </p>
        <p>
          "While juries remain, a country is out once every twelve still open to it, plus 120, would "
          "leave it short of the leader. After that, it’s out if no way of handing out the remaining "
          "awards would make it win, so even the leader can be out."
        </p>
        <p>
          "Prices come from the stars, the friendships, the points so far, the awards that are left "
          "and your own trades. Buying pushes a price up, and the bookmaker takes {fee_percent}% of every trade."
        </p>
        <p>
          if evening.play.board.lineup.has_offer() {
            "The welcome offer takes a tenth off your first purchase, fee included and rounded down "
            "to ♪0.01. It ends with that purchase, or when the first jury is called. If you sell "
            "those tickets before the first jury, you give back their discount, so selling straight "
            "back never makes money."
          } else {
            "This night began before the welcome offer was added, so its first bet isn’t 10% off."
          }
        </p>
      </details>
      <button class="primary" autofocus on.click={on.close()}>"Let’s play"</button>
    </div>
  </dialog.Dialog>
}
