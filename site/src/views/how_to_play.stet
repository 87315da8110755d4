import widgets/dialog
import ../rules/countries { Country }
import ../rules/market { fee_percent }
import ./flags { Flag }

pub view HowToPlay(on.close) {
  <dialog.Dialog aria-label="How to play" class="how" on.close={on.close()}>
    <div class="stack">
      <div class="bunting">
        for country in Country.all { <Flag country={country}/> }
      </div>
      <h2>"Good evening, Melodia!"</h2>
      <p>
        "Twelve countries have sung, and their juries are about to vote. You have "
        <b>"♪1,000"</b>" of play money, and a few rumors that the bookmaker hasn’t heard."
      </p>
      <ol>
        <li>
          <b>"Back a song."</b>
          " A ticket pays ♪100 if its country wins, so a price of ♪20 means about one chance in five."
        </li>
        <li>
          <b>"Call the juries."</b>
          " They like good songs and friendly neighbors. Prices move after each one, and you can buy or sell before the next."
        </li>
        <li>
          <b>"Hedge, or hold your nerve."</b>
          " If your pick takes off, cover its rivals until every bar is green. Then you win whoever wins."
        </li>
      </ol>
      <details>
        <summary>"The small print"</summary>
        <p>
          "Each jury gives 1 to 8, 10 and 12 points, once each, and never to itself. A tie goes to "
          "the country with more twelves, and then to the first in the alphabet. Stars are the "
          "press’s opinion, and an underrated song is better than its stars."
        </p>
        <p>
          "Prices come from the stars, the friendships, the points so far and your own trades. "
          "Buying pushes a price up, and the bookmaker takes {fee_percent}% of every trade."
        </p>
      </details>
      <button class="primary" autofocus on.click={on.close()}>"Let’s play"</button>
    </div>
  </dialog.Dialog>
}
