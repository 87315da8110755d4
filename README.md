# Douze Points Betting Night

A betting game for the voting at an invented song contest. You get ♪1,000 of play money and four private rumors about twelve countries. A ticket pays ♪100 if its country wins.

1. Pick a country on the scoreboard, on the map or in a rumor, and buy some tickets.
2. Call the juries one at a time. Prices move after each, and you can buy or sell before the next.
3. Watch the bar chart, which has your result under every possible winner. If your pick takes off, the Hedge slider can turn every bar green.
4. See whether your trading beat holding your first bet, and which rumors were true.

The night is saved in your browser. A friend who enters its number under "New night" gets the same songs, rumors and juries.

    stet run --watch    # serves the page at http://127.0.0.1:8080
    stet prove          # proves the claims
    stet test           # runs the tests, some of which need Chromium
    stet release        # writes the site to site/dist

It's written in Stet, whose pages are experimental. It has only been tried in Chromium.

## How it works

- **Juries** mark each song by its stars from the press, a hidden surprise that they all share, a bonus for a friendly neighbor, and their own taste. A tie on points goes to the country with more twelves, and then to the first in the alphabet.
- **The bookmaker** sees the stars, the friendships, the order of the juries and the points so far. It estimates each surprise from those, and plays out the rest of the voting 1,000 times. Your trades then move its prices by a logarithmic market scoring rule, and it takes 2% of each.
- **Betting** is closed while a jury speaks, and a reload doesn't take that jury back. You can't borrow, or sell what you don't hold. A country is out once twelve points from every remaining jury wouldn't catch the leader.
- **Your first bet** is your first purchase, whenever you made it.

site/src/rules has the rules, with no vars or views. evening.stet and draft.stet have the game's state, and site/src/views draws it.

## What's proved

These hold for every call that returns. It isn't proved that the code never panics.

- Every jury gives each of 1 to 8, 10 and 12 points to exactly one country, gives nothing else, and never votes for itself (ballots.stet).
- Each jury votes once, and no country has more points than the winner. A country that's out never comes back, and never wins (scoreboard.stet).
- Prices draw only on public information and trades: two games with the same scoreboard and the same tickets have the same prices (promises.stet). That the stars on that scoreboard give no hint of the surprises is only tested.
- Buying tickets and selling them straight back never makes money. Nor does any run of trades between two juries that ends with the tickets that it began with (promises.stet).
- You never owe cash or tickets. A trade costs what was quoted, and one that's refused changes nothing (game.stet).
- A sure profit is sure. The worst and best cases are your lowest and highest results among the countries that aren't out, no jury can lower the worst case, and your final result is at least that (game.stet, review.stet).

That a hedge improves your worst case is checked on every call, and one that wouldn't isn't offered.

## What's only tested

- The amounts themselves: prices, fees, payouts and the comparison with your first bet. Also which orders are accepted, and that a full hedge evens out every bar.
- That juries favor good songs and friends, and how ties are broken.
- That the forecast's favorite wins about as often as it says, and that each source of rumors is right about as often as the page says.
- All that the page does: its figures, charts and map, the closing of bets while a jury speaks, reloading, two tabs, and fitting a phone. The tests run the chimes, but nobody has listened to them.

## Stet's parts

The page uses the starter's look, icons, dialog, tabs and tooltips, and extra/data_table for the list of trades. The scoreboard doesn't use data_table, since its rows are buttons that slide to their places, in an order that nobody may change. It has no toasts, since the slip and the stage already say what has happened, and no shortcuts, since the one button that's pressed often keeps the focus.
