# Douze Points Betting Night

A betting game for the voting at an invented song contest. You get ♪1,000 of play money and four private rumors about twelve countries. A ticket pays ♪100 if its country wins.

1. Pick a country on the scoreboard, on the map or in a rumor, and buy some tickets.
2. Call the juries one at a time. Prices move after each, and you can buy or sell before the next.
3. Watch the bar chart, which has your result under every possible winner. If your pick takes off, the Hedge slider can turn every bar green.
4. See whether your trading beat holding your first bet, and which rumors were true.

The night is saved in your browser. A friend who enters its number under "New night" gets the same songs, rumors and juries.

    stet run --watch    # serves the page at http://127.0.0.1:8080
    stet prove          # proves the claims
    stet test           # runs the tests, some of which need Chromium
    stet release        # writes the site to site/dist

It's written in Stet, whose pages are experimental. It has only been tried in Chromium.

## How it works

- **Juries** mark each song by its stars from the press, a hidden surprise that they all share, a bonus for a friendly neighbor, and their own taste. A tie on points goes to the country with more twelves, and then to the first in the alphabet.
- **The bookmaker** sees the stars, the friendships, the order of the juries and the points so far. It estimates each surprise from those, and plays out the rest of the voting 1,000 times. Your trades then move its prices by a logarithmic market scoring rule, and it takes 2% of each.
- **Betting** is closed while a jury speaks, and a reload doesn't take that jury back. You can't borrow, or sell what you don't hold. A country is out once twelve points from every remaining jury wouldn't catch the leader.
- **Your first bet** is your first purchase, whenever you made it.

site/src/rules has the rules, with no vars or views. A night in progress is one `Show` (shows.stet). evening.stet keeps that, draft.stet keeps the betting slip, and site/src/views draws them.

## What's proved

These hold for every call that returns. It isn't proved that the code never panics. A proof about the screen stops at the values that the rules work out: passing those to a view, and drawing them, is only tested.

**The voting**

- Every jury gives each of 1 to 8, 10 and 12 points to exactly one country, gives nothing else, and never votes for itself (ballots.stet).
- Each jury votes once. The winner has the most points, and a tie goes to more twelves and then to the order of singing. A country that's out never comes back, and never wins (scoreboard.stet). Counting the twelves, and just when a country goes out, are only tested.
- The points on screen are those of the juries heard, and the awards read out so far. No country is placed below one with fewer points (broadcast.stet, promises.stet). How the screen orders a tie is only tested.

**Prices**

- Prices draw only on public information and trades. Two games with the same scoreboard and the same trades have the same quotes, the same prices on screen and the same lines of earlier prices, whatever a jury is in the middle of saying (promises.stet). That the stars on that scoreboard give no hint of the surprises is only tested.
- The price on screen is the bookmaker's own. Each earlier one comes from the scoreboard as it stood then, and the trades made by then (broadcast.stet, history.stet, game.stet).

**Trading**

- Buying tickets and selling them straight back never makes money. Nor does any run of trades between two juries that ends with the tickets that it began with (promises.stet, shows.stet).
- No trade is made while a jury speaks (shows.stet). Each tab has its own copy of the night, and that a second tab can't bet at the old prices is only tested.
- At any other time before the result, you can buy what your cash covers, and sell what you hold if it fetches anything, on any country that isn't out. Nothing else is accepted. A trade costs what was quoted, and one that's refused changes nothing (game.stet, shows.stet).
- You never owe cash or tickets, and the list of your trades accounts for all of both (game.stet).

**Your result**

- Every country that isn't out has a bar on the chart, whose amount is your result if it wins: ♪100 for each ticket on it, less what your trades cost (payoffs.stet, promises.stet). A bar's length is only tested.
- A sure profit is sure. The worst and best cases are your lowest and highest results among the countries that aren't out, no jury can lower the worst case, and your final result is at least that (game.stet, review.stet).
- Your final result is the winner's bar, and what your trades came to "In hindsight" adds up to it. Your first trade is always a purchase, and the figure for holding it is what you'd have made with no other (review.stet, game.stet). That the table lists every trade is only tested.

**Saving**

- Any night that's written as a save comes back from it just as it was, except that a jury that was speaking has finished (promises.stet, diary.stet). That's for one version of the game, since a save is played again under the present rules.
- The page saves after every trade, and whenever a jury is called (evening.stet, app.stet). Handing that save to the browser, and fetching it after a reload, are only tested.

The compiler also checks that the code which sets prices never deals a night of its own, to look at the secrets (package.stet).

That a hedge improves your worst case is checked on every call, and one that wouldn't isn't offered.

## What's only tested

- The bookmaker's formula and its fee, the lines of paper profit, and that a full hedge evens out every bar. model.tests plays random nights of purchases, sales and hedges beside a plain model, which takes only the forecast from the program's pricing.
- That juries favor good songs and friends.
- That the forecast's favorite wins about as often as it says, and that each source of rumors is right about as often as the page says.
- The rest of what the page does: its figures, charts and map, the pace of a jury, reloading, damaged saves, two tabs, and fitting a phone. The tests run the chimes, but nobody has listened to them.

## Stet's parts

The page uses the starter's look, icons, dialog, tabs and tooltips, and extra/data_table for the list of trades. The scoreboard doesn't use data_table, since its rows are buttons that slide to their places, in an order that nobody may change. It has no toasts, since the slip and the stage already say what has happened, and no shortcuts, since the one button that's pressed often keeps the focus.
