# Douze Points Betting Night

A betting game for the voting at an invented song contest. You get ♪1,000 of play money and five private rumors about twelve countries. A ticket pays ♪100 if its country wins.

1. Pick a country on the scoreboard, on the map or in a rumor, and buy some tickets. Before the first jury, your first purchase is 10% off.
2. Call the juries one at a time. Prices move after each, and you can buy or sell before the next.
3. Make the televote's six calls, two countries at a time. You can trade between those too.
4. Watch the bar chart, which has your result under every possible winner. If your pick takes off, the Hedge slider can turn every bar green.
5. See whether your trading beat holding your first bet, and which rumors were true.

The night is saved in your browser, and comes back after a crash. A friend who enters its number under "New night" gets the same songs, rumors, juries and televote.

    stet run --watch    # serves the page at http://127.0.0.1:8080
    stet prove          # proves the claims
    stet test           # runs the tests, some of which need Chromium
    stet test --scripts # also runs those in test/, which need Python 3
    stet release        # writes the site to site/dist

It's written in Stet, whose pages are experimental. It has only been tried in Chromium.

## Limits

- **A player can look ahead.** Entering a night's number again, here or in another browser, gives the same votes. It's play money, and sharing a night matters more.
- **While juries remain, being out follows a simple rule, which errs on the safe side.** A country is compared with each rival as if that one got nothing more. So a country that can't win may still have a bar and a price until the last jury has voted. The worst and best cases, and a hedge, count that country.
- **A call is one move, as a jury is.** After its first award, a country that has just lost its chance keeps its bar and its price until the second has been read. Betting is closed meanwhile.
- **A crash can take back the last moment's moves.** A move is on disk well within two seconds, as the night's backup. A crash can still take back up to a minute, with no warning, if the browser refuses the backup, if the tab was closed before it was written, or if the moves were made in a page from before there were backups. Such a page doesn't date its saves, so if it's played just after a crash, the backup counts as later.
- **If the browser won't open the backup,** the page goes on from its other copy, or with a fresh night. A later backup comes back the next time that it opens, unless you've made a move meanwhile.
- **Play goes on when the browser can't save,** with a warning. A reload then returns to the last save or backup, which takes back any later bets, juries and calls. If that takes back your first bet, its discount goes too, and the offer is open again.
- **The welcome offer can pay for a small sure profit,** if you keep the tickets and buy all their rivals. On night 7, 10 Fjorland and a full hedge lock in ♪1.33 before any jury. Nothing is sold back, so SPEC.md allows it.

## How it works

- **Juries** mark each song by its stars from the press, a hidden surprise that they all share, a bonus for a friendly neighbor, and their own taste.
- **The viewers** give 0, 10, 20 and so on to 100, and 120, one award to each country. They mark a song by its stars, its surprise and their own taste, and ignore friendships. Each of six calls reads two countries, the lower first, from the bottom to the top of the juries' final standings. All six are read, even when the race is settled.
- **The highest total wins.** A tie goes to more televote points, counting none until they're read, then to more twelves, and then to the first in the alphabet.
- **Rumors:** three come at the start, one after the sixth jury, and one when the last jury has finished. That one is from a switchboard operator, right 7 times in 10, who says which of the juries' top two gets more from the viewers.
- **The bookmaker** sees the stars, the friendships, the order of the juries and the points so far. It estimates each surprise from those, and plays out the rest of the voting 1,000 times, including the televote with the awards that are left. Your trades then move its prices by a logarithmic market scoring rule, and it takes 2% of each.
- **The welcome offer** takes a tenth off the usual cost of a night's first purchase, fee included and rounded down to ♪0.01. Your cash need only cover the rest. It ends with that purchase, or when the first jury is called, and a refused purchase doesn't use it. Prices move as they would without it, and every result goes by what you really paid.
- **Selling the discounted tickets before the first jury** gives their discount back, out of what they fetch. Otherwise selling straight back would make money, since 10% off is more than the two fees. You keep no more of it than a first purchase of the tickets that you still hold on that country would have had. That goes for a hedge's sales too, and buying again doesn't restore it. Once the first jury is called, the discount is yours. The final screen names what you kept, if anything.
- **Betting** is closed while a jury speaks or a call is read, and a reload doesn't take either back. Prices, bars and who's out change only when it has finished. You can't borrow, or sell what you don't hold.
- **A country is out,** while juries remain, once every twelve still open to it, plus 120, would leave it short of the leader's present points. After the last jury, it's in the race just when some way of handing out the remaining awards makes it win, so even the leader can be out.
- **A full hedge** brings every country in the race to one number of tickets, the level. Of all the numbers from your smallest holding on those countries to your largest, it takes the one with the highest worst case after fees, and the lowest on a tie. Below 100%, each holding goes that share of the way to the same level, with sales rounded up and purchases down. Each country gets at most one order. They run from the largest sale to the largest purchase, with equals in alphabetical order, and any that the bookmaker would refuse is left out. A hedge that wouldn't improve the worst case isn't offered.
- **A preview** on the chart keeps each old bar as a dashed outline. The amount is the new bar's, and stands beyond both, so that no outline crosses it.
- **In forced colors,** as in Windows's contrast themes, the charts and the picked row take the theme's colors. A bar is solid, and points up for a gain or down for a loss (right or left on a narrow screen). A preview's is striped.
- **Your first bet** is your first purchase, whenever you made it. From then until the first jury is called, the stage says "Over to the juries", even if you've sold it.
- **The list of trades** has a choice of rows a page whenever there are more than 25.
- **Tabs** share one night. A move in one clears the slip in the others. If a tab has missed a save, it takes that up in place of the move that you asked for.
- **A save** is played again when it's loaded, under the edition of the rules that its night began with (lineup.stet). So any change to the votes or the prices needs a new edition, and a rollback would reprice or lose newer saves. A save counts the six calls as juries 13 to 18.
- **A night has two copies:** the save in local storage, which tabs share, and a backup in IndexedDB, which outlasts a crash (backup.stet). The page shows nothing until it has looked at both, and then opens the later. If one is damaged, it opens the other.
- **A night saved before the welcome offer** finishes without it, even if it has no trades yet.
- **A night saved before the televote** finishes with its last jury, at its old prices and with four rumors. There a country is out once twelve points from every remaining jury wouldn't take it past the leader.
- **On a phone,** picking a country scrolls to the slip and the top of the chart, and making a call scrolls to the stage. On a low, sideways screen, from 568 by 320 up, the slip is laid out wide, so that picking a country shows it, the number of tickets and the whole button.
- **After a reload** the slip names the country in the race on which you hold the most tickets, and among equals the highest on the scoreboard. Its number of tickets is empty.
- **A lost save** is one that's damaged or breaks the rules when the page opens, and has no sound copy. A fresh night replaces it, with an alert that doesn't stop play. That stays until you dismiss it, reload or start another night, or another tab starts a night with a different number.

site/src/rules has the rules, with no vars or views. A night in progress is one `Show` (shows.stet). evening.stet keeps that, draft.stet keeps the betting slip, and site/src/views draws them.

## What's proved

The rules below are proved, with four gaps that they share:

- **Errors.** It isn't proved that the code never stops with an error, or that every night can be played to its end.
- **The screen.** The proofs cover the figures that the rules work out. Showing them, on the slip or anywhere else, is only tested.
- **Reloads and other tabs.** The proofs cover one tab's copy of the night. Storing a save in the browser, fetching it, choosing the later copy after a crash, and noticing another tab's are only tested. When the browser can't save, a reload or another tab can bring back the old prices and a used offer.
- **The bookmaker's sums.** It's only tested that its prices are sensible, that a trade's usual cost follows from the price on screen, and that its fee is 2%.

**The voting**

- Every jury gives each of 1 to 8, 10 and 12 points to exactly one country, gives nothing else, and never votes for itself (ballots.stet).
- Each jury votes once. The televote comes after the last, and is read in twos from the bottom of the juries' standings. By the end, each of its twelve awards has gone to exactly one country (scoreboard.stet).
- Nobody has won until everyone has voted. The winner has the most points, and a tie goes to more televote points, then to more twelves, and then to the first in the alphabet. A country that's out never comes back, and never wins, and someone is always in the race (scoreboard.stet).
- While juries remain, a country is out just when every twelve that it could still get, plus 120, would leave it short of a rival's present points. With no televote, it's out just when those twelves wouldn't put it ahead of every rival, though a night from the first edition may keep it in longer (scoreboard.stet).
- After the last jury, and after each call, a country is in the race just when some way of handing out the remaining awards makes it win (televote.stet, scoreboard.stet).
- The points on screen are those of the rounds heard, and the awards read out so far. A country shows televote points just when its award has been read. No country is placed below one with fewer points (broadcast.stet, promises.stet). How the screen orders a tie is only tested.
- The points that a country is said to need are the fewest that would put it in the lead, tiebreaks included (broadcast.stet).

**Prices**

- Prices draw only on public information and trades. Two games with the same scoreboard and the same trades have the same quotes, prices and lines of earlier prices (promises.stet). That the stars, friendships and order of juries give no hint of the songs' hidden surprises is only tested.
- Prices, bars and who's out don't change while a jury speaks or a call is read (shows.stet, promises.stet).
- The price on screen is the bookmaker's own. Each earlier one comes from the scoreboard as it stood then, and the trades made by then (broadcast.stet, history.stet, game.stet).

**Trading**

- Buying tickets and selling them straight back never makes money. Nor does any run of trades within one round of betting that ends with the tickets that it began with. Both hold with the welcome offer too (promises.stet, shows.stet).
- A tab makes no trade while a jury speaks or a call is read in it (shows.stet). It looks for another tab's save before it trades, calls a jury, makes a call or starts a night (app.stet).
- At any other time before the result, you can buy what your cash covers, and sell what you hold if it fetches anything, on any country that isn't out. Nothing else is accepted. A trade costs what was quoted, and one that's refused changes nothing (game.stet, shows.stet). How many tickets the slider, the amount buttons and "All in" give is only tested.
- You start with ♪1,000 (shows.stet). You never owe cash or tickets, and the list of your trades accounts for all of both (game.stet).

**The welcome offer**

- Every new night starts with the offer open. It stays open until a trade is made or the first jury is called, and never opens again (shows.stet).
- While it's open, a purchase has a discount of a tenth of its usual cost, rounded down to ♪0.01. Every other purchase costs the usual amount, and only a night's first trade can have a discount (game.stet).
- A sale fetches the usual amount, unless you sell your first bet's country before the first jury. That gives back no more than your discount, and all of it if you keep none of that country's tickets (game.stet). How much a partial sale gives back is only tested. So is the rule that buying extra tickets and selling them back costs more than buying fewer.
- The saving is what the offer took off, less what sales gave back (game.stet). Prices depend on the scoreboard and the tickets held, and not on what was paid (promises.stet). That a night has the same forecasts with the offer as without, and that an older save has no offer, are only tested.

**Your result**

- Every country that isn't out has a bar on the chart, whose amount is your result if it wins: ♪100 for each ticket on it, less what your trades cost (payoffs.stet, promises.stet). A bar's length is only tested.
- The worst and best cases are your lowest and highest results among the countries that aren't out (game.stet).
- A sure profit is sure, unless you trade again. No jury or call can lower the worst case, and your final result is at least that (game.stet, review.stet).
- Your final result is the winner's bar, and what your trades came to "In hindsight" adds up to it. Your first trade is always a purchase, and the figure for holding it is what you'd have made with no other (review.stet, game.stet). That the table lists every trade is only tested.

**Hedging**

- A full hedge aims for one number of tickets on every country in the race. Of the numbers from your smallest holding on them to your largest, it picks the one whose orders leave the best worst case, and the lowest on a tie. If no full hedge is offered, none of them would improve your worst case (hedging.stet). Working out the orders for each number is only tested, so it isn't proved that a hedge evens out the bars, or is offered whenever one could help.
- While betting is open, a hedge that's offered is accepted, and leaves exactly the worst case of its preview (promises.stet). Each time, before it offers a hedge, the code checks that the bookmaker would take its orders, and that it improves your worst case.

**Saving**

- A night comes back from its save just as it was, with its offer open or used, except that a jury or call that was being read has finished (promises.stet, diary.stet). That's for one version of the game. That an earlier version's saves keep their juries and prices is only tested, on sixty nights.
- The page tries to save the night, and to back it up, after every trade, and whenever a jury is called or a call is made (evening.stet, backup.stet, app.stet). What it then writes is only tested.
- The country chosen for the slip after a reload is your largest holding in the race, and the highest in the standings among equals (game.stet).

The compiler also checks that the code which sets prices can't call the modules that deal a night or keep its secrets (package.stet).

## What's only tested

- The bookmaker's formula and its fee, the lines of paper profit, and that a full hedge evens out every bar. model.tests plays random nights of purchases, sales and hedges beside a plain model, which works out its own hedges and takes only the forecast from the program's pricing.
- That juries favor good songs and friends, that viewers favor good songs and ignore friendships, and that the juries' winner loses on 40% to 60% of nights 1 to 300. It loses on 160.
- That a night's number keeps the songs, juries and first four rumors that it had before the televote.
- That the forecast's trials follow the contest's rules, that its favorite wins about as often as it says, and that each source of rumors is right about as often as the page says.
- The page's tests with exact amounts mostly play a saved night from before the televote, for whose prices they were worked out. The model plays those, nights with a televote, and nights that have the offer too.
- That a night comes back after a crash. crash.tests takes back each number of the latest writes, and test/crash.py kills a real browser.
- That texts, bars and lines stand out in forced colors. test/forced_colors.py measures their pixels in Chromium's own dark and light themes. Nobody has tried Windows itself.
- The rest of what the page does: its figures, charts and map, the pace of a jury or a call, reloading, damaged saves, two tabs, and fitting a phone, upright or sideways. The tests run the chimes, but nobody has listened to them.

## Stet's parts

The page uses the starter's look, icons, dialog, tabs and tooltips, and extra/data_table for the list of trades. The scoreboard doesn't use data_table, since its rows are buttons that slide to their places, in an order that nobody may change. It has no toasts, since the slip and the stage already say what has happened, and no shortcuts, since the one button that's pressed often keeps the focus. The backup is a file, and not a slot in `:unsent`, which doesn't say when it has put back what a crash took. A lost save gets the look's alert, since it may stay all night, and a toast would cover the chart.
