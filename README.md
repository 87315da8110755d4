# Douze Points Betting Night

This is a betting game for fans of scoreboard drama. Twelve invented countries have sung in a contest, and you bet play money on the winner while the votes come in. Prices move with the scoreboard, so if you back the right song early, you can hedge your way to a sure profit.

The game is a web page with no server. It's written in Stet, whose pages are experimental, and it has only been tried in Chromium. To play, run this and open http://127.0.0.1:8080.

    stet run --watch

## Play a night

You start with ♪1,000 and a few private rumors. A ticket pays ♪100 if its country wins, and the bar chart shows your result under every possible winner. Here is one way to play night 7.

1. Press "Let’s play" if the rules are showing. Press "New night", enter 7, and press "Start".
2. Pick Fjorland on the scoreboard or the map, and buy 20 tickets. They cost ♪400.84, and not the usual ♪445.37, since an early first bet is 10% off. You now stand to make ♪1,599.16 or to lose ♪400.84.
3. Call three juries, one at a time. Fjorland leads with 36 points, and its price has risen to ♪75.34.
4. Choose "Hedge", slide to 100%, and press "Lock in +♪1,056.93". That buys 20 tickets on each rival, and every bar turns green.
5. Call the other nine juries, make the televote's six calls, and press "See how you did". Elsinia wins with 198 points. You've made ♪1,056.93, where just holding your first bet would have lost ♪400.84. The same screen says which rumors were true.

A friend who enters the same number gets the same songs, rumors and votes. So can you, which lets you look ahead, but it's play money and sharing a night matters more.

## The rules

### The voting

A night has 18 rounds: twelve juries, and then six calls of the viewers' televote. All of them are read, even when the race is settled.

Each jury gives 1 to 8, 10 and 12 points, once each, and never to itself. It marks a song by its stars from the press, a hidden surprise that all the voters share, a bonus for a friendly neighbor, and its own taste.

The viewers give 0, 10, 20 and so on to 100, and 120, one award to each country. They mark a song as a jury does, but ignore friendships. Each call reads two countries, the lower first, from the bottom of the juries' final standings to the top.

The highest total wins. A tie goes to more televote points, counting none until they're read, then to more twelves, and then to the first in the alphabet.

Three rumors come at the start, one after the sixth jury, and one when the last jury has finished. That one is from a switchboard operator, right 7 times in 10, who says which of the juries' top two gets more from the viewers.

### Being out

A country that's out has no price and no bar. While juries remain, it's out once every twelve still open to it, plus 120, would leave it short of the leader's present points. That errs on the safe side, so a country that can't win may stay in until the last jury has voted. You can bet on it meanwhile, and the worst case, the best case and a hedge all count it.

After the last jury, a country is in the race just when some way of handing out the remaining awards makes it win. So even the leader can be out.

### Prices and trading

The bookmaker sees the stars, the friendships, the order of the juries and the points so far. It estimates each surprise from those, and plays out the rest of the voting 1,000 times, with the televote's remaining awards. Your trades then move its prices by a logarithmic market scoring rule, and it takes 2% of each.

You can trade before any round, on any country that isn't out. You can't borrow, sell what you don't hold, or sell for nothing. Betting is closed while a round is read. Prices, bars and who's out change only when it has finished, even if a call's first award ends a country's chances.

Your first bet is your first purchase, whenever you made it.

### The welcome offer

The offer takes a tenth off the usual cost of your first bet, fee included and rounded down to ♪0.01, and your cash need only cover the rest. It ends with that bet, or when the first jury is called, and a refused purchase doesn't use it. Prices move as they would without it, and every result goes by what you really paid.

If you sell the discounted tickets before the first jury, by hand or in a hedge, you give their discount back out of what they fetch. Otherwise selling straight back would make money. You keep no more of it than a first purchase of your remaining tickets on that country would have had, and buying again doesn't restore it. Once the first jury is called, the discount is yours, and the final screen names any that you kept.

The offer can pay for a small sure profit, if you keep the tickets and buy all their rivals. On night 7, 10 Fjorland and a full hedge lock in ♪1.33 before any jury. Nothing is sold back, so SPEC.md allows it.

### Hedging

A full hedge brings every country in the race to one number of tickets, the level. Of the numbers from your smallest holding on those countries to your largest, it takes the one with the highest worst case after fees, and the lowest on a tie. Below 100%, each holding goes that share of the way to the same level, with sales rounded up and purchases down.

Each country gets at most one order. The orders run from the largest sale to the largest purchase, with equals in alphabetical order, and any that the bookmaker would refuse is left out. A hedge that wouldn't improve the worst case isn't offered.

### The screen

You can pick a country on the scoreboard, on the map or in a rumor. The chart then previews the trade, and keeps each old bar as a dashed outline. The amount is the new bar's, and stands beyond both, so that no outline crosses it. From your first bet until the first jury is called, the stage says "Over to the juries", even if you've sold that bet. The final list of trades has a choice of rows a page whenever there are more than 25.

On a phone, picking a country scrolls to the slip and the top of the chart, and making a call scrolls to the stage. On a low, sideways screen, from 568 by 320 up, the slip is laid out wide, so that the country, the number of tickets and the whole button are in view.

In forced colors, as in Windows's contrast themes, the charts and the picked row take the theme's colors. A bar is solid, or striped in a preview. It points up for a gain and down for a loss, or right and left on a narrow screen.

### Saving

Your browser keeps a save and a backup of the night, so it comes back after a reload or a crash. A round counts as soon as it's called, and a reload doesn't take it back. The slip then names the country in the race on which you hold the most tickets, or among equals the highest placed, with no number of tickets.

Tabs share one night, and a move in one clears the slip in the others. If a tab has missed a save, it takes that up in place of the move that you asked for.

The page shows nothing until it has looked at both copies, and then opens the later. If one is damaged or breaks the rules, it opens the other. If a saved night has no sound copy, a fresh one replaces it, with an alert that doesn't stop play. The alert stays until you dismiss it, reload or start another night, or another tab starts a night with a different number.

Saving has three limits.

- **A crash can take back the last moment's moves,** though a move is on disk well within two seconds. It can take up to a minute, with no warning, if the browser refuses the backup, the tab closed before that was written, or the moves were made in a page from before there were backups. Such a page doesn't date its saves, so if it's played just after a crash, the backup counts as later.
- **If the browser won't open the backup,** the page goes on from the save, or with a fresh night. A later backup comes back the next time that it opens, unless you've made a move meanwhile.
- **If the browser can't save,** play goes on with a warning. A reload or another tab can then return to the last save or backup, at its prices and without your later moves. If that takes back your first bet, its discount goes too, and the offer is open again.

### Older nights

A night keeps the rules that it began under. One from before the welcome offer finishes without it, even if it has no trades yet. One from before the televote also ends with its last jury, at its old prices and with four rumors. There a country is out once every twelve still open to it wouldn't take it past the leader, though the earliest nights keep one in that could only draw level.

## What's proved, and what's only tested

The proofs cover the figures that the rules work out, in one tab's copy of the night. Showing those figures is only tested, and so is all that happens in the browser's storage. It isn't proved that the code never stops with an error, or that every night can be played to its end.

**The voting.** It's proved that each jury votes once, gives each award exactly once and nothing else, and never votes for itself. The televote follows in the order given above, and gives each of its awards to exactly one country. Nobody wins until everyone has voted, and then the winner is the one that the points and tiebreaks name. It's only tested that voters favor good songs, that juries favor friends and viewers don't, and that each source of rumors is right about as often as the page says. A test also keeps the juries' winner losing on 40% to 60% of nights 1 to 300, and it loses on 160.

**Being out.** It's proved that a country is out just when the rules above say, except that the earliest nights may keep it in longer. A country that's out never comes back or wins, and someone is always in the race.

**The scoreboard.** It's proved that the points are those of the awards read out so far, and that a country shows televote points just when its award has been read. No country is placed below one with fewer points, and the points that one is said to need are the fewest that would put it in the lead. How the screen orders a tie is only tested.

**Prices.** It's proved that prices draw only on public information and trades: two games with the same scoreboard and trades have the same quotes, prices and lines of earlier prices. Each price is the bookmaker's own, from the scoreboard and the tickets held at that time, whatever was paid for them. Prices, bars and who's out don't change while a round is read. The bookmaker's formula, its fee and its forecast are only tested. Those tests check that its trials follow the contest's rules, that its favorite wins about as often as it says, and that the stars, friendships and order of juries give no hint of the surprises.

**Trading.** It's proved that buying tickets and selling them straight back never makes money, even with the offer. Nor does any run of trades between two rounds that ends with the tickets that it began with. A trade is accepted just when the rules above allow it, and costs what was quoted, while a refused one changes nothing. You start with ♪1,000, you never owe cash or tickets, and your list of trades accounts for all of both. How many tickets the slider, the amount buttons and "All in" give is only tested.

**The welcome offer.** It's proved that every new night has the offer until a trade is made or the first jury is called, and never again. It takes off just the tenth, and every other purchase costs the usual amount. So does every sale, unless it sells your first bet's country before the first jury. That gives back no more than your discount, and all of it if you keep none of those tickets. The saving that's named is the discount less what was given back. It's only tested how much a partial sale gives back, that buying extra tickets to sell back costs more than buying fewer, and that the offer leaves the forecasts alone.

**Your result.** It's proved that every country in the race has a bar, whose amount is ♪100 for each ticket on it, less what your trades cost. The worst and best cases are the lowest and highest of those. No round can lower the worst case, so a sure profit is sure unless you trade again. Your final result is the winner's bar, and the column "In hindsight" adds up to it. Your first trade is a purchase, and the figure for holding it is what you'd have made with no other. The bars' lengths, the lines of paper profit and that the table lists every trade are only tested.

**Hedging.** It's proved that a full hedge picks the level whose orders leave the best worst case, and the lowest on a tie, and that if none is offered, no level's orders would help. While betting is open, a hedge that's offered is accepted, and leaves exactly the worst case of its preview. That holds because the code checks, each time, that the bookmaker would take the orders and that they improve your worst case. Working out each level's orders is only tested, so it isn't proved that a hedge evens out the bars, or is offered whenever one could help.

**Saving.** It's proved that, in one version of the game, a night comes back from its save just as it was, except that a round that was being read has finished. The slip's country is then chosen as above. A tab looks for another tab's save before it trades, calls a round or starts a night. It tries to write both copies after every trade, and whenever a round is called. What it writes, which copy it opens, and noticing another tab's save are only tested. It's also only tested that older saves have no offer, that sixty nights keep their juries and prices from one version to the next, and that a night's number keeps the songs, juries and first four rumors that it had before the televote.

The rest of the page is only tested: its charts and map, the pace of the reading, crashes, and fitting a phone. Forced colors are measured in Chromium's own dark and light themes, and nobody has tried Windows itself. The tests run the chimes, but nobody has listened to them.

## Notes for programmers

    stet prove          # proves the claims, which --list-claims prints
    stet test           # runs the tests, some of which need Chromium
    stet test --scripts # also runs those in test/, which need Python 3
    stet release        # writes the site to site/dist

site/src/rules has the rules and their claims, with no vars or views. A night in progress is one `Show` (shows.stet), and promises.stet has the claims that span several modules. In site/src, evening.stet keeps the `Show`, draft.stet keeps the betting slip, and views/ draws them. package.stet has the compiler check that the code which sets prices can't call the modules that deal a night or keep its secrets.

copies.stet decides which copy of a night is opened and what's written. The save is a slot in local storage, and the backup is a file in IndexedDB (backup.stet). Both hold a `Diary` (diary.stet), whose fields "juries" and "juries_called" count rounds, so the six calls are 13 to 18. A diary is played again when it's loaded, under the edition of the rules that its night began with (lineup.stet). So any change to the votes or the prices needs a new edition, and a rollback would reprice or lose newer saves. The second edition mended the first's tiebreaks, the third added the televote, and the fourth added the offer.

model.tests plays random nights from the second edition on, beside a plain model that works out its own hedges and takes only the forecast from the program's pricing. Keep that model and the spec functions apart from the code that they check, even where they look like copies. The page tests share playing.tests, and many of those with exact amounts play the second edition, for whose prices they were worked out. walkthrough.tests plays the example above. crash.tests takes back each number of the latest writes, test/crash.py kills a real browser, and test/forced_colors.py measures pixels.

The page uses the starter's look, icons, dialog, tabs and tooltips, and extra/data_table for the list of trades. The scoreboard doesn't use data_table, since its rows are buttons that slide to their places, in an order that nobody may change. There are no toasts, since the slip and the stage already say what has happened, and one about a lost save would cover the chart all night. There are no shortcuts, since the one button that's pressed often keeps the focus. The backup isn't a slot in `:unsent`, which doesn't say when it has put back what a crash took.
