# Reviews

The owner has since settled all that these reviews raised. Gaps 1 to 4 stay as they are, and README.md gives them. Gaps 5 to 7 and the two small things have been fixed.

## 2027-01-08, at ca4aa15 (after the welcome offer)

**No bug was found.** Everything below was tried on the released page, in Chromium only, except for the search for a sure profit, which ran in the rules.

- **145 random nights beside a separate model,** with about 2,800 trades, 416 hedges and 537 purchases sold straight back. It checked the ballots, places, who's out, points needed, cash, bars, discount, "All in", hedge previews, reloads and the final screen. It took the prices from the page. No sale straight back made money, and every full hedge left the bars even.
- **Tabs and saves:** two tabs, a frozen tab, a new night from either tab in the middle of a jury or a call, saves from each older edition, saves that are cut short or break the rules, and storage that's full or blocked.
- **Input:** odd ticket counts and night numbers, the sliders by mouse, keys and touch, and double clicks at eleven window sizes from 320 to 1,920 pixels wide.
- **Size:** a finished night of 2,000 trades opens in about a second. With over 2,000 tickets held, a full hedge is worked out in about 0.1 s.

### For the owner to decide

README.md names each of these gaps, apart from the second tab in the first one.

1. **When the browser can't save, the offer can be had twice.** The ticket says that neither a reload nor another tab gives it back. Open night 7 in two tabs, with storage full, and buy 20 Fjorland in the first for ♪400.84. It warns that it couldn't save. The second still has ♪1,000 and the offer, and sells 20 Elsinia for ♪101.87 and not ♪108.38. It also stays at the opening prices after the first has heard a jury. A reload loses the bet and reopens the offer. Is the warning enough?
2. **Selling before the first jury gives the discount back,** which the ticket didn't ask for. On night 7, buy 20 Fjorland for ♪400.84, and they sell for ♪383.36 and not the usual ♪427.89. The slip says so beforehand. Without some such rule, selling straight back would make money. README.md's question about this is still open.
3. **The offer can pay for a sure profit before any jury.** On night 475, 10 Kestria and a full hedge lock in ♪8.36. That was the most on nights 1 to 600, trying 8 to 12 tickets on the favorite.

## 2027-01-08, at eac52b9 (a second look at the same code)

**No bug was found.** This review looked where the first didn't. The first two items ran in the rules, built as a command, and the others on the released page, in Chromium only.

- **Every night, 1 to 99,999, to its end,** with no trades. None panicked. A separate script checked the ballots, the televote's order and awards, and the winner, which was never out on the way. Each source of rumors is right as often as the page says, to within half a percentage point. Prices match how often countries go on to win, to within about 2 points, except before the last call, where a favorite at ♪92 wins 99% of the time. The page showed the same prices at 250 random moments.
- **Full hedges from 15,626 positions** on 1,500 nights, including after "All in". One was always offered when the bars were uneven, and it always evened them out.
- **Saves made by five earlier builds:** 60 nights with 679 trades, played in those builds and then opened in this one, with the same cash, prices, bars and rumors. A tab still running the last build can't overwrite a newer save, and says that it couldn't save.
- **The browser:** Back, with and without its cache and in the middle of a jury; quitting it and killing it; keyboard use; phones on their side; and forced colors.
- **The ending:** the last jury and the televote at their real pace; 102 trades sorted by each column and paged through; and a final screen replaced from another tab.

### For the owner to decide

The three above are still open. README.md names only the first of these.

4. **You can stake everything on a country that can't win.** On night 275, hear 11 juries. Fjorland has 14 points and its own jury is last, so it can reach 134. Every rival has at least 41, and one of them must get 100 or more from the viewers. Yet "All in" sells 465 tickets for ♪993.99, and the best case reads +♪45,506.01. At least 498 nights have such a country after 11 juries, each at the lowest price, ♪0.10.
5. **A browser that's killed loses the latest moves, with no warning.** On night 7, buy 20 Fjorland, hear a jury, and kill Chromium 8 seconds later. It reopens with no bet and no jury heard, and the offer is open again. Quitting normally keeps both. `stet doc PAGES.saving` says that up to a minute of saves can be lost this way.
6. **The chart has no bars in forced colors,** as in Windows's contrast themes. On night 7, buy 20 Fjorland with forced colors emulated. The amounts show, but the bars are the color of the background.
7. **On a small phone held sideways, the Buy button is out of sight.** At 667 by 375, pick Fjorland on night 7. The slip shows the offer and 10 tickets, but its cost and its button need a scroll. The button right under the amounts is "Call Elsinia’s jury", which ends the offer.

Two small things: the stage still says "Place your first bet" after you have, and choosing 50 rows a page for 37 trades hides the control that would change it back.
