# Reviews

## 2027-01-08, at ca4aa15 (after the welcome offer)

**No bug was found.** Everything below was tried on the released page, in Chromium only, except for the search for a sure profit, which ran in the rules.

- **145 random nights beside a separate model,** with about 2,800 trades, 416 hedges and 537 purchases sold straight back. It checked the ballots, places, who's out, points needed, cash, bars, discount, "All in", hedge previews, reloads and the final screen. It took the prices from the page. No sale straight back made money, and every full hedge left the bars even.
- **Tabs and saves:** two tabs, a frozen tab, a new night from either tab in the middle of a jury or a call, saves from each older edition, saves that are cut short or break the rules, and storage that's full or blocked.
- **Input:** odd ticket counts and night numbers, the sliders by mouse, keys and touch, and double clicks at eleven window sizes from 320 to 1,920 pixels wide.
- **Size:** a finished night of 2,000 trades opens in about a second. With over 2,000 tickets held, a full hedge is worked out in about 0.1 s.

### For the owner to decide

README.md names each of these gaps, apart from the second tab in the first one.

1. **When the browser can't save, the offer can be had twice.** The ticket says that neither a reload nor another tab gives it back. Open night 7 in two tabs, with storage full, and buy 20 Fjorland in the first for ♪400.84. It warns that it couldn't save. The second still has ♪1,000 and the offer, and sells 20 Elsinia for ♪101.87 and not ♪108.38. It also stays at the opening prices after the first has heard a jury. A reload loses the bet and reopens the offer. Is the warning enough?
2. **Selling before the first jury gives the discount back,** which the ticket didn't ask for. On night 7, buy 20 Fjorland for ♪400.84, and they sell for ♪383.36 and not the usual ♪427.89. The slip says so beforehand. Without some such rule, selling straight back would make money. README.md's question about this is still open.
3. **The offer can pay for a sure profit before any jury.** On night 475, 10 Kestria and a full hedge lock in ♪8.36. That was the most on nights 1 to 600, trying 8 to 12 tickets on the favorite.
