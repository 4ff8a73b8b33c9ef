# Notes

## Open questions
None.

## Rules that must always hold
1. Each beach's chances add up to exactly one hundred.
2. The day's waves are fixed before I forecast, and nothing that I publish changes them.
3. A beach's habits never change within a season.
4. Surfers choose where to go from my published numbers alone.
5. I get a true report from every beach that someone visited, and from no other.
6. The coastline, the waves that nobody saw and a career season's seed stay hidden until the season is over.
7. Saying what I believe is the best way to score a visited beach's own points.
8. No call that's 25 points or more from the true odds on any size is marked sound. Publishing the true odds is always sound, hedging them toward an even spread is never overconfident, and a call that's as sure as they are is never timid.
9. A beach is never "well read" unless more than half of my visited calls there were sound. It's never "too timid" unless being bolder there would have been expected to gain points, or "too sure" unless hedging would.
10. Hedging never takes a chance further from 25, or across it. None of `h`, `b`, `H` and `B` makes a size likelier than one that it was less likely than, and `h` and `b` change no other beach's chances.
11. Once I've seen a career day's reports, its forecast stands. No way of stopping, restarting or running two copies lets me publish that day again, and a copy never saves over a career that was changed behind its back before the save began.
12. A season played over many sittings goes exactly as it would in one.
13. Every finished career season is in the record exactly once, and never changes. A verdict isn't part of the record, so a past season's reveal follows today's rule for it.
14. Which career I get never depends on the folder that I start in.

## Other rules
These are the ones that README.md doesn't give.

### The sea and the surfers
- Shifting sandbanks move each beach's waves by up to 24% either way, afresh each day.
- Every coast has a beach for each swell direction, each tide and each wind.
- If a surfer's best chance is the same at two beaches, they go to the one nearest their home, and then to the western one. Shaz lives at Pavlova Cove, Davo at Dead Ute Bay, Kez at Lost Thong and Minh at Galah Gap.

### Keys
- When a chance is set, those that haven't been typed in that row make up the difference first, and then the one typed longest ago.
- Backspace goes back a cell, from a beach's first to the last of the beach above. It changes no chance.
- `h`, `b`, `H` and `B` work only on a morning with no question open, and don't count as typing a chance. They round to the nearest row of whole percents, so a row that's nearly even may not move, and equal chances may end up a point apart. If two sizes have the same claim to a point, it goes to the less likely one when hedging and the likelier one when being bolder, and then to the one on the left. If being bolder would take a chance below 0, that chance stops at 0, and the others share the difference equally. That can move a second favourite toward 25, or past it: 0/60/40/0 becomes 0/63/37/0, and Davo stays home.
- `G` works on a morning, and not from the notebook or the help page. It asks first, and on `y` all of its even tables are published in one save.
- In practice, `q` asks first from when the first forecast is published until the reveal. In a career, it asks only while the morning's table isn't even everywhere, whichever page is open. Ctrl-C never asks.
- Esc with another key less than 50 ms behind it counts as that key with Alt, since terminals send the same bytes.

### The score and the reveal
- Points are exact, with up to two decimals, because rounding them would reward shading a number.
- A call is overconfident if the sizes that it backed most were given at least 25 points more than their true odds. Only a size above 25% counts as backed, and sizes that were backed equally count together. Otherwise it's sound, unless some size is at least 25 points from its true odds, either way. Then it's timid if it was less sure than the true odds, and overconfident if not. Of two rows, the surer has the higher top chance, or in a tie the higher next one.
- The summary's percentages are rounded down, and a band with no chance at a visited beach reads "not said at a visited beach".
- A group of seasons' share is their total score over the true odds' total. Shares are rounded down even below zero, so -24.9% is shown as -25%.

### A career
- In practice, a new season takes the next seed. In a career, it takes a random one below a million that the career hasn't had.
- A season is saved when it begins, and joins the record when day 28 is published. A start opens on the evening of the season's last published day, even day 28, or on the help page if there's none.
- The career page opens on the newest season, and Up and Down stop at the ends of the list. A past season's reveal opens on its coastline, and `N` does nothing there.
- If the career can't be read, its folder can't be made, another copy is playing it or its first season can't be saved, the game says which, names the folder, changes nothing in the career and exits with 1. A file that's empty, cut short or fails its checksum can't be read, and nor can a link to somewhere outside the folder.
- If publishing, giving up or a new season can't be saved, I stay where I was, with my table and a message, until a save works. The career has "changed on disk" if it's gone, or isn't byte for byte the one that this copy last read or saved. A save that seemed to fail may have gone through. If I stop there, it stands, and if I carry on, it doesn't count as a change. But in a folder that has been swapped, another copy may have shown that save's reports, so by rule 11 it can only be saved again as it is.
- With neither XDG_STATE_HOME nor HOME set to an absolute path, there's only practice. A career that's under a relative one is left alone.
