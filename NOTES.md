# Notes

## Open questions
None.

## Rules that must always hold
1. Each beach's chances add up to exactly one hundred.
2. The day's waves are fixed before I forecast, and nothing that I publish changes them.
3. A beach's habits never change within a season.
4. Surfers choose where to go from my published numbers alone.
5. I get a true report from every beach that someone visited, and from no other.
6. The coastline, and the waves that nobody saw, stay hidden until the season is over.
7. Saying what I believe is the best way to score a visited beach's own points.
8. No call that's 25 points or more from the true odds on any size is marked sound.
9. A beach is never "well read" unless more than half of my visited calls there were sound.
10. Publishing the true odds is always sound, hedging them toward an even spread is never overconfident, and a call that's as sure as they are is never timid.
11. Once I've seen a career day's reports, its forecast stands. No way of stopping, restarting or running two copies lets me publish that day again.
12. A season played over many sittings goes exactly as it would in one.
13. Every finished career season is in the record exactly once, and never changes.
14. Hedging never takes a chance further from 25, or across it.
15. None of `h`, `b`, `H` and `B` makes a size likelier than one that it was less likely than.
16. `h` and `b` change no other beach's chances.
17. A copy never saves over a career that was changed behind its back before the save began.
18. No beach is "too timid" unless being bolder there would have been expected to gain points, or "too sure" unless hedging would.
19. Which career I get never depends on the folder that I start in.

## Other rules
- Surf is flat below 0.5 m, small below 1 m, good below 2 m, and otherwise wild.
- The swell that arrives is the shelf buoy's reading on half of all days, and each other buoy's on a quarter. The morning's tide and wind are exact.
- Shifting sandbanks move each beach's waves by up to 24% either way, afresh each day.
- Every coast has a beach for each swell direction, each tide and each wind.
- Each morning's table starts at 25% everywhere, which persuades nobody.
- When a chance is set, those that haven't been typed in that row make up the difference first, and then the one typed longest ago.
- A key that's pressed with Alt or Option does nothing, on any page. Esc with another key less than 50 ms behind it counts as that, since terminals send the same bytes.
- Backspace goes back a cell, from a beach's first to the last of the beach above. It changes no chance.
- `h` shrinks each chance's distance from 25 by a fifth at the cursor's beach, and `b` grows it by a quarter. `H` and `B` do so at all six. They work only on a morning with no question open, leave the cursor where it is, and don't count as typing a chance.
- If `b` would take a chance below 0, that chance stops at 0, and the others share the difference equally. That can move a second favourite toward 25, or past it: 0/60/40/0 becomes 0/63/37/0, and Davo stays home.
- All four keys give the row of whole percents that's nearest to the exact figures, by the sum of the squared differences. So a row that's nearly even may not move, and equal chances may end up a point apart. If two sizes have the same claim to a point, it goes to the less likely one when hedging and the likelier one when being bolder, and then to the one on the left.
- Shaz needs 40% small, Davo 40% good, Kez 30% wild, and Minh 60% small and good together at a beach that the others aren't going to. Each takes their best chance. A tie goes to the beach nearest their home, and then to the western one. Shaz lives at Pavlova Cove, Davo at Dead Ute Bay, Kez at Lost Thong and Minh at Galah Gap.
- A visited beach is scored once, however many went, by the Brier score: from -125 to +75, with 0 for an even spread. Points are exact, with up to two decimals, because rounding them would reward shading a number.
- A beach that nobody visited isn't scored. So shading a number to steer a surfer may pay, and that trade is part of the game.
- Calls are judged only where someone went, and against the true odds, which are those of someone who knows the beach's habits and reads the same buoys. So bad luck is never called overconfidence.
- A call is overconfident if the sizes that it backed most were given at least 25 points more than their true odds. Only a size above 25% counts as backed, and sizes that were backed equally count together. Otherwise it's sound, unless some size is at least 25 points from its true odds, either way. Then it's timid if it was less sure than the true odds, and overconfident if not. Of two rows, the surer has the higher top chance, or in a tie the higher next one.
- A beach with no visits is "never looked", and one with fewer than seven is "barely seen". From seven on, it's "well read" if more than half of its visited calls were sound. Otherwise its verdict is the commoner fault, "too timid" or "too sure", or "hit and miss" if they're equally common.
- A beach keeps "too timid" only if one press of `b` on each of its visited calls would have raised the points that the true odds expect from those calls in total, and "too sure" only if `h` would have. Otherwise it's "hit and miss". The same calls count, whoever the new numbers would have persuaded, and a tie isn't a gain. Past seasons' reveals follow this too, since a verdict isn't part of rule 13's record.
- The summary's percentages are rounded down, and a band with no chance at a visited beach reads "not said at a visited beach". It ends with the same advice after every season: "If high chances came true more often than you said, be bolder. If less, hedge."
- The notebook page explains the dot, the ×1.5 and the bracket in the morning's `•SE ×1.5(4)`, and fits 80 by 24 with 28 reports.
- Rank goes by the share of what publishing the true odds would have scored, with steps at 10%, 25%, 40% and 55%.
- In practice, a new season takes the next seed. In a career, it takes a random one below a million that the career hasn't had.
- A career season is saved when it begins, and each forecast before its evening is shown. A start opens on the evening of the season's last published day, even day 28, or on the help page if there's none.
- If the career can't be read, its folder can't be made, another copy is playing it or its first season can't be saved, the game says which, names the folder and exits with 1. It changes nothing in a career that it refuses.
- If a save fails during play, I stay where I was, with my table and a message, until a save works. If I stop there, the next start may find that the save went through after all, and then it stands.
- If the career on disk isn't the one that this copy last read or saved, byte for byte, or is gone, then publishing, giving up and a new season save nothing. I stay where I was, with my table and "Your career has changed on disk. Quit and start again." Saving works again once that career is back. What the copy's own save left there, though it seemed to fail, isn't a change. But in a folder that has been swapped, another copy may have shown that save's reports, so by rule 11 it can only be saved again as it is.
- A career's file that's empty, cut short or fails its checksum counts as unreadable, and so does one that's a link to somewhere outside the folder.
- An XDG_STATE_HOME or HOME that's relative counts as unset, and any career that's already in such a place is left alone. With neither set, there's only practice.
- `G` works on a morning, and not from the notebook or the help page. On `y`, today and all the days left are published as even tables in one save, and the reveal opens.
- `c` works on a career's morning or reveal. The page opens on the newest season, and Up and Down stop at the ends of the list. A past season's reveal opens on its coastline, and `N` does nothing there.
- A season joins the record when day 28 is published. Its share is its score as a percentage of the true odds' score, and a group's is its total over their total. Shares are shown rounded down, so -24.9% is -25%. The best season has the highest exact share, and is the earliest in a tie.
- In practice, `q` asks first from when the first forecast is published until the reveal. In a career, it asks only while the morning's table isn't even everywhere, whichever page is open. Ctrl-C never asks.
