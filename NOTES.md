# Notes

## Open questions
- Should a beach that nobody visited count toward the score? It doesn't, because its points would give away waves that nobody reported.
- What are "timid" and "overconfident" measured against? A single call is set beside the true odds, which are those of someone who knows the beach's habits and reads the same buoys. So bad luck is never called overconfidence.
- Should it pay to shade a number to steer a surfer? It does, because only visited beaches are scored. If I believe 0/50/50/0 at one beach and 51/49/0/0 at another, publishing 0/48/52/0 at the first sends Shaz to the second, and lifts my expected score from 25 to about 50. Scoring all six beaches at the reveal would end that, but a visit would then earn only its report.
- Should a big bet on a second choice count as overconfident? It doesn't while the sizes backed most are near their odds together, so 0/0/60/40 against true odds of 0/20/80/0 is sound. The alternative is to fault any size that's 25 points out.
- Should "well read" need most of a beach's calls to be sound? It needs only the commonest mark, so four sound calls beat three timid and three overconfident.
- Should a season outlast the program? SPEC.md doesn't ask for saving, so it doesn't.

## Rules that must always hold
1. Each beach's chances add up to exactly one hundred.
2. The day's waves are fixed before I forecast, and nothing that I publish changes them.
3. A beach's habits never change within a season.
4. Surfers choose where to go from my published numbers alone.
5. I get a true report from every beach that someone visited, and from no other.
6. The coastline, and the waves that nobody saw, stay hidden until the season is over.
7. Saying what I believe is the best way to score a visited beach's own points.

## Other rules
- Surf is flat below 0.5 m, small below 1 m, good below 2 m, and otherwise wild.
- The swell that arrives is the shelf buoy's reading on half of all days, and each other buoy's on a quarter. The morning's tide and wind are exact.
- Shifting sandbanks move each beach's waves by up to 24% either way, afresh each day.
- Every coast has a beach for each swell direction, each tide and each wind.
- Each morning's table starts at 25% everywhere, which persuades nobody.
- When a chance is set, those that haven't been typed in that row make up the difference first, and then the one typed longest ago.
- Backspace goes back a cell, from a beach's first to the last of the beach above. It changes no chance.
- Shaz needs 40% small, Davo 40% good, Kez 30% wild, and Minh 60% small and good together at a beach that the others aren't going to. Each takes their best chance. A tie goes to the beach nearest their home, and then to the western one. Shaz lives at Pavlova Cove, Davo at Dead Ute Bay, Kez at Lost Thong and Minh at Galah Gap.
- A visited beach is scored once, however many went, by the Brier score: from -125 to +75, with 0 for an even spread. Points are exact, with up to two decimals, because rounding them would reward shading a number.
- A call is overconfident if the sizes that it backed most were given at least 25 points more than their true odds. Only a size above 25% counts as backed, and sizes that were backed equally count together. Otherwise it's sound, unless some size was given at least 25 fewer. Then it's timid if it was less sure than the true odds, and overconfident if not. Of two rows, the surer has the higher top chance, or in a tie the higher next one.
- Calls are judged only where someone went.
- A beach's verdict is its commonest mark, and needs seven visits. A tie goes to sound, and then to timid.
- The summary's percentages are rounded down.
- Rank goes by the share of what publishing the true odds would have scored, with steps at 10%, 25%, 40% and 55%.
- A new season takes the next seed.
- `q` asks first from when the first forecast is published until the reveal. Ctrl-C never asks.
