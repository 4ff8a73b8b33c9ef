# Call the Surf

A forecasting game for the terminal. Six invented Australian beaches each have a hidden taste in swell direction, tide and wind. For 28 mornings you read the buoys, and give each beach its chances of flat, small, good and wild surf. Reports come back only from the beaches that your numbers persuade a surfer to visit. Then the game shows you the coastline, and where you were timid, overconfident or never looked.

    stet build
    tmp/main              # a random season
    tmp/main --seed 7     # the same season every time

It needs a terminal of at least 80 by 24, and saves nothing.

## Playing
The first page explains the game and its keys, and `?` brings it back. Press Space to begin. Digits are tens, so typing `1441` gives the first beach this row, and Enter publishes the table:

                   flat   small    good    wild
    Cape Drongo     10%     40%     40%     10%  ░░▒▒▒▒▒▒▒▒▓▓▓▓▓▓▓▓██ Shaz, Davo

Your notebook is below the table. `SE ×1.5(4)` means that in four reports with the swell from the south-east, this beach's waves averaged one and a half times the swell's height. A dot marks today's conditions.

## What's proved
- **Chances.** Each beach's chances add up to exactly 100. Setting one always works, and gives it the number that was asked for. Which of the others make up the difference is only tested.
- **Waves.** Every day's swell is one buoy's reading, and its waves come from the season's one set of habits. Publishing never changes habits or waves, and no step of the game swaps its season before the review. The formula for the waves, and that the keys take only those steps, are only tested.
- **Surfers.** Where each one goes depends on the published table and nothing else. They take their best chance if it's high enough, and otherwise stay home. Ties, and Minh's keeping away from the others, go as NOTES.md says. Where each one lives is only tested.
- **Reports.** What's published is the table that was on the desk. A beach has a report exactly when a surfer went there, and the report has that day's real waves. Publishing leaves earlier reports alone.
- **Secrets.** Until the last forecast is in, a season's readings, score and refusal to reveal itself are the same whatever its habits, its unseen waves, today's right buoy and its days to come. An evening doesn't depend on the waves where nobody went. Afterward the season reveals its real coastline. The proof covers the questions that a season answers today, so a new one has to be added to it. That the screens show nothing early is only tested.
- **Score.** A beach is scored exactly when it has a report. Any numbers but the ones you believe can expect fewer points from that beach. It can still pay to shade a number, to get someone to go there or to send them somewhere else. Adding up the points, and which heights count as which size, are only tested.
- **True odds.** They count the 25 ways that the sandbanks can lie, twice for the shelf buoy and once for each other. That the days are drawn with those chances is only tested.
- **Marks.** A call is judged only if someone went, and never by how the waves turned out. The true odds are always marked sound, and an even spread is never overconfident. A timid call had some size at least 25 points from its true odds, either way, and a sound one had none. A timid call never gave any size more than the true odds gave their favourite, and hedging the true odds toward an even spread is never overconfident. An overconfident call had at least 25 points in the wrong places, and giving your one favourite size 25 too many is always overconfident. The rest of the line between the marks is only tested, and so is that each call has its own day's numbers, odds, waves and visit.
- **Verdicts.** A beach is "never looked" exactly when none of its calls was visited, and "barely seen" when one to six were. From seven on, it's "well read" exactly when more than half of them were sound. Otherwise it gets the commoner fault, or "hit and miss" in a tie. So at a beach that's "well read", most visited calls were fewer than 25 points from the true odds on every size. That each verdict is shown in those words, at its own beach, is only tested.

Apart from setting a chance, the proofs are about calls that return, and don't rule out a panic. Indexes, sums and publishing after the last day are checked at run time.

The compiler also checks the limits in package.stet. So nothing in src/screens/ can deal a season or play on in a copy of the game to see what's coming, and no other module can use a new query of a season until it's listed there. src/view.stet has to be able to publish, and that it never does so to a copy is only tested.

## What's only tested
Besides the jobs named above: the notebook, ranks and all of the keys and screens.
- On each day of three seasons, the screens are compared with those of a twin season, which has shown the same so far and has everything hidden drawn again.
- Over hundreds of seasons, surf has to turn up as often as its true odds say, and the sandbanks have to lie each way equally often.
- The notebook's averages, and the reveal's words, bays, marks and bands, are read back from the screen. So are the colours of the four sizes, of the three marks for visited calls, of the verdicts that judge them and of the map's land and sea. Nothing checks the other colours.
- A simulated player checks that learning from the notebook pays, and test/run.stet plays a whole season of the built program.
