# Call the Surf

A forecasting game for the terminal. Six invented Australian beaches each have a hidden taste in swell direction, tide and wind. For 28 mornings you read the buoys, and give each beach its chances of flat, small, good and wild surf. Reports come back only from the beaches that your numbers persuade a surfer to visit. Then the game shows you the coastline, and where you were timid, overconfident or never looked.

    stet build
    tmp/main              # your career
    tmp/main --seed 7     # practice: the same season every time, and nothing is saved

It needs a terminal of at least 80 by 24.

## Playing
The first page explains the game and its keys, and `?` brings it back. Press Space to begin. Digits are tens, so typing `1441` gives the first beach this row, and Enter publishes the table:

                   flat   small    good    wild
    Cape Drongo     10%     40%     40%     10%  ░░▒▒▒▒▒▒▒▒▓▓▓▓▓▓▓▓██ Shaz, Davo

`h` hedges the cursor's beach, by taking a fifth off each chance's distance from 25, so that row becomes 13/37/37/13. `b` makes it bolder, by adding a quarter. `H` and `B` do the same to all six beaches. Press again to go further.

Your notebook is below the table. `SE ×1.5(4)` means that in four reports with the swell from the south-east, this beach's waves averaged one and a half times the swell's height. A dot marks today's conditions.

`G` gives up a season. It publishes even tables for today and every day that's left, and opens the reveal.

A key that's pressed with Alt or Option does nothing. An arrow is sent as Esc and two characters, and if those arrive far apart, as they may on a poor connection, the game can't tell them from typed keys. Down ends in `B`, so it can then make the table bolder.

## Your career
Each forecast is saved before you see its reports, so stop whenever you like. The next start opens on your last evening. A table that you haven't published isn't kept. `c`, on a morning or the reveal, lists your finished seasons, and Enter there opens one's reveal again.

The career is in the folder call-the-surf, under XDG_STATE_HOME or else ~/.local/state. A relative XDG_STATE_HOME or HOME counts as unset. One copy of the game can play it at a time. If it can't be read, the game says so and leaves it alone. To start afresh, move the folder away.

If the career is replaced or removed while the game is open, the game saves nothing and says "Your career has changed on disk. Quit and start again." Put that career back, and saving works again. There are limits:
- A change that's made during a save can still be lost.
- In a folder that several machines share, the locks may hold on just one machine, and a change may be seen late. So play it from one at a time.

Someone who reads or restores that folder by hand can cheat. It holds the seed of the season that's being played, and putting back an old copy takes back the days since. Seeds are below a million, so a program could also find the seed from the buoys.

## What's proved
- **Chances.** Each beach's chances add up to exactly 100. Setting one always works, and gives it the number that was asked for. Which of the others make up the difference is only tested.
- **Hedging and being bolder.** The new row is the nearest that whole percents can get to shrinking each chance's distance from 25 by a fifth, or growing it by a quarter. Nearest means by the sum of the squared differences. An even row stays even. Hedging never takes a chance further from 25, or across it. Being bolder never lowers a row's highest chance or raises its lowest. Neither makes a size likelier than one that it was less likely than. They change the chances of just the cursor's beach, or of all six, and leave the cursor and the order of typing alone. Which of two equally near rows you get, and that each key does its own job and only on a morning, are only tested.
- **Waves.** Every day's swell is one buoy's reading, and its waves come from the season's one set of habits. Publishing never changes habits or waves, and no step of the game swaps its season before the reveal. The formula for the waves, and that the keys take only those steps, are only tested.
- **Surfers.** Where each one goes depends on the published table and nothing else. They take their best chance if it's high enough, and otherwise stay home. Ties, and Minh's keeping away from the others, go as NOTES.md says. Where each one lives is only tested.
- **Reports.** Unless you give up, what's published is the table that you entered. A beach has a report exactly when a surfer went there, and the report has that day's real waves. Publishing leaves earlier reports alone.
- **Secrets.** Until the last forecast is in, a season tells the rest of the game only what you've seen: this morning's readings, the past evenings and your score. It keeps back its habits, its unseen waves, today's right buoy and its days to come. An evening doesn't depend on the waves where nobody went. After the last day, the season reveals its real coastline. All of that can also be worked out from the seed, so it's only tested that the screens show nothing early.
- **Score.** A beach is scored exactly when it has a report. Any numbers but the ones you believe can expect fewer points from that beach. It can still pay to shade a number, to get someone to go there or to send them somewhere else. Adding up the points, and which heights count as which size, are only tested.
- **True odds.** They count the 25 ways that the sandbanks can lie, twice for the shelf buoy and once for each other. That the days are drawn with those chances is only tested.
- **Marks.** A call is judged only if someone went, and never by how the waves turned out. The true odds are always marked sound, and an even spread is never overconfident. A timid call had some size at least 25 points from its true odds, either way, and a sound one had none. A timid call never gave any size more than the true odds gave their favourite, and hedging the true odds toward an even spread is never overconfident. An overconfident call had at least 25 points in the wrong places, and giving your one favourite size 25 too many is always overconfident. The rest of the line between the marks is only tested, and so is that each call has its own day's numbers, odds, waves and visit.
- **Verdicts.** A beach is "never looked" exactly when none of its calls was visited, and "barely seen" when one to six were. From seven on, it's "well read" exactly when more than half of them were sound. Otherwise it's "too timid" exactly when that's the commoner fault and one press of `b` on each visited call would have raised the total score that the true odds expect from them, and "too sure" likewise with `h`. The rest are "hit and miss". At a beach that's "well read", most visited calls were fewer than 25 points from the true odds on every size. That each verdict is shown in those words, at its own beach, is only tested.
- **Giving up.** It leaves the days already published alone, makes all the rest even tables, and opens the reveal.
- **Saving.** In a career, a forecast or a next season counts only once its save has succeeded, and the season in play has just the forecasts that counted. If a save fails, you stay where you were. Nothing that you do in the game takes back or changes a forecast, or deals a seed that the career has had. What's saved reads back the same, and practice never saves. It's only tested that the very first season is saved, that a save outlasts a kill or a power cut, that the next start finds it, that a damaged career is left alone, and that a second copy is kept out.
- **Saving over.** Every save is made on condition that the file still holds the copy's own career: the one that it opened or last saved, or one that it has tried to save since. For the first season, the condition is that there's no file. The game has no other way to write one. Stet's library checks the condition, which these proofs don't cover. It's only tested that a try isn't counted as its own if it plainly didn't go through, or if another copy could have seen it, that saving works whenever the career is its own, and that the message is shown.
- **The career's folder.** Its path is always absolute. Which variable it comes from is only tested.
- **Sittings.** A season that's carried on has the same habits, waves and reports as one that was given the same forecasts in one sitting. It opens on an evening if it has had one. That the screens are the same is only tested.
- **The record.** It lists each season that has had 28 days once, in order, with its own seed, and nothing that you do in the game changes or removes a season's seed or forecasts. A share is rounded down, and the best season has the highest exact share and is the earliest in a tie. The seasons are split into the latest five and the rest. Each row's score, rank and counts, the true odds' score that its share is measured against, the groups' totals and the pages that Enter opens are only tested.

Apart from setting a chance and working out a hedged or bolder row, the proofs don't rule out the game stopping with an error. Indexes, sums and publishing after the last day are checked as it runs.

The compiler also checks the limits in package.stet. So the game writes only in the career's folder. A new way to ask a season for something can't be used until it's listed there, and it has to be added to the proof of secrets by hand. The limits don't stop a screen from looking ahead: code in src/screens/ that's given the seed could play the season out through src/record.stet, and src/view.stet could play on in a copy of the game. That neither does is only tested.

## What's only tested
Besides the jobs named above: the notebook, ranks and all of the keys and screens.
- On each day of three seasons, the screens are compared with those of a twin season, which has shown the same so far and has everything hidden drawn again.
- Over hundreds of seasons, surf has to turn up as often as its true odds say, and the sandbanks have to lie each way equally often.
- The notebook's averages, and the reveal's words, bays, marks and bands, are read back from the screen. So are the colours of the four sizes, of the three marks for visited calls, of the verdicts that judge them and of the map's land and sea. Nothing checks the other colours.
- A simulated player checks that learning from the notebook pays, and test/run.stet plays a whole season of the built program.
- Copies of the real program run on a simulated machine, with kills, power cuts and a failing disk, and a day that was seen has to stand.
- test/long_career.stet plays 500 seasons of the built program, and then has it start within a second.
- test/working_folders.stet starts the built program in two folders, and has it find the same career.
- slow/true_odds.stet checks that the true odds score more than 0 with every seed that a career can draw, since a share divides by that.
