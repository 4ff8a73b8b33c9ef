# Call the Surf

Call the Surf is a game for the terminal about making honest forecasts from too little evidence. You are the new forecaster for six invented Australian beaches, and each has a hidden taste in swell direction, tide and wind. For 28 mornings you read the buoys, and give each beach its chances of flat, small, good and wild surf. Reports come back only from the beaches that your numbers persuade a surfer to visit. Then the game reveals the coastline, and shows where you were timid, overconfident or never looked.

## Your first day
Build the game, and start it in a terminal of at least 80 by 24:

    stet build
    tmp/main --seed 7

With `--seed`, you practise: a seed gives the same season every time, and nothing is saved. The first page explains the game, and Space goes on to the first morning:

    Shelf buoy   4.2 m from E  ←  right 50% of days     Shaz needs 40% small
    Bight buoy   3.4 m from E  ←  right 25% of days     Davo needs 40% good
    Strait buoy  3.3 m from E  ←  right 25% of days     Kez  needs 30% wild
    On the coast low tide, wind from S                  Minh needs 60% small+good

You know nothing about the beaches yet, so take a punt. Type `1441`. Digits are tens, so the first beach gets these chances, which are enough for Shaz and Davo to go there:

                   flat   small    good    wild
                  0-0.4 0.5-0.9   1-1.9    2 m+                       who'll go
    Cape Drongo     10%     40%     40%     10%  ░░▒▒▒▒▒▒▒▒▓▓▓▓▓▓▓▓██ Shaz, Davo

Press Enter to publish the table. The evening has your score and one report, beside a picture of the waves:

    CALL THE SURF               Evening of day 1 of 28                   Score +21

     It came in at 3.3 m from E, with low tide and wind from S.          Today +21

                       Cape Drongo   SMALL 0.6 m    you gave that 40%          +21
                       Shaz: Gentle as you like. Even the dads got one.

A big swell gave small waves, so something about today doesn't suit Cape Drongo. Nobody went to the other five beaches, so you learn nothing about them. Space goes on to the next morning, and `q` and then `y` quit.

## How to play
### The morning
One of the three buoys has read the swell that will arrive. That's the shelf buoy on half of all days, and each of the others on a quarter. The tide and the wind are exact. Surf is flat below 0.5 m, small below 1 m, good below 2 m, and otherwise wild.

Each morning's table starts at 25% everywhere, which persuades nobody. Shaz needs 40% small, Davo 40% good, and Kez 30% wild. Minh needs 60% small and good together, at a beach that the others aren't going to. Each goes where their chance is best, or stays home if it's too low everywhere.

- The arrows move around the table, and Space starts the next beach.
- A digit sets a chance and moves on. The beach's other chances shift to keep its total at 100.
- `+` and `-` change a chance by five, and `]` and `[` by one. `a` makes it 100%, and `x` evens out the beach.
- `h` hedges the cursor's beach, by taking a fifth off each chance's distance from 25, so 10/40/40/10 becomes 13/37/37/13. `b` makes it bolder, by adding a quarter. `H` and `B` do the same to all six beaches. Press again to go further.
- `G` gives up the season. It publishes even tables for today and every day that's left, and opens the reveal.
- `?` brings back the first page, which lists the keys.

Your notebook is below the table. `SE ×1.5(4)` means that in four reports with the swell from the south-east, this beach's waves averaged one and a half times the swell's height. A dot marks today's conditions. `n` opens a page that lists all of the beach's reports, and explains these signs.

A key that's pressed with Alt or Option does nothing, on any page. An arrow is sent as Esc and two characters, and if those arrive far apart, as they may on a poor connection, the game can't tell them from typed keys. Down ends in `B`, so it can then make the table bolder.

### The score
Each visited beach is scored once, however many went, by the Brier score. Being sure wins 75 points if you're right and loses 125 if you're wrong, and an even spread is worth 0. You can expect the most from a beach by saying what you believe. But a beach that nobody visited isn't scored, so it can still pay to shade a number, to get someone to go there or to send them somewhere else. That trade is part of the game.

### The reveal
After the last evening, Space turns through three pages: the coastline with each beach's habits, your calls, and a summary. `N` starts a new season.

A *call* is your forecast for one beach on one day. It's set beside the *true odds*, which are the chances that someone would give who knew the beach's habits and read the same buoys. So bad luck is never called overconfidence. Each call at a visited beach gets a *mark*:
- It's *sound* if it was near the true odds, which takes being fewer than 25 points from them on every size.
- It's *overconfident* if it put too much on the sizes that it backed, or was far out while being at least as sure as the true odds.
- It's *timid* if it was far out in any other way.

Each beach then gets a *verdict*:
- It's "never looked" if it had no visits, and "barely seen" if it had one to six.
- From seven visits on, it's "well read" if more than half of those calls were sound.
- Otherwise it's "too timid" if that was the commoner fault, and one press of `b` on each visited call would have raised the total score that the true odds expect from them. It's "too sure" likewise, for overconfidence and `h`. The same calls count, whoever the new numbers would have persuaded, and a tie isn't a gain.
- Any other beach is "hit and miss".

The summary shows how often your chances came true, and ends with the advice to be bolder if high chances came true more often than you said, and to hedge if less. It also ranks you by your *share*, which is your score as a percentage of what publishing the true odds would have scored. A Blow-in becomes a Grommet at 10%, a Weekend Warrior at 25%, a Local at 40% and a Legend of the Coast at 55%.

## Your career
Run `tmp/main` with no seed to play a career, which keeps a record of your seasons. Each forecast is saved before you see its reports, so stop whenever you like. The next start opens on your last evening. A table that you haven't published isn't kept. `c`, on a morning or the reveal, lists your finished seasons with their shares, and Enter there opens one's reveal again.

The career is in the folder call-the-surf, under XDG_STATE_HOME or else ~/.local/state. A relative XDG_STATE_HOME or HOME counts as unset. One copy of the game can play it at a time. If it can't be read, the game says so and leaves it alone. To start afresh, move the folder away.

If the career is replaced or removed while the game is open, the game saves nothing and says "Your career has changed on disk. Quit and start again." Put that career back, and saving works again. There are limits:
- A change that's made during a save can still be lost.
- In a folder that several machines share, the locks may hold on just one machine, and a change may be seen late. So play it from one at a time.

Someone who reads or restores that folder by hand can cheat. It holds the seed of the season that's being played, and putting back an old copy takes back the days since. Seeds are below a million, so a program could also find the seed from the buoys.

## What's proved
`stet prove` shows that these hold for every input.

- **Chances.** Each beach's chances add up to exactly 100. Setting one always works, and gives it the number that was asked for.
- **Hedging and being bolder.** The new row is the nearest that whole percents can get to the exact figures, by the sum of the squared differences. An even row stays even. Hedging never takes a chance further from 25, or across it. Being bolder never lowers a row's highest chance or raises its lowest. Neither makes a size likelier than one that it was less likely than. They change just the cursor's beach, or all six, and leave the cursor and the order of typing alone.
- **Waves.** Every day's swell is one buoy's reading, and its waves come from the season's one set of habits. Publishing never changes habits or waves, and no step of the game swaps its season before the reveal.
- **Surfers.** They choose from the published table alone, by the rule above and the ties in NOTES.md.
- **Reports.** Unless you give up, what's published is the table that you entered. A beach has a report exactly when a surfer went there, and the report has that day's real waves. Publishing leaves earlier reports alone.
- **Secrets.** Until the last forecast is in, a season tells the rest of the game only this morning's readings, the past evenings and your score. An evening doesn't depend on the waves where nobody went. After the last day, the season reveals its real coastline.
- **Score.** A beach is scored exactly when it has a report. Any numbers but the ones you believe can expect fewer points from that beach.
- **True odds.** They count the 25 ways that a beach's shifting sandbanks can lie, twice for the shelf buoy and once for each other.
- **Marks.** A call is judged only if someone went, and never by how the waves turned out. The true odds are always sound, and neither an even spread nor hedging the true odds toward one is overconfident. A timid call had some size at least 25 points from its true odds, and a sound one had none. A timid call never gave any size more than the true odds gave their favourite. An overconfident call had at least 25 points in the wrong places, and giving your one favourite size 25 too many is always overconfident.
- **Verdicts.** Given a beach's calls, its verdict is exactly as above. At one that's "well read", most visited calls were fewer than 25 points from the true odds on every size.
- **Giving up.** It leaves the days already published alone, makes all the rest even tables, and opens the reveal.
- **Saving.** In a career, a forecast or a next season counts only once its save has succeeded, and the season in play has just the forecasts that counted. If a save fails, you stay where you were. Nothing that you do in the game takes back or changes a forecast, or deals a seed that the career has had. What's saved reads back the same, the folder's path is absolute, and practice never saves.
- **Saving over.** Every save is made on condition that the file still holds the career that this copy opened or last saved, or one that it has tried to save since. For the first season, the condition is that there's no file. The game has no other way to write one.
- **Sittings.** A season that's carried on has the same habits, waves and reports as one that was given the same forecasts in one sitting. It opens on an evening if it has had one.
- **The record.** It lists each season that has had 28 days once, in order, with its own seed, and nothing that you do in the game changes or removes one. A share is rounded down, and the best season has the highest exact share and is the earliest in a tie. The seasons are split into the latest five and the rest.

The compiler also checks the limits in package.stet, so the game writes only in the career's folder.

## What's only tested
`stet test --scripts` tries these on examples and generated inputs.

- **Keys and screens.** All of them are only tested, including that each key does just its own job, and only on its own page. The notebook's averages, the reveal's words, bays, marks and bands, and each verdict at its own beach are read back from the screen. A script plays a whole season of the built program.
- **Chances.** Tests check which of the others make up the difference when you set one, and which of two equally near rows `h` or `b` gives.
- **Waves and surfers.** Tests check the formula for the waves, which heights count as which size, and where each surfer lives.
- **Secrets.** All that's hidden can be worked out from the seed, so only tests show that no screen gives it away early. On each day of three seasons, they compare the screens with those of a twin season, which has shown the same so far and has everything hidden drawn again.
- **Score.** Tests check that the points are added up rightly, and the ranks. A simulated player checks that learning from the notebook pays.
- **True odds.** Over hundreds of seasons, surf has to turn up as often as its true odds say, and the sandbanks have to lie each way equally often.
- **Marks.** Tests check the rest of the line between the marks, and that each call has its own day's numbers, odds, waves and visit.
- **Saving.** Tests check that the very first season is saved, that a save outlasts a kill or a power cut, that the next start finds it, that a damaged career is left alone, and that a second copy is kept out. They run copies of the real program on a simulated machine with a failing disk, where a day that was seen has to stand. They also check which variable gives the folder, and a script has to find the same career from two working folders.
- **Saving over.** Tests check that a try isn't counted as the copy's own if it plainly didn't go through, or if another copy could have seen it. They also check that saving works whenever the career is its own, and that the message is shown.
- **Sittings.** Tests check that the screens are the same after a restart. A script plays 500 seasons, and then has the game start within a second.
- **The record.** Tests check each row's score, rank and counts, the true odds' score behind its share, the groups' totals and the pages that Enter opens. slow/true_odds.stet, which is run by hand, checks that the true odds score more than 0 with every seed that a career can draw, since a share divides by that.

## Where the checks stop
- Apart from setting a chance and working out a hedged or bolder row, the proofs don't rule out the game stopping with an error. Indexes, sums and publishing after the last day are checked as it runs.
- Stet's library checks the condition on each save, and these proofs don't cover it.
- A new way to ask a season for something can't be used until package.stet lists it, but it has to be added to the proof of secrets by hand.
- The limits don't stop a screen from looking ahead. Code in src/screens/ that's given the seed could play the season out through src/record.stet, and src/view.stet could play on in a copy of the game. That neither does is only tested.
- Tests check the colours of the four sizes, of the three marks for visited calls, of the verdicts that judge them and of the map's land and sea. Nothing checks the other colours.
