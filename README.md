# Call the Surf

A forecasting game for the terminal. Six invented Australian beaches each have a hidden taste in swell direction, tide and wind. For 28 mornings you read the buoys, and give each beach its chances of flat, small, good and wild surf. Reports come back only from the beaches that your numbers persuade a surfer to visit. Then the game shows you the coastline, and where you were timid, overconfident or never looked.

    stet build
    tmp/main              # a random season
    tmp/main --seed 7     # the same season every time

It needs a terminal of at least 80 by 24, and saves nothing.

## Playing
The first page explains the game and its keys, and `?` brings it back. Press Space to begin. Digits are tens, so typing `1441` gives the first beach this row, and Enter publishes the table:

                   flat   small    good    wild
    Cape Drongo     10%     40%     40%     10%  ░░▒▒▒▒▒▒▒▒▓▓▓▓▓▓▓▓██ Shaz, Davo

Your notebook is below the table. `SE ×1.5(4)` means that in four reports with the swell from the south-east, this beach's waves averaged one and a half times the swell's height. A dot marks today's conditions.

## What's proved
- Each beach's chances add up to exactly 100, and setting a chance gives it the number that was asked for.
- Once a season is dealt, nothing changes a beach's habits or any day's waves.
- Where the surfers go depends on the published table and nothing else.
- A beach has a report exactly when a surfer went there, and the report has that day's real waves. Publishing leaves earlier reports alone.
- A season refuses to reveal its coastline until the last forecast is in, and then reveals the real one.
- At a beach that's scored, any numbers but the ones you believe have a lower expected score. It can still pay to stretch a number to get someone to go.

## What's only tested
Which beach each surfer prefers, how habits make waves, the true odds, adding up the score, the notebook, the review's marks, and all of the keys and screens, including that they show nothing early. A simulated player checks that learning from the notebook pays, and test/run.stet plays a whole season of the built program.
