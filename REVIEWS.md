# Reviews

## 2027-01-08, at 392fe09
I played the built program on a terminal, and found one bug.

### Bug: a copy that's still open saves over a different career, without warning
It takes the career's folder being moved while a copy is open, which is easy if a window was forgotten. Moving the folder is README.md's way to start afresh.

**Input: starting afresh.** Begin with no career.
1. Start copy A, and type Space, `1441`, Enter and Space. Leave it open.
2. Rename the folder call-the-surf to call-the-surf.old.
3. Start copy B, which is let in. Press Space, type `0640`, Enter and Space 28 times, and then `N`. `c` lists season 1. Quit B.
4. In A, type `1441` and Enter. Quit, start again, and press Space and `c`.

**Input: getting the old career back.** This needs just one copy.
1. Press Space, finish three seasons with `GyNGyNGyN`, and quit. Rename the folder to call-the-surf.old.
2. Start the game, and press Space. With it open, rename the new folder to call-the-surf.new, and the old one back to call-the-surf.
3. Type `1441` and Enter. Quit, start again, and press Space and `c`.

**The right answer.** The finished seasons are still listed, one in the first case and three in the second. Rule 13 of NOTES.md says that every finished season is in the record and never changes, and README.md says that one copy can play a career at a time. The open copy could refuse to save, as it does while there's no folder at all.

**What it did.** Enter showed the evening as usual, with no message. The next start had the open copy's career, and said "No season is finished yet." The finished seasons were in none of the folders. README.md warns only that restoring the folder lets someone cheat, and here it's the restored career that's lost.

Rule 11 fails in the same way. With A open on day 1, I replaced the folder with an exact copy of itself. B then started, published `1441` and showed its report, and A published `0640` for the same day.

### For the owner to decide
- **`b` can send a surfer home,** as NOTES.md's open question says. It happens on rows that are common: 0/60/40/0 loses Davo at one press, and 0/0/70/30 and 0/40/30/30 lose Kez. Ten presses take any of them to 100% on one size. "Who'll go" does show it before Enter.
- **`b` can pick a favourite that the player didn't.** Three presses take 10/30/30/30 to 0/35/33/32. That follows NOTES.md's rule for ties.
- **A relative XDG_STATE_HOME,** such as `state`, gives a separate career in each working folder, so the career seems to have gone. The XDG convention is to ignore a relative path.
- **A career file that's a link** to somewhere outside the folder is refused with exit 1, and nothing is lost. But the message is the toolchain's "Limits: denied a read…", and not the game's. A link to the whole folder works.

### What I tried, and found right
- Six career seasons of random keys, with kills between days, against a model written from NOTES.md. It compared the tables, including some 7,000 hedged or bolder rows with their ties, and who'll go, reports, points, marks, the true odds' score and the career's rows.
- A career file that's empty, cut short, doubled, zeroed or a folder, or has a row of 101 under a good checksum. A second copy through a link, a save that the disk refuses, signals, a closed terminal, and odd or missing HOME.
- Keys behind a question, pasted text, other terminals' escape codes, tiny and huge windows, and the ends of `--seed`.
- A career of 2,000 seasons, which starts, and opens its page, in under a second each.

## 2027-01-08, again, at 8a7afc0
I played the built program where the review above didn't look, and found no new bug. The code hasn't changed, so its bug is still open, and there's one more way to meet it.

### The bug above also happens when only the file is put back
**Input.** Begin with no career.
1. Press Space, finish three seasons with `GyNGyNGyN`, and quit. Move the file call-the-surf/career somewhere else, and leave the folder where it is.
2. Start the game, and press Space. With it open, copy the old file over the new one, as when restoring a backup.
3. Type `1441` and Enter. Quit, start again, and press Space and `c`.

**The right answer.** The three seasons are listed, by rule 13 of NOTES.md.

**What it did.** It saved over them, and the next start said "No season is finished yet." The folder was the same one throughout, and README.md warns only about moving or replacing the folder.

### For the owner to decide
- **"Too timid" can be the verdict where hedging gains points and being bolder loses them.** With `--seed 24`, publish `1441` every day, which is the row that the help page suggests. Cape Drongo is "too timid", and the score is -312. Adding Up and `b` each day scores -480.32, and Up and `h` scores -209.28, with the same 28 visits. It isn't luck: of seeds 1 to 40, that play is "too timid" in 25, and in 24 of those the true odds favour `h` and not `b`. The marks do follow NOTES.md, where a call that partly backs the wrong size is timid if the true odds were surer. But a player may well take the verdict to mean "press `b`".
- **Two ways of moving the cursor can change the table.** Down ends in the byte `B`. If its bytes arrive 60 ms apart, as they might on a poor connection, all six beaches get bolder. At 40 ms it's read as Down. Esc and `b`, which some terminals send for Option-Left, makes the cursor's beach bolder. Either takes 0/60/40/0 to 0/63/37/0, and the change shows before Enter.
- **"You never said this"** on the summary means "at a visited beach". With `--seed 7`, publish `1441` and then give up: it's shown for 15-34%, though nearly every chance was 25%. The heading does say which beaches count.
- **A home folder that several machines share** may let in a copy on each. `stet doc io.lock` says that a folder's lock may hold on just one machine under NFS or SMB. I couldn't try that here.

### What I tried, and found right
- 36 career seasons, some given up on day 1, 2, 10 or 28, against a model of the pages that the review above didn't list. It compared the notebook's averages, dots, lists and likest days, and each call's waves and true odds with the habits on the map. It also compared the marks, visits, verdicts, bands, best season and groups' shares.
- After a restart, each of those seasons had the same row and the same three pages. Four were played again by `--seed`. The same tables gave the same score, and the true odds gave just the score that the summary names, with every call sound.
- A save whose sync or rename fails, followed by a different table, giving up or quitting. Signals, Ctrl-C, keys, a resize and a second copy during a slow save. Ten copies started at once.
- Dangling and looping links, a career file that's deleted during play, and folder names with spaces, newlines, `..` or bytes that aren't UTF-8.
- Ctrl-Z and a resize while `G` is asking, NO_COLOR, other values of TERM, redirected input and output, and odd spellings of `--seed`.
- The ticket's eight cases. Two minutes on an evening, and some 100 seasons in one sitting, which took under 8 MB. slow/true_odds.stet, whose lowest score is 1335.14.
