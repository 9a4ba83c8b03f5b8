# Company Ownership Outline

This is a full-screen terminal program for reporters who are untangling holding companies. You nest each shareholding under its owner, with a percentage and a source note. It works out who gets each company's profits and, separately, who controls it. Each conclusion comes with its chains and sources, and is marked with `?` if it depends on a guess.

## Your first outline
Build the program, and give it a folder for your work. It makes the folder if there isn't one.

    stet build
    tmp/main harbor

1. Press `p` to add a person. Type `Ann` and press Enter.
2. Press `a` to add a holding under Ann. Type `Harbor`, `60` and `Annual return`, pressing Enter after each. These are the company, the share and the source note.
3. Harbor is now selected. Press `a`, and enter `Dock`, `40` and `Share register`.
4. Type `/Ann` and press Enter to go back to her. Press `a`, and enter `Dock`, `15` and `A tip`.
5. Press `g` to mark that last holding as a guess.
6. Press `w` to write the report, and `q` to quit.

The report is harbor/findings.txt. It has a page for each company, and Dock's begins:

    Dock
    ====
    Control: Ann ?
    Profits: Ann 39% ? · unknown 61% ?

    Control
      ? Ann controls it with 55% of the votes (40% + 15%). This depends on a guess: without guesses it's 40%.
        Ann → 60% Harbor [1] → 40% Dock [2]
        Ann → 15% Dock (guess) [3]

Your changes are saved as you go, in harbor/outline.json, and `tmp/main harbor` opens them again.

A share can be typed as `25`, `12.5%`, `33 1/3%` or `1/3`, which is a third of the whole. If a holding's votes differ from its profits, press Tab in the form to reach Votes. They follow the profits while you leave them blank. Once you fill them in, they stay until you change or clear them.

## Keys
| Key | What it does |
|-|-|
| ↑ ↓, ← → | Choose a row. Fold it, or go to its holdings |
| Tab | Switch between the outline and the findings, to scroll them |
| `.` | Pin the findings, to watch one company while you change others |
| `p`, `c` | Add a person or a company |
| `a` | Add a holding under the selected person or company |
| `e` or Enter | Edit a holding |
| `r`, `d` | Rename or merge, delete |
| `g` | Mark a holding as a guess, or confirm it |
| `m`, Space | Move a guess to another owner, or to its next candidate |
| `v` | Compare all the readings |
| `u`, `U` | Undo, redo |
| `/`, `?` | Find by name, help |
| `w`, `q` | Write the report, quit |

## Trying other readings
A *reading* gives each guess to one of its candidates. "By the filings alone" means with every guess struck out.

To practice, run `tmp/main` with no folder. It opens an invented tangle, which is saved in ./practice. Type `/kestrel` and Enter, and then `.` to pin the findings about Kestrel Ports:

    Control: Marta Voss ?
    Profits: Ivo Brandt 35% · Lena Okafor 18.975% · Marta Voss 17.53% ? · unknown 28.495% ?

Type `/heron` and Enter to go to the guess, and press Space. Control passes to Ivo Brandt. Press it again, and nobody known has a majority. A third press gives it back to Marta Voss. Saltmarsh Finance shows a circle.

**An unmarked conclusion may still change in another reading.** It holds in this reading and by the filings alone. But giving a guess to another candidate could change a share, close a circle that leaves it unresolved, or put someone above the controller. So before you quote it, press `v`, which compares all the readings for the company or person whose findings are showing:

    Kestrel Ports: 3 readings

    Control
      ? Ivo Brandt in 1 of 3
        move 100% Blue Heron Nominees from Marta Voss to Ivo Brandt
      ? Marta Voss in 1 of 3
        this reading

Then come the guesses that decide control, which are the ones to chase, and the least and the most of the profits that each person can get. Here a line is marked with `?` unless it's the same in every reading and by the filings alone.

**A count of readings isn't a probability, and the true owner may be none of the candidates.** A comparison only covers the names that you've entered.

- Under an answer or a range that varies are the fewest moves that reach it. Choose them with ↑ ↓ and Enter to go to that reading and read its chains. One `u` undoes them all. Esc closes the comparison, and changes nothing.
- If an owner has like stakes in a company, a move says "(stake 3)", counting down that company's Shareholders list.
- A company with over 1,024 readings isn't compared. Confirm a guess, or rule out a candidate.

## Merging two spellings of a name
Case, extra spaces and the invisible characters that come with pasted text don't count when you type or search for a name, and a party keeps its first spelling. I, İ, ı and i are all one letter, so `Yıldız` is `YILDIZ`. Any other difference makes another name, as with `Café` and `Cafe`, or `J.P. Kestrel` and `J. P. Kestrel`. Nobody can be named "unknown", "unresolved" or "nobody known", since that would read as a finding. "Unknown buyer" is fine.

If "Kestrel Ports Ltd" turns out to be "Kestrel Ports", select it, press `r` and type the other name. You're asked whether to merge them. Only `y` merges, and Esc cancels. It works for two companies or two people, and one `u` undoes it. The one that already had the name stays, and takes over the other's holdings, shareholders and candidacies.

- **Two holdings never become one.** If you entered the same stake under both spellings, delete one, or it's counted twice.
- A merge is refused if the two companies' shareholders together would have over 100% of the profits or of the votes. Correct or delete a holding first.
- If one of the two held a stake in the other, that becomes a stake in itself, which is flagged as circular.

## If the outline can't be saved
If outline.json can't be written, the screen says "Not saved". It says so too if something else has changed the file, as a synced folder may, since the program won't overwrite that. In both cases the program tries to keep your whole outline beside it in rescued-N.json, with the lowest N that's free. If that works, the "Not saved" line and the closing message name the file.

To carry on from a rescue file, quit, and copy it to outline.json in a new folder:

    mkdir harbor-2
    cp harbor/rescued-1.json harbor-2/outline.json
    tmp/main harbor-2

The two outlines aren't merged for you. Delete a rescue file when you no longer need it.

**If "Not saved" names no rescue file, your latest changes may be in no file at all.** That happens if the folder has been moved or deleted, or the disk is full. Put that right, and saving resumes. Otherwise quit with `q`, which prints the outline for you to copy. Closing the window would lose those changes.

An outside change in the very instant that a save replaces the file can't be noticed, and is lost.

## Opening an older outline
Earlier versions didn't save votes that equaled the profits. Those votes open as blank, so they follow the profits until you fill them in again.

An older outline may also have two names that now count as one, or a name that's now refused. It opens with nothing merged. The later or refused name gets " (2)", or the lowest free number above that, and the screen says so. The new names are saved with your next change.

## How long it takes
The screen waits while a change, a comparison or the report is worked out. If you close the window meanwhile, or the program gets SIGTERM, it still saves your changes. Keys that you typed ahead, and that it hadn't reached, are dropped.

| Job | Time |
|-|-|
| A change among 2,000 companies, most with one holder | about 0.1 s |
| The same, with three holders each | a second or two |
| A change in a chain of 850 companies | 11 s or more |
| Comparing 50 companies under the same 1,024 readings | a second or less |
| The same, with 500 people among their owners | about 5 s |
| The same, if each of the 50 is held by all those before it | about 7 s |

## What's proved
`stet prove --thorough` proves what follows. The proofs go from the stakes in an outline to the conclusions drawn from them. They don't cover what a key does or how a page shows a conclusion, and they don't rule out a crash. The next section says where each one stops.

- **Stakes.** A company's stakes never exceed the whole, in profits or in votes, and exactly what they leave is unknown. The total is checked on every change to a share, and that check refuses just the totals that are too large.
- **Fractions.** Adding and multiplying them is exact. The division that reduces one is checked on every call.
- **Circles.** Every holding on a circle is flagged, and no share or control is concluded through a flagged one. That rests on a library's answer, which is checked on every change.
- **Profits.** Each person's share is what multiplying the stakes along every chain gives. With the unknown and unresolved parts, the shares add up to exactly the whole. Nobody who gets something, in this reading or by the filings alone, is left out.
- **Control.** A party is listed as a controller exactly when it has over half the votes, counting those of the companies that it already controls, and as unresolved exactly when that takes circular holdings. The "Control:" line names the controller who controls all the others, and says "unresolved" or "nobody known" only when that's so.
- **Guesses.** A share is marked if one of its chains has a guess, or if the filings alone give another figure. A party's control is marked exactly when the filings alone give another answer. A "Control:" line with no mark is also true by the filings alone.
- **Moving and editing.** Only a guess can be moved. That changes no figures and no other stake, and forgets no candidate. Editing or confirming a stake, or ruling out a candidate, changes no owner and no other stake.
- **Merging.** A merge keeps every other party and every stake, with its figures, its source note and whether it's a guess. The party that stays replaces the other everywhere but in source notes. A merge fails just for a person and a company, or for stakes over the whole, and then nothing changes.
- **Comparisons.** Every way of giving out the guesses that were found is listed, unless there are over 1,024. Each compared reading is counted once, with the right control answer and each person's right share, and none falls outside the answers and ranges that are listed. A line is marked unless it's the same in all of them and by the filings alone. The moves for an answer, or for the end of a range, are the fewest that give it.
- **Saving.** A run that changed anything tries to save once the screen has closed. If that fails it tries a rescue file, and only if both fail does it print the outline. A run that changed nothing tries neither. Only these tries and their order are proved.

## What's only tested
`stet test --thorough --scripts` tests the rest, with examples and with generated outlines.

- **Conclusions.** Profits, control and comparisons all rely on no holding being flagged as circular by mistake. That's checked against a slow model. So are the "unknown" and "unresolved" totals, what's said about "another reading", and that nothing is marked or listed at 0% needlessly, or listed twice.
- **Pages.** The same model checks the figures, votes, chains, flags and sources that the pages and the outline's rows print.
- **Comparisons.** Tests cover finding the guesses and owners above a company, comparing it under its own readings with none repeated, and which guesses decide control. They also cover the wording and its order, carrying out a reading's moves, and that looking changes nothing.
- **Names and merging.** Tests cover which names are the same or refused, and opening older outlines. A merge is compared with entering the same holdings under one name, which checks the order of candidates. Its dialog, the selection and the pin have examples.
- **Keys and the screen.** Tests check that each key makes the right change, that undo works, that editing keeps the figures that were left alone, that blank votes follow the profits, and that deleting a party moves no stake. They check that the selected row shows its name at any depth, and that the report reads as the screen does.
- **Files.** Tests check that percentages and files read back the same, that a change is noticed, that the right outline is written or printed, and that nobody's file is overwritten. They try kills, power cuts, disk errors, a full disk, changes from outside and a second copy of the program.
- **The built program.** The scripts in test/ close a real terminal during slow work, to check that it stops in time for the last save. They also check large reports against Python's fractions. A longer one, slow/long_chain.py, is run by hand.
