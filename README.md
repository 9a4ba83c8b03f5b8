# Company Ownership Outline

A full-screen terminal program for untangling holding companies. You nest each shareholding under its owner, with a percentage and a source note. It works out who gets each company's profits and, separately, who controls it. Each conclusion comes with its chains and sources, and is marked with `?` if it depends on a guess.

    stet build
    tmp/main             # the invented tangle, saved in ./practice
    tmp/main harbor      # an outline of your own, saved in ./harbor

**An unmarked conclusion may still change in another reading.** It holds in this reading and by the filings alone. But giving a guess to another candidate could change a share, close a circle that leaves it unresolved, or put someone above the controller. Press `v` to compare all the readings before you quote it.

Changes are saved as you go, in the folder's outline.json. `w` writes the conclusions about every company to findings.txt beside it, with the comparison of each one that has several readings.

In a very large outline, the screen waits while a change is worked out. If you close the window meanwhile, or the program gets SIGTERM, that change and every earlier one are saved. Keys that you typed ahead, and that the program hadn't reached, are dropped.

## A first try
In the practice tangle, type `/kestrel` and Enter, and then `.` to pin the findings about Kestrel Ports:

    Control: Marta Voss ?
    Profits: Ivo Brandt 35% · Lena Okafor 18.975% · Marta Voss 17.53% ? · unknown 28.495% ?

    Control
      ? Marta Voss controls it with 55% of the votes (30% + 10% + 15%). This depends on a guess: without guesses it's 40%.
        Marta Voss → 60% Northgate Capital [1] → 51% Harbor Light Shipping [2] → 30% Kestrel Ports [3]
        Marta Voss → 60% Northgate Capital [1] → 10% Kestrel Ports [4]
        Marta Voss → 100% Blue Heron Nominees (guess) [5] → 15% Kestrel Ports [6]

Type `/heron` and Enter to go to the guess, and press Space. Control passes to Ivo Brandt. Press it again, and nobody known has a majority. Saltmarsh Finance, further down, shows a circle.

## Comparing the readings
A reading gives each guess to one of its candidates. `v` compares all the readings for the company or person whose findings are showing. For Kestrel Ports it begins:

    Kestrel Ports: 3 readings

    Control
      ? Ivo Brandt in 1 of 3
        move 100% Blue Heron Nominees from Marta Voss to Ivo Brandt
      ? Marta Voss in 1 of 3
        this reading

Then come the guesses that decide control, which are the ones to chase, and the least and the most of the profits that each person can get. Here a line is marked with `?` unless it's the same in every reading and by the filings alone. A person's comparison has their lines from each company.

**A count of readings isn't a probability, and the true owner may be none of the candidates.** A comparison only covers the names that you've entered.

- Under an answer or a range that varies are the fewest moves that reach it. Choose them with ↑ ↓ and Enter to go to that reading and read its chains. One `u` undoes them all. Esc closes the comparison, and changes nothing.
- If an owner has like stakes in a company, a move says "(stake 3)", counting down that company's Shareholders list.
- A company with over 1,024 readings isn't compared. Confirm a guess, or rule out a candidate.
- The screen waits while a comparison or the report is worked out. Your outline is saved first, and closing the window meanwhile loses nothing.

## Merging two spellings of a name
These differences don't count when you type or search for a name, and a party keeps its first spelling:
- Upper and lower case. I, İ, ı and i are all one letter, so `Yıldız` is `YILDIZ`.
- Extra spaces, between words or at the ends.
- Invisible characters, such as the zero-width spaces, soft hyphens and direction marks that come with pasted text.

Any other difference makes another name, as with `Café` and `Cafe`, or `J.P. Kestrel` and `J. P. Kestrel`. Merge those with `r`.

If "Kestrel Ports Ltd" turns out to be "Kestrel Ports", select it, press `r` and type the other name. You're asked "Merge Kestrel Ports Ltd into Kestrel Ports?" `y` merges, and Esc cancels. It works for two companies or two people, and one `u` undoes it.

The one that already had the name stays, and takes over the other's holdings, shareholders and candidacies. Each holding keeps its figures and its source note, and a guess stays a guess.

- **Two holdings never become one.** If you entered the same stake under both spellings, delete one, or it's counted twice.
- A merge is refused if the two companies' shareholders together would have over 100% of the profits or of the votes. Correct or delete a holding first.
- If one of the two held a stake in the other, that becomes a stake in itself, which is flagged as circular.

An older outline may have two names that now count as one, or a name that's now refused. It opens with nothing merged. The later or refused name gets " (2)", or the lowest free number above that, and the screen says so. The new names are saved with your next change.

## Keys
| Key | What it does |
|-|-|
| ↑ ↓, ← → | Choose a row. Fold it, or go to its holdings |
| Tab | Switch between the outline and the findings, to scroll them |
| `.` | Pin the findings, to watch one company while you change others |
| `p`, `c` | Add a person or a company |
| `a` | Add a holding under the selected person or company |
| `e`, `r`, `d` | Edit a holding, rename or merge, delete |
| `g` | Mark a holding as a guess, or confirm it |
| `m`, Space | Move a guess to another owner, or to its next candidate |
| `v` | Compare all the readings |
| `u`, `U` | Undo, redo |
| `/`, `?` | Find by name, help |
| `w`, `q` | Write the report, quit |

Deep in a chain, the rows lose some of their indentation, and begin with `…`, so that the selected one's share and name stay in sight.

Nobody can be named "unknown", "unresolved" or "nobody known", since that would read as a finding. "Unknown buyer" is fine.

A share can be typed as `25`, `12.5%`, `33 1/3%` or `1/3`, which is a third of the whole. A holding's votes follow its profits while you leave them blank. Once you fill them in, they stay until you change or clear them.

## If the outline can't be saved
If something else changes outline.json while it's open, as a synced folder may, the program leaves it alone. Then, and whenever else it can't be saved, your whole outline is kept beside it in rescued-N.json, with the lowest N that's free. The "Not saved" line and the closing message name that file.

To carry on from a rescue file, quit, and copy it to outline.json in a new folder:

    mkdir harbor-2
    cp harbor/rescued-1.json harbor-2/outline.json
    tmp/main harbor-2

The two outlines aren't merged for you. Delete a rescue file when you no longer need it. One gap is left: an outside change in the very instant that a save replaces the file can't be noticed, and is lost.

## What's proved
The proofs go from the stakes in an outline to the conclusions drawn from them. They don't cover what a key does or how a page shows a conclusion, and they don't rule out a crash. "By the filings alone" means with every guess struck out.

- **Stakes.** A company's stakes never exceed the whole, in profits or in votes, and exactly what they leave is unknown. The total is checked on every change to a share, and that check is proved to refuse just the totals that are too large.
- **Fractions.** Adding and multiplying them is exact. The division that reduces one is checked on every call.
- **Circles.** Every holding on a circle is flagged, and no share or control is concluded through a flagged one. That rests on a library's answer, which is checked on every change.
- **Profits.** Each person's share is just what multiplying the stakes along every chain gives. With the unknown and unresolved parts, the shares add up to exactly the whole. Nobody who gets something, in this reading or by the filings alone, is left out. If a guess cuts them off, they're listed at 0% and marked. That nobody is listed at 0% needlessly, or twice, is only tested.
- **Control.** A party is listed as a company's controller exactly when it has over half the votes, counting those of the companies that it already controls. It's listed as unresolved exactly when that takes circular holdings. The "Control:" line names the controller who controls all the others, and says "unresolved" or "nobody known" only when that's so.
- **Guesses.** A share is marked if one of its chains has a guess, or if the filings alone give another figure. A party's control is marked exactly when the filings alone give another answer. A "Control:" line with no mark is also true by the filings alone. That no share or "Control:" line is marked needlessly is only tested.
- **Moving and editing.** Only a guess can be moved. That changes no stake's figures and no other stake, and forgets no candidate. Editing or confirming a stake, or ruling out a candidate, changes no owner and no other stake.
- **Merging.**
  - A merge keeps every other party and every stake, with its figures, its source note and whether it's a guess. The shareholders of the party that stays come first.
  - That party replaces the other as holder and as candidate, and no guess names anyone twice. Nothing in the outline refers to the party that went, though a source note may still mention its name.
  - A merge fails just for a person and a company, or for stakes over the whole, and then nothing changes.
  - Only tested: which party a typed name means, the dialog's question or refusal, the order of candidates, the selection, the pin and undo.
- **Comparisons.**
  - Every way of giving out the guesses that were found is listed, unless there are over 1,024.
  - Each reading that's compared is counted once, with the right control answer and the right share for each person. The answer and shares by the filings alone are right too.
  - No compared reading has an answer that isn't listed, or a share outside its range. A line is marked unless it's the same in all of them and by the filings alone.
  - The moves for an answer, or for the end of a range, are the fewest that give it.
  - Only tested: finding the guesses and owners above a company, comparing it under its own readings with none repeated, carrying out a reading's moves, and which guesses decide control.
- **Saving.** A run that changed anything tries to save once the screen has closed, however that came about. If that fails it tries a rescue file, and only if both fail does it print the outline, which nobody sees if the window was closed. A run that changed nothing tries neither. Only these tries and their order are proved. That a closed window or a signal stops slow work in time for them, noticing that there was a change, that the right outline is written or printed, and that nobody's file is overwritten, are only tested.

Profits, control and comparisons all rely on no holding being flagged as circular by mistake, which is only tested. So is adding up a company's "unknown" and "unresolved" totals.

## What's only tested
- The pages are compared with a slow model on generated outlines (src/model.tests and src/printed.tests). That covers the "Control:" and "Profits:" lines with their totals and marks, the votes that are quoted for a majority, each chain, flag and source, and the figures on the outline's rows.
- "In another reading, X would have", and the mark that it puts on the "Control:" line, are compared with trying every reading.
- Comparisons are checked against the same model, given every reading of a generated outline (src/compared.tests). Their wording and order, a person's comparison, that choosing moves makes them as one change, and that looking changes nothing, have example tests.
- A merge is compared with entering the same holdings under one name, on generated outlines (src/merged.tests).
- That a key makes the right change, that editing a holding keeps the figures that were left alone, that blank votes follow the profits, and that deleting a party moves no stake.
- Which names are the same or refused, on generated spellings (src/names.tests), and that older outlines open with nothing merged.
- That the selected row shows its name at any depth, and that the report reads as the screen does.
- The screen, undo, and reading and writing percentages and files have example tests and generated ones. Saving is tried against kills, power cuts, disk errors, a full disk, changes from outside and a second copy of the program. Rescuing is tried against disk errors, a full disk and files that are replaced, deleted or made read-only, and test/closed_window.py closes a real terminal, also during a long comparison and a long report. test/slow_change.py closes one during slow changes and pages, and so does slow/long_chain.py, which is run by hand.
- test/large.py checks the built program's report against Python's fractions, for 2,000 companies and for more chains than could ever be listed. At 2,000 companies a change, such as a merge, takes about 0.1 s if most have one holder, and a second or two with three each. In a chain of 850 it takes about 11 s. It also compares 50 companies under the same 1,024 readings, which takes a second or less. The time grows with the stakes in and above those companies: it's about 5 s with 500 people among their owners, and 7 s if each of the 50 is held by all those before it.
