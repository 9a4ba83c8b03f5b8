# Notes

## Rules that must always hold
1. The stakes in a company never add up to more than the whole, in profits or in votes, and what's left is shown as unknown.
2. Shares are exact. A company's profits are all accounted for, as a person's, as unknown or as unresolved, and none is counted twice.
3. Nobody is said to control a company without over half of its votes, counting those of the companies that they already control. Nobody who has that is missed.
4. A conclusion that depends on a guess is always marked, and no person who gets profits by the filings alone drops off a page because of one.
5. Circular holdings are flagged, and no share or control is concluded through one.
6. Trying another reading changes only who holds the guessed stake. A stake from the filings doesn't move.
7. Editing a holding changes no figure that was filled in and left alone.
8. A merge loses no holding and no source note, turns no guess into a fact, and leaves nothing in the outline that refers to the party that went.
9. No reading gives a share outside its range in a comparison, or a control answer that isn't listed. An unmarked line is true in every reading and by the filings alone. Moves lead to exactly the answer or figure that they're shown for.
10. Looking at a comparison changes nothing in the outline.
11. Reporters' work isn't lost or overwritten without their being told, and rescuing it never overwrites anyone else's.
12. If the folder can be written, all of a run's changes are in outline.json or a rescue file once it quits, gets SIGTERM or has its window closed, even in the middle of a long change, comparison or report. Printing them isn't enough.
13. Every outline that the program has saved still opens, with the same parties, holdings and figures.

## Other rules
These add to what SPEC.md and README.md say.

### Conclusions
- Only a company can be owned. Profits end with a person, with a company's unknown remainder or at a circular holding. A company can be a controller, and each one along a chain of control is named, the topmost first. Unknown and circular votes still count toward the whole.
- Every holding on a circle is circular, however small the way back, and the profits that reach one are shown as unresolved. Unresolved control names who would have it if those holdings counted.
- The "Control:" line is marked if the filings alone give another answer, or if its leading majority is marked. Having no controller is also marked if moving guesses among their candidates would give someone a majority, and unresolved control if that could resolve it. The "unknown" and "unresolved" totals are marked if any of their parts is. A person's share isn't marked just because they're a candidate for someone else's stake.
- "In another reading, X would have" means that some reading gives X control. It adds "if circular holdings counted" if X's majority needs one in every reading. If a guess with several candidates could make or break the circle, it may only say "unless a circle is in the way".
- A person who gets something by the filings alone, and nothing in this reading, is listed at 0% and marked, with no chain, under the company's Profits and on their own page. On the "Profits:" line they follow the other people. An unknown remainder that a guess displaces is listed at 0% and marked too, if some of the company's profits are still unknown.
- A conclusion with over 20 chains lists the holdings that make them up instead. Its figure still counts every chain.

### Comparisons
- A company's readings vary the guesses in it, and in the companies that could be above it through any holders or candidates. A guess decides control if moving it alone from some reading changes the answer.
- Control answers with names come first, commonest first and then alphabetically, then "unresolved", then "nobody known". Profits list whoever is above zero in any reading or by the filings alone: people by their most and then alphabetically, then unknown, then unresolved. Alphabetical order ignores accents, and whatever doesn't count in a name.
- A person's comparison has their lines from each company that they control or get profits from, in any reading or by the filings alone. It also names each company that they could be above and that has too many readings.
- Choosing moves keeps the same findings showing. Choosing "this reading" changes nothing.
- With 50 companies under the same 1,024 readings, and a few holders to each, a comparison or the report takes at most 5 seconds.

### Editing
- A holding needs a source note, and some profits or some votes. One owner may have several holdings in a company.
- A space in a share always separates a whole number from a fraction, so `2 500/10000` is 2.05%.
- The invisible characters are Unicode's format characters and those that it calls ignorable. A name keeps them, and one that has nothing else is blank. `p` and `c` refuse a name that's blank or taken.
- Whoever has held a guess stays a candidate for it, until they're ruled out or deleted, or the guess is confirmed. If there's no other candidate, Space asks for one.
- A person or a company can be deleted only when it's in no holding. Deleting a holding keeps its company.
- Undo goes back as far as the start of the session. Moving a guess to a new name is two changes.
- A merge that can't be made is refused in the dialog, with no question. Otherwise the party that stays keeps its place among the parties, and its own shareholders come first. A guess names it once: as its holder if either held it, or else in the later of their turns.
- A merge selects the merged party. Findings that were pinned on either show it, also when the merge is redone. Undoing it leaves the pin where it is.

### The screen
- At 140 columns or more, the findings are beside the outline. Otherwise they're below it.
- A company with several owners has a row under each. Its own holdings are nested under the owner with the most votes, or the first of those that tie, leaving circular holdings aside.
- At 80 columns or more, the selected row shows its share and at least 20 columns of its name. To make room, every row loses the same outer levels of indentation, and has "…" in their place. If the share alone is too long, the name goes on the next line.
- Where votes differ from profits, both figures are shown in the outline's rows and their remainders, under Shareholders and in the list of circular holdings. A remainder is shown if either figure is above zero. A conclusion's chains, and the holdings that are listed in their place, have one figure.
- The notice after a change lists each company whose control changed. That includes one that stays unresolved, if someone else would now have it.

### Files
- findings.txt is the reading at the time of the last `w`, which replaces it. Each company with several readings has its comparison, or the refusal, after its page. Ctrl-C waits for it to be written. Writing it is refused if a link makes it the same file as outline.json or a rescue file.
- As on the screen, findings.txt leaves out direction marks, and has `?` for a control character. It keeps other invisible characters, such as the U+200C in a Persian name.
- Only one copy of the program can have a folder open. An outline.json that breaks a rule is refused and left alone.
- In an older outline, the later of two names is the later in the file, where people come before companies. A number isn't free if any name in the file has it. A file with two names that differ only in ordinary case or spaces is refused, since no version saved those.
- The outline is saved before a comparison or the report is worked out.
- While saving fails, outline.json and the rescue file are both tried again. A run keeps one rescue file, and writes it again if it's deleted. It moves on to the lowest free name only if that file is changed from outside, can't be replaced, or fails at the last try. Once outline.json can be saved, the rescue file stays as it was until it's next needed. None is ever removed.
- A run that has changed anything, even if it was undone, checks outline.json however it ends, and writes a missing one again. If it can't be saved then, the exit code is 1, unless a signal ended the program. The outline is printed only if no rescue file is up to date.
