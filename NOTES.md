# Notes

## Open questions about the spec
There are none.

## Rules that must always hold
1. The stakes in a company never add up to more than the whole, in profits or in votes, and what's left is shown as unknown.
2. Shares are exact. A company's profits are all accounted for, as a person's, as unknown or as unresolved, and none is counted twice.
3. Nobody is said to control a company without over half of its votes, counting those of the companies that they already control. Nobody who has that is missed.
4. A conclusion that depends on a guess is always marked.
5. Circular holdings are flagged, and no share or control is concluded through one.
6. Trying another reading changes only who holds the guessed stake. A stake from the filings doesn't move.
7. Reporters' work isn't lost or overwritten without their being told.
8. If the folder can be written, a run's changes are in outline.json or a rescue file once it quits or its window closes. Printing them isn't enough.
9. Rescuing work never overwrites anyone else's.
10. No person who gets profits by the filings alone drops off a page because of a guess.
11. No reading gives a share outside its range in a comparison, or a control answer that isn't listed. An unmarked line of a comparison is true in every reading and by the filings alone.
12. The moves that are shown lead to exactly the answer or figure that they're shown for.
13. Looking at a comparison changes nothing in the outline.
14. Closing the window during a long comparison or report loses no work.
15. A merge loses no holding and no source note, and turns no guess into a fact.
16. After a merge, nothing in the outline refers to the party that went.
17. Editing a holding changes no figure that was filled in and left alone.
18. However long a change takes to work out, closing the window meanwhile loses neither it nor an earlier one. Nor does SIGTERM.
19. Every outline that the program has saved still opens, with the same parties, holdings and figures.

## Other rules
- Only a company can be owned. Profits end with a person, with a company's unknown remainder or at a circular holding. A company can be a controller, and each one along a chain of control is named, the topmost first.
- Exactly half isn't control. Unknown and circular votes still count toward the whole.
- Votes may differ from profits. Blank votes follow the profits. Votes that are filled in stay so until they're changed or cleared, even if they equal the profits, and also after reopening.
- Every holding on a circle is flagged and unresolved, however small the way back. The profits that reach one are shown as unresolved. If control would follow from counting them, it's shown as unresolved too, with the name of who would have it.
- A company's stake in itself is circular.
- A share is marked if one of its chains has a guess, or if it differs with every guess struck out. Control is marked if it doesn't stand with every guess struck out. The "Control:" line is also marked if it would then name someone else, as when a guess closes a circle further up. Having no controller is marked if moving guesses among their candidates would give someone a majority. Unresolved control is also marked if that could resolve it.
- A conclusion isn't marked merely because giving a guess to another candidate could undo it, or put someone above the controller.
- "In another reading, X would have" means that some reading gives X control. It adds "if circular holdings counted" if X's majority needs one in every reading. If a guess with several candidates could make or break the circle, it may only say "unless a circle is in the way", since a page doesn't try the readings one by one.
- The "unknown" and "unresolved" totals are marked if any of their parts is. An unknown remainder that a guess displaces is such a part, and is listed at 0% if some of the company's profits are still unknown.
- A person who gets something with the guesses struck out, and nothing in this reading, is listed at 0% and marked, with no chain, under the company's Profits and on their own page. On the "Profits:" line they follow the other people.
- A person's share is what's known to reach them in this reading. It isn't marked just because they're a candidate for a stake that someone else holds now.
- A company's readings vary the guesses in it, and in the companies that could be above it through any holders or candidates. Each guess goes to its holder or to another of its candidates.
- A comparison lists control answers with names first, commonest first and then alphabetically, then "unresolved", then "nobody known". Profits list people by their most and then alphabetically, then unknown, then unresolved. Alphabetical order ignores case and accents.
- A comparison's profits list whoever is above zero in any reading or by the filings alone. A guess decides control if moving it alone from some reading changes the answer.
- A line of a comparison is marked unless it's the same in every reading and by the filings alone. Only an answer or a range that varies between readings has moves, and they're the fewest that reach it.
- Choosing moves is one change, which forgets no candidate and keeps the same findings showing. Choosing "this reading" changes nothing.
- A person's comparison has their lines from each company that they control or get profits from, in any reading or by the filings alone. Control that only the filings give is shown, and marked.
- A company with over 1,024 readings isn't compared, and the comparison of each person who could be above it says so. "Anyone who could be above" means people, and not companies.
- With 50 companies under the same 1,024 readings, a comparison or the report takes at most 5 seconds. That's for ordinary outlines, with a few holders to a company. Longer times for extreme ones are accepted.
- Where votes differ from profits, both figures are shown in the outline's rows and their remainders, under Shareholders and in the list of circular holdings. A remainder is shown if either figure is above zero. A conclusion's chains, and the holdings that are listed in their place, have one figure.
- A conclusion with over 20 chains lists the holdings that make them up instead. Its figure still counts every chain.
- A space in a share always separates a whole number from a fraction, so `2 500/10000` is 2.05%.
- A holding needs a source note, and some profits or some votes. One owner may have several holdings in a company.
- Names are the same, in matching, searching and sorting, if they differ only in case, in invisible characters, or in extra spaces between words or at the ends. I, İ, ı and i are one letter. `J.P. Kestrel` and `J. P. Kestrel` are two names, as `Li An` and `Lian` must be.
- The invisible characters are Unicode's format characters and those that it calls ignorable. A name keeps them, and one that has nothing else is blank.
- No party can be added as, or renamed to, "unknown", "unresolved" or "nobody known", in any spelling that counts as the same name.
- Renaming a party to another's name asks whether to merge them. Only `y` merges, and Esc closes the dialog. A merge that can't be made is refused in the dialog, with no question. `p` and `c` refuse a name that's taken.
- A merge whose stakes would exceed the whole is refused, until the reporter corrects or deletes one. The question doesn't warn of a stake that's under both names.
- In a merge, the party that had the name stays, with its spelling and its place among the parties. Its own shareholders come first. Two holdings never become one, and a stake that one of the two had in the other becomes a stake in itself.
- A guess names a merged party once: as its holder if either held it, or else in the later of their turns, as if there had been one name. It stays a guess even with no other candidate left.
- A merge is one change, and selects the merged party. Findings that were pinned on either show it, also when the merge is redone. Undoing it leaves the pin where it is.
- A company with several owners has a row under each. Its own holdings are nested under the owner with the most votes, leaving circular holdings aside.
- At 80 columns or more, the selected row shows its share and at least 20 columns of its name. If that takes it, every row loses the same outer levels of indentation, and has "…" in their place. If the share alone is too long, the name goes on the next line.
- Whoever has held a guess stays a candidate for it, until they're ruled out or deleted, or the guess is confirmed.
- A person or a company can be deleted only when it's in no holding. Deleting a holding keeps its company. Deleting a candidate gives no warning.
- Undo goes back as far as the start of the session. Moving a guess to a new name is two changes.
- findings.txt is the reading at the time of the last `w`, which replaces it. Each company with several readings has its comparison, or the refusal, after its page. Writing it is refused if a link makes it the same file as outline.json or a rescue file.
- findings.txt has no date, and doesn't repeat README.md's warnings. Ctrl-C waits for it to be written. Neither it nor a rescue file takes outline.json's permissions.
- As on the screen, findings.txt leaves out direction marks, and has `?` for a control character. It keeps other invisible characters, such as the U+200C in a Persian name.
- Only one copy of the program can have a folder open. An outline.json that breaks a rule is refused and left alone, and one that's changed from outside while it's open isn't overwritten.
- When an older outline is opened, the later of two names that now count as one is the later in the file, where people come before companies. A number isn't free if any name in the file has it. Two names that differ only in ordinary case or spaces were never saved, so a file with them is refused.
- While saving fails, the screen says so, and outline.json and the rescue file are both tried again. The "Not saved" line names the rescue file only if the latest try at it worked.
- If the folder is moved or deleted while it's open, saving and rescuing both fail.
- A run keeps one rescue file, and writes it again if it's deleted. It moves on to the lowest free name only if that file is changed from outside, can't be replaced, as when it's read-only, or fails at the last try.
- Once outline.json can be saved again, the rescue file stays as it was until it's next needed. None is ever removed.
- A run that has changed anything, even if it was undone, checks outline.json as it ends: by `q`, Ctrl-C, a signal, a closed window or a failed terminal. A missing one is written again, and one that was changed from outside can't be saved. A run that changed nothing writes neither it nor a rescue file.
- If outline.json still can't be saved at the end, the closing message names the rescue file and the exit code is 1, unless a signal ended the program. The outline is printed only if no rescue file is up to date.
