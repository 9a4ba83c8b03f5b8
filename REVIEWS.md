# Reviews

## 2027-01-08, at 7c9af12
Two small bugs, both in telling whether two names are the same. I found no other wrong conclusion, and no panic.

### Bugs
In both, the holding form does say "a new company", and merging the two by hand gives the right answer.

1. **An invisible character in a pasted name splits a company, and its controller is missed.**
   - Input: give Ann 30% of `Kestrel Ports`. Then give her 25% of the same name, pasted with a zero-width space (U+200B) at its end, as text from a web page can have. A soft hyphen (U+00AD) inside the name does the same.
   - Right answer: one company, with `Control: Ann` and Ann 55%, or else a refusal of the name. NOTES.md says that names that differ only in case or spacing are the same, and a reporter can't see this difference at all.
   - What it did: the outline and findings.txt have two companies that both read "Kestrel Ports", each with an unmarked `Control: nobody known`. `p` also accepts a name that's only U+200B, which makes a blank row.
2. **A Turkish name in capitals is taken for another name.**
   - Input: give Ann 30% of `Yıldız`, and then 25% of `YILDIZ`, as a registry would print it.
   - Right answer: one company, with `Control: Ann` and Ann 55%, by the same rule. `Straße` and `STRASSE` give that.
   - What it did: it made two companies, each with an unmarked `Control: nobody known`. `İpek` and `ipek` are split too.

### For the owner to decide
- **Should the merge question warn of a stake that's under both names?** Enter Ann's one 30% stake under both K and K Ltd, and merge them. K has an unmarked `Control: Ann`, with 60%. The ticket keeps both holdings, and only README.md warns of it. With 60% under each, the merge is refused, which is the open question in NOTES.md.
- **Where should work go if the folder is moved or deleted while it's open?** Rename the folder, add Bo and close the window. The screen says "Not saved", but Bo is in no file. `q` prints the outline. Rule 8 allows this, though README.md promises a rescue file "whenever else it can't be saved".
- **Should findings.txt and rescue files be as private as outline.json?** With outline.json at mode 600, both are made with 644, and both have the source notes.
- **Should a share with a space in its thousands be refused?** `2500/10000` is 25%, but `2 500/10000` is accepted as 2.05%, and `1 000/3000` as 1%.
- **Should findings.txt carry README.md's two warnings?** It may be passed on alone. Ann holds 60% of Top, Top holds 90% of Sub, and 5% of Top is a guess (Bo or Sub). Sub's page has an unmarked `Control: Ann` and Ann 54%, though she has neither in the other reading. That's the settled rule, but the report doesn't say that an unmarked conclusion may change, or that a count of readings isn't a probability.

### What I tried
All of it ran the built program in a terminal.
- 3,000 random outlines, with circles, guesses, ties and votes that differ from profits. 1,482 had a merge, an undo and a redo. The saved holdings, the "Control:" and "Profits:" lines, and each comparison's answers, ranges, marks and deciding guesses agreed with a separate Python model.
- 160 sessions of 250 random actions, on screens from 1x1 to 160x40. Each ended cleanly, and its folder opened again.
- The ticket's cases 1, 4 and 6, a paste of several lines, keys typed ahead of a comparison, and odd names and shares.
- An outline.json that was empty, cut short, doubled, linked, or had unknown or repeated fields, and a second copy of the program. Each was read, refused or rescued without loss. If the whole folder is replaced while it's open, a second copy can open it, but the later change goes to a rescue file.
- Sizes: the report took about 1 s or less for 2,000 shareholders in one company, a tree of 2,000 companies, or 50 companies under 1,024 readings. It took 9 s for 500 companies with 1,024 readings each, and 6 s and 57 MB for a chain of 200.

## 2027-01-08, at f11463d
A second review of the same code, which looked where the first didn't. It found four more bugs. The first loses work, but only in a very large outline, and the rest are small. I saw no panic. The two bugs above are still open.

### Bugs
1. **Closing the window during a slow change loses it, with no rescue file.**
   - Input: an outline in which Ann holds 60% of C0 (a guess, or Bo), and each of C0 to C698 holds 51% of the next. A change there takes about 10 s. Type `p`, `Zed` and Enter, and close the window a second later.
   - Right answer: Zed is in outline.json or a rescue file, by rule 8 of NOTES.md. README.md calls it proved that a run that changed anything tries to save, "even if the window closes". With `q`, Zed is saved.
   - What it did: it ended after 5 s, and Zed was in no file. SIGTERM does the same, and says that "the grace period after a signal ran out", but not that anything was lost.
   - Quicker changes add up if they're typed ahead, and then even the first is lost. With 2,000 companies of three holders each, where a change takes under 1 s, I sent a new person and nine presses of `g` at once, and closed the window. The person wasn't saved. No change that the screen had already shown was lost in my runs.
2. **Correcting a holding's profits overwrites votes that were filled in, and its controller is lost.**
   - Input: give Ann a holding in Co, typing `60` for Profits and `60` for Votes. Press `e`, and change only Profits, to `10`.
   - Right answer: `10% (votes 60%)` and `Control: Ann`. README.md and NOTES.md say that votes follow the profits unless they're filled in.
   - What it did: the votes became 10%, with an unmarked `Control: nobody known`. The edit form showed Votes as empty, "the same as the profits", and a notice did say that control had changed.
3. **A space after an initial splits a company, and its controller is missed.**
   - Input: give Ann 30% of `J.P. Kestrel`, and then 25% of `J. P. Kestrel`.
   - Right answer: one company, with `Control: Ann` and Ann 55%. NOTES.md says that names that differ only in spacing are the same. If that means only extra spaces between words, it should say so.
   - What it did: it made two companies, with an unmarked `Control: nobody known`. The form said "a new company", and didn't mention the first. `Kestrel S.A.` and `Kestrel S. A.` are split too, and so are the people `山田 太郎` and `山田太郎`.
4. **findings.txt garbles a name or a source note that has a direction mark.**
   - Input: paste `Kestrel Ports` with U+200E at its end as a company, and `Register 12345` with U+202A and U+202C around the number as its source. Text from an Arabic or Hebrew page can have those invisible marks. Press `w`.
   - Right answer: `Kestrel Ports` and `Register 12345`, as the screen shows them.
   - What it did: the report has `Kestrel Ports�` throughout, and `Register �12345�`, as if characters had been lost. The figures are right.

### For the owner to decide
- **Should an old findings.txt say that it's old?** Press `w`, delete Ann's 60% of Co, and quit. The file still says `Control: Ann`. NOTES.md allows that, but the file has no date, and nothing warns that it's out of date.
- **Should deleting a party warn that it's a candidate?** If Bo holds nothing, but is the other candidate for Ann's guess, `d` on him says only "Deleted", and that reading is gone. Confirming a guess does say that its candidates are dropped.
- **Should moving a guess to a new name be one change?** After `m`, `Zed` and Enter, one `u` moves the guess back, but leaves Zed in the outline.
- **Should Ctrl-C stop a long report?** It waits for the report to finish, though SIGTERM stops it at once. For 2,000 companies of three holders each, with no guesses, the report took 14 s and was 332 MB. With shares typed as counts, such as `512345/987654`, it took 21 s and was 561 MB.
- **Should README.md qualify "At 2,000 companies a change takes about 0.1 s"?** A change took 1 s and 2.3 s in those two outlines. In a chain of 1,000 companies it took 25 s, and the program used 3.7 GB.

### What I tried
All of it ran the built program in a terminal.
- 600 random outlines against a separate Python model, for the parts that the first review didn't compare. The owner, figure and source of 8,748 links in chains were right, and so were the chains' products and sums, and "in another reading" on 1,173 pages with no controller. I chose 659 lines of moves in comparisons. Each led to the answer or figure that it was shown for, and one `u` restored the holders and candidates.
- Ctrl-Z straight after a change, and then `fg`, leaving the shell or closing the window. Nothing was lost, and if outline.json was replaced meanwhile, the work was rescued.
- Ctrl-C, SIGTERM, SIGQUIT and SIGKILL during a long report. The outline was saved, and findings.txt was never left half written. SIGKILL leaves a hidden part of the new report in the folder.
- 17 ways of naming the folder, such as links, `..`, a file and bytes that aren't UTF-8. Each worked or was refused with a reason.
- A paste outside any dialog, escape codes in a name, scrolling through a source note of 1,500 words, a majority of one share in two million, and small circles. Those were all right.
