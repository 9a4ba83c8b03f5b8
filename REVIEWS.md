# Reviews

## 2027-01-08, at 7c9af12
Two small bugs, both in telling whether two names are the same. I found no other wrong conclusion, and no panic.

### Bugs
In both, the holding form does say "a new company", and merging the two by hand gives the right answer.

1. **An invisible character in a pasted name splits a company, and its controller is missed.**
   - Input: give Ann 30% of `Kestrel Ports`. Then give her 25% of the same name, pasted with a zero-width space (U+200B) at its end, as text from a web page can have. A soft hyphen (U+00AD) inside the name does the same.
   - Right answer: one company, with `Control: Ann` and Ann 55%, or else a refusal of the name. NOTES.md says that names that differ only in case or spacing are the same, and a reporter can't see this difference at all.
   - What it did: the outline and findings.txt have two companies that both read "Kestrel Ports", each with an unmarked `Control: nobody known`. `p` also accepts a name that's only U+200B, which makes a blank row.
2. **A Turkish name in capitals is taken for another name.**
   - Input: give Ann 30% of `Yıldız`, and then 25% of `YILDIZ`, as a registry would print it.
   - Right answer: one company, with `Control: Ann` and Ann 55%, by the same rule. `Straße` and `STRASSE` give that.
   - What it did: it made two companies, each with an unmarked `Control: nobody known`. `İpek` and `ipek` are split too.

### For the owner to decide
- **Should the merge question warn of a stake that's under both names?** Enter Ann's one 30% stake under both K and K Ltd, and merge them. K has an unmarked `Control: Ann`, with 60%. The ticket keeps both holdings, and only README.md warns of it. With 60% under each, the merge is refused, which is the open question in NOTES.md.
- **Where should work go if the folder is moved or deleted while it's open?** Rename the folder, add Bo and close the window. The screen says "Not saved", but Bo is in no file. `q` prints the outline. Rule 8 allows this, though README.md promises a rescue file "whenever else it can't be saved".
- **Should findings.txt and rescue files be as private as outline.json?** With outline.json at mode 600, both are made with 644, and both have the source notes.
- **Should a share with a space in its thousands be refused?** `2500/10000` is 25%, but `2 500/10000` is accepted as 2.05%, and `1 000/3000` as 1%.
- **Should findings.txt carry README.md's two warnings?** It may be passed on alone. Ann holds 60% of Top, Top holds 90% of Sub, and 5% of Top is a guess (Bo or Sub). Sub's page has an unmarked `Control: Ann` and Ann 54%, though she has neither in the other reading. That's the settled rule, but the report doesn't say that an unmarked conclusion may change, or that a count of readings isn't a probability.

### What I tried
All of it ran the built program in a terminal.
- 3,000 random outlines, with circles, guesses, ties and votes that differ from profits. 1,482 had a merge, an undo and a redo. The saved holdings, the "Control:" and "Profits:" lines, and each comparison's answers, ranges, marks and deciding guesses agreed with a separate Python model.
- 160 sessions of 250 random actions, on screens from 1x1 to 160x40. Each ended cleanly, and its folder opened again.
- The ticket's cases 1, 4 and 6, a paste of several lines, keys typed ahead of a comparison, and odd names and shares.
- An outline.json that was empty, cut short, doubled, linked, or had unknown or repeated fields, and a second copy of the program. Each was read, refused or rescued without loss. If the whole folder is replaced while it's open, a second copy can open it, but the later change goes to a rescue file.
- Sizes: the report took about 1 s or less for 2,000 shareholders in one company, a tree of 2,000 companies, or 50 companies under 1,024 readings. It took 9 s for 500 companies with 1,024 readings each, and 6 s and 57 MB for a chain of 200.
