# Company Ownership Outline

A full-screen terminal program for untangling holding companies. You nest each shareholding under its owner, with a percentage and a source note. It works out who gets each company's profits and, separately, who controls it. Each conclusion comes with its chains and sources, and is marked with `?` if it depends on a guess.

    stet build
    tmp/main             # the invented tangle, saved in ./practice
    tmp/main harbor      # an outline of your own, saved in ./harbor

Changes are saved as you go, in the folder's outline.json. `w` writes the conclusions about every company to findings.txt beside it.

## A first try
In the practice tangle, type `/kestrel` and Enter, and then `.` to pin the findings about Kestrel Ports:

    Control: Marta Voss ?
    Profits: Ivo Brandt 35% · Lena Okafor 18.975% · Marta Voss 17.53% ? · unknown 28.495% ?

    Control
      ? Marta Voss controls it with 55% of the votes (30% + 10% + 15%). This depends on a guess: without guesses it's 40%.
        Marta Voss → 60% Northgate Capital [1] → 51% Harbor Light Shipping [2] → 30% Kestrel Ports [3]
        Marta Voss → 60% Northgate Capital [1] → 10% Kestrel Ports [4]
        Marta Voss → 100% Blue Heron Nominees (guess) [5] → 15% Kestrel Ports [6]

Type `/heron` and Enter to go to the guess, and press Space. Control passes to Ivo Brandt. Press it again, and nobody known has a majority. Saltmarsh Finance, further down, shows a circle.

## Keys
| Key | What it does |
|-|-|
| ↑ ↓, ← → | Choose a row. Fold it, or go to its holdings |
| Tab | Switch between the outline and the findings, to scroll them |
| `.` | Pin the findings, to watch one company while you change others |
| `p`, `c` | Add a person or a company |
| `a` | Add a holding under the selected person or company |
| `e`, `r`, `d` | Edit a holding, rename, delete |
| `g` | Mark a holding as a guess, or confirm it |
| `m`, Space | Move a guess to another owner, or to its next candidate |
| `u`, `U` | Undo, redo |
| `/`, `?` | Find by name, help |
| `w`, `q` | Write the report, quit |

A share can be typed as `25`, `12.5%`, `33 1/3%` or `1/3`, which is a third of the whole. A holding's votes are the same as its profits unless you fill them in.

## What's proved
- A company's stakes never exceed the whole, in profits or in votes, and its unknown remainder is exactly what they leave. The total is checked on every change to a share, and that check is proved to refuse just the totals that are too large.
- Adding and multiplying fractions is exact. Reducing one to its lowest terms is checked on every call.
- Given who holds which votes, a party is found to control a company exactly when it has over half of them, counting those of the companies that it already controls. Choosing which stakes go into that count, and reporting the result, are only tested.
- Moving a stake within its company's register changes no share and no other stake, and is refused exactly when the stake isn't a guess.

## What's only tested
- The division of profits, the finding of circles, the marks on guesses and the supporting chains are compared with a slow model on generated outlines (src/model.tests).
- The wording, the screen, undo, and reading and writing percentages and files have example tests and generated ones. Saving is tried against kills, power cuts, a full disk and a second copy of the program.
- test/large.py checks the built program's report against Python's fractions, for 2,000 companies and for more chains than could ever be listed. At 2,000 companies a change takes about 0.1 s.
