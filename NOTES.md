# Notes

## Open questions about the spec
- **How much does a circle leave unresolved?** Here every holding on the circle is flagged, and none of them is followed, even a 90% stake whose way back is only 1%. The profits that reach one are shown as unresolved. If control would follow from counting them, it's shown as unresolved too, with the name of who would have it.
- **Can votes differ from profits?** The spec gives a holding one percentage, but its point is to tell the two apart. So a holding may have a second percentage for its votes, as with non-voting shares. It's the same as the first unless it's filled in.

## Rules that must always hold
1. The stakes in a company never add up to more than the whole, in profits or in votes, and what's left is shown as unknown.
2. Shares are exact. A company's profits are all accounted for, as a person's, as unknown or as unresolved, and none is counted twice.
3. Nobody is said to control a company without over half of its votes, counting those of the companies that they already control. Nobody who has that is missed.
4. A conclusion that depends on a guess is always marked.
5. Circular holdings are flagged, and no share or control is concluded through one.
6. Trying another reading changes only who holds the guessed stake. A stake from the filings doesn't move.
7. Reporters' work isn't lost or overwritten without their being told.
