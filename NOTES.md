# Notes

## Open questions
- **May a term end inside a word?** SPEC.md only says that it never begins inside one. Here it may
  not, or "tal" would be marked in "talaith". So a plural such as "ysgolion" needs its own entry.
- **Is a hyphenated compound one word?** Here it is, so "pwyllgor" isn't marked in "cyd-bwyllgor".
- **Does a change of initial letter have to be grammatical?** Here it doesn't. Every form that the
  table gives is a candidate, whatever word comes before it.

## Rules that must always hold
1. The new scanner finds exactly the occurrences that the old one finds.
2. No two marked terms overlap.
3. No marked term begins inside a word.
4. The marked terms never weigh less in total than those that the old module marks.
5. Removing the annotations gives my text back exactly.
6. Wherever the new marking differs from the old one, I'm told where and why.
