# Notes

## Open questions
- **Should a zero-width space after a hyphen end a word?** Here it does, as it does anywhere. Web pages
  put one there to let a line break, and then "pwyllgor" is marked in "cyd-‹200B›bwyllgor", and
  "cyd-bwyllgor" isn't. U+0085 and U+2029 do the same, since they aren't among the line breaks.
- **What should a term mean if its own cell has a blank line in it?** Here it only matches text that
  has a blank line in the same place. That's the one way for a mark to hold a blank line.

## Rules that must always hold
1. The new scanner finds exactly the occurrences that the old one finds.
2. No two marked terms overlap.
3. No marked term begins inside a word, however the layout has split that word.
4. The marked terms never weigh less in total than those that the old module marks.
5. Removing the annotations gives my text back exactly, with every character that can't be seen.
6. Wherever the new marking differs from the old one, I'm told where and why.

## Other rules
- Latin letters match in either case, as Unicode 14 pairs them. Accents count, so "tal" doesn't
  match "tâl".
- A term's accents may be written in the text all as single characters, or all as combining ones.
  An unmutated term also matches just as it's listed.
- A term that's all in capitals is an acronym. It doesn't mutate, and only matches in capitals, so
  "AC" doesn't match "ac". Ch, Dd, Ff, Ng, Ll, Ph, Rh and Th are capitals, as in "RhAG".
- In any other term, a word is an acronym if it has two or more capitals and no small letter. A word
  is what stands between the term's spaces. "Ll" is one capital, and "LL" is two. That word only
  matches in capitals, and if it's the first, the term doesn't mutate.
- The straight and curly apostrophes and U+02BC are alike in every rule, as are the hyphens "-",
  U+001E, U+2010 and U+2011, and the soft hyphens U+00AD and U+001F. Tabs, no-break spaces and U+2000
  to U+200A are spaces.
- A space in a term matches any run of spaces, with up to one line break.
- Spaces and invisible characters don't count at either end of a term, or of a change's letters. A
  term or an initial that has nothing else is refused.
- In matching, a line break is LF, CR LF, CR, a vertical tab, U+2028 or a form feed. A form feed
  straight after a line break is part of it. Lines in messages only end with LF, CR LF or CR.
- A word that has a hyphen or a soft hyphen at the end of a line goes on in the next line, so
  neither half is marked by itself.
- Soft hyphens, joiners and direction marks don't count, in a term or in the text, and neither join
  words nor separate them. If a soft hyphen ends a line, that line break and the spaces around it
  don't count either, though a space before the soft hyphen does.
- White space after a hyphen, with up to one line break, doesn't count when a term is compared with
  the text. A space there still ends a word, so "cyd- bwyllgor" has "pwyllgor" in it too.
- A blank line ends any word and any term. A line is blank if it has only spaces, soft hyphens,
  joiners and direction marks.
- A mark runs from its first visible character to its last, and holds all that's between as written.
- A term can't end inside a word, and a hyphenated compound is one word.
- A term can't begin after an apostrophe that follows a word, but can end before one ("Cymru'n").
- Punctuation, symbols and emoji separate words if they're listed in src/words.stet. Any other
  character is part of a word. The old module has the same list, and the two must change together.
- A zero-width space separates words.
- Only a term's first letter mutates, and only once. Ch, dd, ff, ng, ll, ph, rh and th are each one
  letter, so a change for c leaves "chwaraeon" alone.
- A mutated form counts whatever word comes before it.
- A change applies to a letter with an accent too, and can't drop a term's whole first word.
- Terms may share a spelling, or be listed twice. The heavier wins, and then the one listed first.
- Of equally heavy markings, the leftmost and then the longest wins, as in the old module. So every
  disagreement gains weight.
- Marks that differ and overlap in a chain are reported as one disagreement.
- If the scanners differ, no text is printed.
- `strip` refuses a damaged mark or an unknown escape, and prints nothing.
