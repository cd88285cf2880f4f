# Notes

## Open questions
None.

## Rules that must always hold
1. The new scanner finds exactly the occurrences that the old one finds, with any triggers.
2. No two marked terms overlap.
3. No marked term begins inside a word, however the layout has split that word.
4. The marked terms never weigh less in total than those that the old module marks.
5. Removing the annotations gives my text back exactly, with every character that can't be seen.
6. Wherever the new marking differs from the old one, I'm told where and why.
7. A form that needs a trigger is never marked without one, and triggers take no other occurrence away.
8. No choice among the occurrences weighs more than the one that's marked.
9. `--include-triggers` never changes which terms are marked, or where a mark ends.
10. `--include-triggers` never changes the mark of a form that needs no trigger.
11. Words are never marked as a mutated form if they're also an unmutated occurrence of a term that's
    at least as heavy.
12. Marking never adds or removes a line break.

## Other rules
- Latin letters match in either case, as Unicode 14 pairs them. Accents count, so "tal" doesn't
  match "tâl".
- A term's accents may be written in the text all as single characters, or all as combining ones.
  An unmutated term also matches just as it's listed.
- A term that's all in capitals is an acronym. It doesn't mutate, and only matches in capitals, so
  "AC" doesn't match "ac". Ch, Dd, Ff, Ng, Ll, Ph, Rh and Th are capitals, as in "RhAG".
- In any other term, a word is an acronym if it has two or more capitals and no small letter. A word
  is what stands between the term's spaces. "Ll" is one capital, and "LL" is two. That word only
  matches in capitals, and if it's the first, the term doesn't mutate.
- The straight and curly apostrophes and U+02BC are alike in every rule, as are the hyphens "-",
  U+001E, U+2010 and U+2011, and the soft hyphens U+00AD and U+001F. Tabs, no-break spaces and U+2000
  to U+200A are spaces.
- A space in a term matches any run of spaces, with up to one line break.
- Spaces and invisible characters don't count at either end of a term, or of a change's letters. A
  term or an initial that has nothing else is refused, and so is a term or a `becomes` with a blank
  line inside it.
- In matching, a line break is LF, CR LF, CR, a vertical tab, U+2028 or a form feed. A form feed
  straight after a line break is part of it. Lines in messages only end with LF, CR LF or CR.
- A word that has a hyphen or a soft hyphen at the end of a line goes on in the next line, so
  neither half is marked by itself.
- Soft hyphens, joiners and direction marks don't count, in a term or in the text, and neither join
  words nor separate them. If a soft hyphen ends a line, that line break and the spaces around it
  don't count either, though a space before the soft hyphen does.
- White space after a hyphen, with up to one line break, doesn't count when a term is compared with
  the text. A space there still ends a word, so "cyd- bwyllgor" has "pwyllgor" in it too.
- A blank line ends any word and any term. A line is blank if it has only spaces, soft hyphens,
  joiners and direction marks.
- A mark runs from its first visible character to its last, and holds all that's between as written.
- A mark's label is its term, without what doesn't count at either end. Inside it, a line break and
  the spaces around it become one space, or nothing if they follow a hyphen or a soft hyphen. All else
  stays as listed, even soft hyphens, joiners and direction marks that stand among those spaces.
- A term can't end inside a word, and a hyphenated compound is one word.
- A term can't begin after an apostrophe that follows a word, but can end before one ("Cymru'n").
- Punctuation, symbols and emoji separate words if they're listed in src/words.stet. Any other
  character is part of a word. The old module has the same list, and the two must change together.
- Zero-width spaces straight after a hyphen are joiners, in a term or in the text. Soft hyphens,
  joiners and direction marks may come between, but white space may not. Any other zero-width space
  is a space in every rule, in the tables and in the text.
- U+0085 and U+2029 separate words, even after a hyphen, and are neither spaces nor line breaks.
- Only a term's first letter mutates, and only once. Ch, dd, ff, ng, ll, ph, rh and th are each one
  letter, so a change for c leaves "chwaraeon" alone.
- A change applies to a letter with an accent too, and can't drop a term's whole first word.
- Terms may share a spelling, or be listed twice. The heavier wins, then an unmutated one, and then
  the one listed first. The old module does the same, but for the weights.
- Where the old module took an unmutated form, and the same words are now marked as a mutated one,
  the report's reason is "because it is unmutated", whichever is listed first.
- Of equally heavy markings, the leftmost and then the longest wins, as in the old module. So every
  disagreement gains weight.
- Marks that differ and overlap in a chain are reported as one disagreement.
- The report shows U+001E as "-", and leaves out soft hyphens, joiners and direction marks. A word that
  a soft hyphen splits over two lines is shown whole. Any other run of white space is one space, even
  after a hyphen, and other control characters are U+FFFD. That goes for the text's words, for a
  mutation's name, and for a term, which is named by its label. What's left out still counts
  as a column, unless it's the text's byte-order mark.
- If the scanners differ, no text is printed.
- `strip` refuses a damaged mark or an unknown escape, and prints nothing.

### Triggers
- A form of a mutation that the table of triggers names is an occurrence only straight after one of
  that mutation's triggers. Other mutations, and unmutated terms, count anywhere.
- "Straight after" means that between them stands what a space in a term would match, and then any
  number of `"`, `“`, `(`, `[` and apostrophes. What doesn't count in a term doesn't count there
  either, so a trigger that ends in a hyphen needs no space before a bracket.
- A trigger matches as an unmutated term does, but is never an acronym. It isn't marked for being a
  trigger, and works from inside another mark.
- A trigger that begins with an apostrophe is an ending, and only matches if it's joined to a word.
  Only what doesn't count may come between, so `'u` is in "a'u", but not in "a 'u" or "a-'u".
- If several mutations give a term the same spelling, that's one occurrence, which counts if any of
  them counts there. The report names the first that does, in the order of the rows that give that
  spelling. A spelling that's also the term's own is unmutated.
- What doesn't count is left out before anything is chosen, in the old module too.
- Before its last line, the report has a line for each row of the terms that had an occurrence left
  out. It gives the first one, with the first mutation that spells it so, and how many the row lost.
  The lines are in order of place, and then of the terms.
- A trigger's row is refused if its mutation isn't exactly a name in the mutations table, or if its
  word is blank, is only apostrophes, or has a space or a line break inside it. Its word's ends are
  trimmed as a term's are. Rows may repeat, and there may be none.

### With `--include-triggers`
- A form needs a trigger if it's mutated, and the table names every mutation that gives its term that
  spelling. Its mark begins at a trigger of any of those mutations that it's straight after.
- A trigger isn't taken in if it's an ending, or if an earlier mark ends after the trigger begins. Of
  several that can be taken in, the longest is. If none can, the mark is as it is without the option.
- The report gives the forms' own places and words, without their triggers.
- Without `--triggers`, the option is refused before any file is read.
