# Notes

## Rules that must always hold
1. The new scanner finds exactly the occurrences that the old one finds, with any triggers.
2. No two marked terms overlap.
3. No marked term begins inside a word, however the layout has split that word.
4. No choice among the occurrences weighs more than the one that's marked, so the marked terms never
   weigh less in total than those that the old module marks.
5. Words are never marked as a mutated form if they're also an unmutated occurrence of a term that's
   at least as heavy.
6. Removing the annotations gives my text back exactly, with every character that can't be seen.
7. Marking never adds or removes a line break.
8. Wherever the new marking differs from the old one, I'm told where and why.
9. A form that needs a trigger is never marked without one, and triggers take no other occurrence away.
10. `--include-triggers` never changes which terms are marked, where a mark ends, or the mark of a form
    that needs no trigger.

## Other rules
These add to SPEC.md and README.md.

### Characters
The characters of each kind are alike in every rule, in the tables and in the text.
- The *apostrophes* are the straight one, the curly ones and U+02BC.
- The *hyphens* are "-", U+001E, U+2010 and U+2011.
- The *invisible* characters are the soft hyphens (U+00AD and U+001F), joiners and direction marks.
- The *spaces* include tabs, no-break spaces and U+2000 to U+200B. But a zero-width space (U+200B) is a
  joiner if it follows a hyphen, with only invisible characters or more zero-width spaces between.
- A *line break* is LF, CR LF, CR, a vertical tab, U+2028 or a form feed. A form feed straight after a
  line break is part of it. U+0085 and U+2029 are neither spaces nor line breaks.

### Words and layout
- Punctuation, symbols and emoji separate words if they're listed in src/characters.stet, and so do
  U+0085 and U+2029, even after a hyphen. Any character that isn't listed is part of a word. The old
  module has the same list, and the two must change together.
- Invisible characters don't count in matching, and neither join words nor separate them.
- A space in a term matches any run of spaces, with up to one line break. A blank line, which has only
  spaces and invisible characters, ends any word and any term.
- A word goes on in the next line if a hyphen or a soft hyphen ends its line, so neither half is marked
  by itself. That line break and the spaces around it don't count in matching, though a space before
  the hyphen or soft hyphen does. Spaces after a hyphen within a line don't count either, but they do
  end the word, so "cyd- bwyllgor" has both "cyd-bwyllgor" and "pwyllgor" in it.
- An apostrophe that's joined to a word begins an ending. A term can end before one ("Cymru'n"), but
  can't begin in one. A trigger that begins with an apostrophe only matches as an ending, with only
  what doesn't count between it and the word, so `'u` is in "a'u", but not in "a 'u" or "a-'u".

### Case, accents and acronyms
- Latin letters match in either case, as Unicode 14 pairs them.
- Accents count, so "tal" doesn't match "tâl". The text may have a term's accents all as single
  characters, or all as combining ones. An unmutated term also matches just as it's listed.
- An acronym only matches in capitals, so "AC" doesn't match "ac", and a term that begins with one
  doesn't mutate. A term that's all in capitals is an acronym. In any other term, what stands between
  spaces is one if it has two or more capitals and no small letter. Ch, Dd, Ff, Ng, Ll, Ph, Rh and Th
  are each one capital, as in "RhAG", and "LL" is two.

### Mutations
- Only a term's first letter mutates, and only once. Ch, dd, ff, ng, ll, ph, rh and th are each one
  letter, so a change for c leaves "chwaraeon" alone.
- A change applies to a letter with an accent too, and can't drop a term's whole first word.
- If several mutations give a term the same spelling, that's one form, which counts wherever any of
  them does. So it only needs a trigger if they all do, and `--include-triggers` then takes in a
  trigger of any of them. A spelling that's also the term's own is unmutated.

### Triggers
- A trigger matches as an unmutated term does, but is never an acronym. It isn't marked for being a
  trigger, and works from inside another mark.
- The space after a trigger is whatever a space in a term would match, so a trigger that ends in a
  hyphen needs no space before a bracket.
- A form that lacks its trigger is left out before anything is chosen, in the old module too.

### Ties
- Terms may share a spelling, or be listed twice. Of equally heavy markings, the leftmost wins, then
  the longest, then an unmutated form, and then the term that's listed first. The old module goes by
  that order alone, so every disagreement gains weight.

### Tables and options
- Spaces and invisible characters don't count at either end of a term, a change's letters or a
  trigger's word. A term, an initial or a word that has nothing else is refused.
- A trigger's row is also refused if its mutation isn't exactly a name in the mutations table, or if
  its word is only apostrophes, or has a space or a line break inside it. Rows may repeat, and there
  may be none.
- `--include-triggers` without `--triggers` is refused before any file is read.

### Marks
- A mark runs from its first visible character to its last, and holds all that's between as written.
- Inside a label, a line break and the spaces around it become one space, or nothing if they follow a
  hyphen or a soft hyphen. All else stays as listed, even invisible characters among those spaces.
- `strip` refuses a damaged mark or an unknown escape.

### The report and messages
- A text's lines only end with LF, CR LF or CR. Every character is a column, even one that isn't
  shown, apart from the text's byte-order mark.
- The report shows U+001E as "-", and leaves out invisible characters. A word that a soft hyphen splits
  over two lines is shown whole. Any other run of white space is one space, even after a hyphen, and
  other control characters are U+FFFD. That goes for the text's words, for a mutation's name, and for a
  term, which is named by its label.
- Of a form's mutations, the report names the first that counts in that place, or the very first if
  the form was left out. They're in the order of the rows that give that spelling.
- The lines on what was left out come just before the report's last line. There's one for each row of
  the terms that lost anything, in order of place, and then of the terms.
