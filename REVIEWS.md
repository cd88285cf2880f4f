# Reviews

The owner has answered questions 1 to 24. Numbers 1, 13, 20 and 22, and the repeated option in 9, were
faults, and are mended. All the rest stays as the program has it.

## 2027-01-08, at 6154b96
No bug found. I tried these through the built program:
- 1,500 random glossaries and texts with `--include-triggers`, against a model of my own. The marks,
  both totals and the numbers left out all agreed.
- 3,000 random sets of tables, full of odd letters, hyphens and unseen characters, of which 684 were
  refused with exit 2. In the rest the scanners agreed and the text was kept. `--include-triggers`
  changed no label, no mark's end and no report, and `--no-compare` marked the same.
- Odd, empty and cut CSV files, the largest weights, the ticket's two refusals, links, pipes, closed
  streams, and a text marked twice and stripped twice.
- Runs of a million spaces, brackets, soft hyphens or triggers, one disagreement of 400,000 words,
  and a 40 MB text. 100,000 terms on a million words took 12 s with `--no-compare`.

### For the owner to decide
I saw each of these. None breaks SPEC.md, README.md or NOTES.md, but each could hurt a user. They use
the example's mutations and triggers, and ⏎ ends a line.

A wrong mark, with no warning:
1. **Should a term's own spelling win a tie?** With the terms clo and glo, in that order and equally
   heavy, "glo" (coal) gives `{glo|clo}` (lock). The report doesn't mention it.
2. **Should a tab or a line break end a phrase?** The list "treth⏎gyngor", or those words in two
   cells with a tab between, is one mark. "Atodiad A⏎Threth" has its "A" taken for a trigger.
3. **Should numbers and addresses be one word?** The term "5 miliwn" gives `1.{5 miliwn|5 miliwn}`,
   and a link becomes `https://llyw.{cymru|Cymru}/{treth|treth}`.
4. **Should more capitals have to match?** "cyn-AC" marks "cyn-ac", and "Cynllun A" gives
   `y {Cynllun a|Cynllun A}'r gyllideb`. Yet "COVID-19" misses "Covid-19".
5. **Is it enough to know a mutation by its spelling?** "gar" marks every "ar" (on), and "bae" marks
   the verb in `Yn "Mae hen wlad"`.
6. **Should a zero-width space split a word?** "tal" is marked inside what reads as "metal" if U+200B
   or U+FE0F follows "me". "cyd- bwyllgor" has "pwyllgor" marked too.

With `--include-triggers`:

7. **Should every trigger be taken in?** `a'i {threth|treth}` and
   `{buddsoddi yng|buddsoddi yng} {Nghymru|Cymru}` still leave a translator a form without its
   trigger. These are the two open questions in NOTES.md.
8. **Should a mark hold half of a pair of brackets?** `{yng (Nghymru|Cymru})` is as the ticket says.

A term that's missed:

9. **Should a repeated option be refused?** `--terms a.csv --terms b.csv` ignores a.csv, with no
   warning. Likewise, piping into `--terms /dev/stdin` with no text named prints no text, and exits
   with 0.
10. **Should markup cut a trigger off?** `yng *Nghymru*` and `yng <b>Nghymru</b>` aren't marked. The
    report says so, but there's none with `--no-compare`.
11. **Should these be found?** "ffordd" with the ligature ﬀ, "cyngor" in "cyn-⏎gor", and "Cymru" in
    "Cymru-Lloegr" or straight after a Welsh flag are missed silently. Text from a PDF may have the
    first two.

The report:

12. **Is it fast enough?** It took 112 s for 100,000 terms on 50,000 words. I didn't rerun
    README.md's 42-minute case.
13. **Should it show Word's hyphens?** It quotes U+001E, U+001F and direction marks as U+FFFD. The
    marked text keeps them.

## 2027-01-08, a second review, at c8806ae
No bug found. I tried these through the released program, where the first review hadn't looked:
- The whole report, word for word, against a model of my own that tries every choice of marks. All
  2,000 random cases agreed, with 937 disagreements and 592 lines on missing triggers. They had
  ties, shuffled and shared mutations, byte-order marks and mixed line breaks.
- 1,500 random texts through `strip`, against a grammar of my own. It refused just the 856 damaged
  ones, and stripped the rest rightly.
- Weights and headers as spreadsheets write them, stray quotes, cells of several lines, wrong
  encodings, and mistaken options.
- The program moved, linked, run with an empty or hostile environment, and run 24 at a time.
- Killing it, pausing it, killing its Python and replacing its text, all in mid-scan, and readers
  that wait 40 s. Each run gave the whole right answer, or failed and printed no text.
- With the report: the example's terms on 9 million words, with 900,000 disagreements (182 s), and
  500,000 terms on a page (73 s). The largest process took 1.4 GB in each.

### For the owner to decide
I saw each of these, with the example's mutations and triggers. The numbers go on from the first
review's, and ‹200B› is the character with that code.

Something is lost, with no warning:

14. **Should a row be able to swallow others?** With a lone `"` as a ditto mark in an ignored column,
    `cyngor,1,"⏎Cymru,1,x⏎treth,1,"` is one row of valid CSV. Cymru and treth are never marked.
15. **Should `strip` warn of a text that was never marked?** It can't tell, so `{Mr|Ms} \\gweinydd`
    becomes `Mr \gweinydd`, and it exits with 0.

A wrong mark, with no warning:

16. **Should mutations' names that look alike be refused?** If just the row `nasal,b,m` has "Nasal",
    or a no-break space after "nasal", it needs no trigger. "Mae hi" then gives `{Mae|bae} hi`.
17. **Is an acronym with an ending still an acronym?** The term "TAW'r cwmni" (the company's VAT)
    marks "Daw'r cwmni" (the company will come). "GWh" mutates too, and marks "Wh".
18. **Should case count for more?** With the terms senedd and Senedd, in that order and equally
    heavy, "Senedd" is labeled senedd. "Mai" (May) marks "mai" (that). "AC" marks the "and" of a
    heading in capitals, as in "IECHYD AC ADDYSG".
19. **Should a word go on over these?** "bwyllgor" is marked in "cyd-⏎⏎‹000C›bwyllgor", where a page
    ends with a blank line, and in a quoted email's "cyd-⏎> bwyllgor". So it is in HTML's
    `cyd&#8209;bwyllgor`, and "tal" is marked in `me&shy;tal`.
20. **Should a label be tidied?** A term's cell that ends with a line break gives
    `y {dreth|treth⏎} hon`, so later lines no longer have the report's numbers. A no-break space or a
    direction mark stays in the label too.

A term that's missed, with no warning:

21. **Should "Y DU" mark "yn y DU"?** The term is all in capitals, so its "Y" has to be a capital too.
22. **Should a zero-width space beside a space break a phrase?** "treth‹200B› gyngor" looks just like
    "treth gyngor", but is marked as two lighter terms.
23. **Should a word processor's dashes and double quotes match plain ones?** "Cyllideb 2024-25" misses
    "Cyllideb 2024–25", and `Rhaglen "Dechrau'n Deg"` misses `Rhaglen “Dechrau’n Deg”`.

Messages:

24. **Should a lone CR end a line in a table too?** NOTES.md lists it among the ends of lines in
    messages, and in a text it is one. In a quoted cell it isn't, so a bad row after
    `cyngor,1,"a‹000D›b"` is said to be on line 3, and not 4. That's the line that `grep -n` gives.
