# Reviews

## 2027-01-08, at 6154b96
No bug found. I tried these through the built program:
- 1,500 random glossaries and texts with `--include-triggers`, against a model of my own. The marks,
  both totals and the numbers left out all agreed.
- 3,000 random sets of tables, full of odd letters, hyphens and unseen characters, of which 684 were
  refused with exit 2. In the rest the scanners agreed and the text was kept. `--include-triggers`
  changed no label, no mark's end and no report, and `--no-compare` marked the same.
- Odd, empty and cut CSV files, the largest weights, the ticket's two refusals, links, pipes, closed
  streams, and a text marked twice and stripped twice.
- Runs of a million spaces, brackets, soft hyphens or triggers, one disagreement of 400,000 words,
  and a 40 MB text. 100,000 terms on a million words took 12 s with `--no-compare`.

### For the owner to decide
I saw each of these. None breaks SPEC.md, README.md or NOTES.md, but each could hurt a user. They use
the example's mutations and triggers, and ⏎ ends a line.

A wrong mark, with no warning:
1. **Should a term's own spelling win a tie?** With the terms clo and glo, in that order and equally
   heavy, "glo" (coal) gives `{glo|clo}` (lock). The report doesn't mention it.
2. **Should a tab or a line break end a phrase?** The list "treth⏎gyngor", or those words in two
   cells with a tab between, is one mark. "Atodiad A⏎Threth" has its "A" taken for a trigger.
3. **Should numbers and addresses be one word?** The term "5 miliwn" gives `1.{5 miliwn|5 miliwn}`,
   and a link becomes `https://llyw.{cymru|Cymru}/{treth|treth}`.
4. **Should more capitals have to match?** "cyn-AC" marks "cyn-ac", and "Cynllun A" gives
   `y {Cynllun a|Cynllun A}'r gyllideb`. Yet "COVID-19" misses "Covid-19".
5. **Is it enough to know a mutation by its spelling?** "gar" marks every "ar" (on), and "bae" marks
   the verb in `Yn "Mae hen wlad"`.
6. **Should a zero-width space split a word?** "tal" is marked inside what reads as "metal" if U+200B
   or U+FE0F follows "me". "cyd- bwyllgor" has "pwyllgor" marked too.

With `--include-triggers`:

7. **Should every trigger be taken in?** `a'i {threth|treth}` and
   `{buddsoddi yng|buddsoddi yng} {Nghymru|Cymru}` still leave a translator a form without its
   trigger. These are the two open questions in NOTES.md.
8. **Should a mark hold half of a pair of brackets?** `{yng (Nghymru|Cymru})` is as the ticket says.

A term that's missed:

9. **Should a repeated option be refused?** `--terms a.csv --terms b.csv` ignores a.csv, with no
   warning. Likewise, piping into `--terms /dev/stdin` with no text named prints no text, and exits
   with 0.
10. **Should markup cut a trigger off?** `yng *Nghymru*` and `yng <b>Nghymru</b>` aren't marked. The
    report says so, but there's none with `--no-compare`.
11. **Should these be found?** "ffordd" with the ligature ﬀ, "cyngor" in "cyn-⏎gor", and "Cymru" in
    "Cymru-Lloegr" or straight after a Welsh flag are missed silently. Text from a PDF may have the
    first two.

The report:

12. **Is it fast enough?** It took 112 s for 100,000 terms on 50,000 words. I didn't rerun
    README.md's 42-minute case.
13. **Should it show Word's hyphens?** It quotes U+001E, U+001F and direction marks as U+FFFD. The
    marked text keeps them.
