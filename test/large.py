#!/usr/bin/env python3
"""Runs the built program on large inputs. It exits with 1 if its two scanners ever differ."""

import os
import random
import re
import subprocess
import sys
from pathlib import Path

MUTATIONS = Path(__file__).resolve().parent.parent / "example" / "mutations.csv"


def run(*arguments, stdin):
    done = subprocess.run([os.environ["PROGRAM"], *arguments], input=stdin, capture_output=True)
    assert done.returncode == 0, done.stderr[-500:]
    return done


def mark(terms, text, *options):
    """Checks that the marks can be stripped, and returns the marked text and the report."""
    rows = "".join(f"{term},{weight}\n" for term, weight in terms)
    Path("terms.csv").write_text("term,weight\n" + rows, encoding="utf-8")
    done = run("mark", "--terms", "terms.csv", "--mutations", MUTATIONS, *options, stdin=text.encode())
    assert run("strip", stdin=done.stdout).stdout == text.encode()
    return done.stdout.decode(), done.stderr.decode()


def with_triggers(triggers):
    rows = "".join(f"{mutation},{word}\n" for mutation, word in triggers)
    Path("triggers.csv").write_text("mutation,word\n" + rows, encoding="utf-8")
    return "--triggers", "triggers.csv"


def glossary_and_text(term_count, word_count):
    rng = random.Random(1)
    onsets = "p t c b d g m ll rh ch f dd s n h".split() + [""]
    rimes = "a e i o u w y ŵ â aeth ion ydd or".split()
    words = ["".join(rng.choice(onsets) + rng.choice(rimes) for _ in range(3)) for _ in range(5000)]
    terms = [(" ".join(rng.choices(words, k=rng.randint(1, 4))), rng.randint(1, 9)) for _ in range(term_count)]
    phrases = (rng.choice(terms)[0] + rng.choice([" ", " ", ", ", ".\n"]) for _ in range(word_count * 2 // 5))
    return terms, "".join(phrases)


def a_long_document_is_compared():
    terms, text = glossary_and_text(5_000, 50_000)
    marked, report = mark(terms, text)
    count, before, after = map(int, re.findall(r"\d+", report.splitlines()[-1]))
    assert count == report.count("  why: ") > 100 and after > before
    assert mark(terms, text, "--no-compare") == (marked, "")


def a_national_glossary_marks_a_million_words():
    marked, _ = mark(*glossary_and_text(100_000, 1_000_000), "--no-compare")
    assert marked.count("{") > 400_000


def layout_changes_no_mark_in_a_long_document():
    terms, text = glossary_and_text(2_000, 20_000)
    rng = random.Random(2)
    splits = ["\xad", "\x1f", "\u2060", "\xad\r\n ", "\x1f\n\f"] + [""] * 10
    laid_out = re.sub(r"(?<=\w)(?=\w)", lambda _: rng.choice(splits), text).replace(", ", ",\u2009")
    marked, _ = mark(terms, laid_out)
    assert re.sub("[\xad\x1f](\r\n |\n\f)?|\u2060", "", marked).replace("\u2009", " ") == mark(terms, text)[0]


def one_disagreement_runs_through_a_whole_text():
    _, report = mark([("a b", 1), ("b a", 2)], "a b " * 100_000 + "a")
    assert report.endswith("1 disagreement with the old marking. The total weight was 100000, and is now 200000.\n")


def long_gaps_are_crossed_once():
    gap = "\u200e" * 200_000 + " \u200e" * 100_000
    marked, _ = mark([("x", 1)], f"x-{gap}\n{gap}x{gap}x")
    assert marked.count("{") == 1 and marked.endswith("{x|x}")

    word = "X" + "\xad" * 200_000 + f"{gap}\n" + "\f" * 200_000 + f"{gap}X"
    assert mark([("XX y", 1)], f"{word} y")[0] == f"{{{word} y|XX y}}"


def long_runs_of_zero_width_spaces_are_crossed_once():
    spaces = "\u200b" * 200_000
    assert mark([("x", 1), ("x-x", 1)], f"x-{spaces}x{spaces}x")[0] == f"{{x-{spaces}x|x-x}}{spaces}{{x|x}}"
    assert mark([("x x", 1)], f"{spaces}x{spaces}x{spaces}")[0] == f"{spaces}{{x{spaces}x|x x}}{spaces}"


def long_gaps_are_crossed_once_in_a_label_and_in_the_report():
    hidden, gap = "\u200e" * 100_000, " \u200b\u200e" * 100_000
    marked, report = mark([("a", 1), ("a b", 1), (f'"\n{gap}b{gap}\nc{gap}\n"', 2)], f"a b{gap}c")
    assert marked == f"{{a|a}} {{b{gap}c|b {hidden}c}}"
    assert report.startswith('1:1: "a b c"\n') and '  new: "b c" (b c, weight 2)\n' in report


def many_triggers_are_followed_through_a_million_words():
    options = with_triggers([("nasal", f"gair{number}") for number in range(2_000)] + [("nasal", "ym")] * 50_000)
    text = "".join(f"Mae ym Mae gair{number} mae.\n" for number in range(4_000))
    marked, report = mark([("bae", 1)], text, *options)
    assert marked.count("{") == 6_000
    assert report.startswith('1:1: no trigger before "Mae" (nasal form of bae), 6000 in all\n0 disagreements')
    assert mark([("bae", 1)], text * 50, *options, "--no-compare") == (marked * 50, "")

    widened = re.sub(r"(\w+) \{", r"{\1 ", marked)
    assert mark([("bae", 1)], text, *options, "--include-triggers") == (widened, report)
    assert mark([("bae", 1)], text * 50, *options, "--include-triggers", "--no-compare") == (widened * 50, "")


def long_runs_after_a_trigger_are_crossed_once():
    between = " \u200e" * 100_000 + "(\u2060'" * 100_000
    text, options = f"ym{between}Mae", with_triggers([("nasal", "ym"), ("nasal", "(")])
    assert mark([("bae", 1)], text, *options)[0] == f"ym{between}{{Mae|bae}}"
    assert mark([("bae", 1)], text, *options, "--include-triggers")[0] == f"{{{text}|bae}}"


def the_scanners_agree_on_every_character():
    characters = [chr(code) for code in range(sys.maxunicode + 1) if not 0xD800 <= code <= 0xDFFF]
    mark([("x", 1), ("x y", 1), ("x-y", 1), ("x'y", 1)], "".join(f"x{each}y " for each in characters))


def the_scanners_agree_on_every_letter_that_has_a_case():
    letters = [each for each in map(chr, range(sys.maxunicode + 1)) if each.islower() or each.istitle()]
    words = [first + letter for first in "xX" for letter in letters]
    marked, _ = mark([(word, 1) for word in words], " ".join(words))
    assert marked.count("{") == len(words)


a_long_document_is_compared()
a_national_glossary_marks_a_million_words()
layout_changes_no_mark_in_a_long_document()
one_disagreement_runs_through_a_whole_text()
long_gaps_are_crossed_once()
long_runs_of_zero_width_spaces_are_crossed_once()
long_gaps_are_crossed_once_in_a_label_and_in_the_report()
many_triggers_are_followed_through_a_million_words()
long_runs_after_a_trigger_are_crossed_once()
the_scanners_agree_on_every_character()
the_scanners_agree_on_every_letter_that_has_a_case()
