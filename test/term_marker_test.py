#!/usr/bin/env python3
"""Tests the old module by itself."""

import sys
import unittest
from pathlib import Path

sys.dont_write_bytecode = True
sys.path.insert(0, str(Path(__file__).resolve().parent.parent / "legacy"))
from term_marker import Mutation, Trigger, expand, expand_triggers, find_occurrences, leftmost_longest

MUTATIONS = [
    Mutation("soft", "c", "g"),
    Mutation("soft", "t", "d"),
    Mutation("soft", "g", ""),
    Mutation("soft", "ll", "l"),
    Mutation("nasal", "c", "ngh"),
    Mutation("aspirate", "c", "ch"),
    Mutation("h", "a", "ha"),
]


def spellings(term):
    return [form.spelling for form in expand([term], MUTATIONS)]


def marked(text, *terms, triggers=()):
    found = find_occurrences(text, expand(terms, MUTATIONS), expand_triggers(triggers))
    return [text[found[at].start : found[at].end] for at in leftmost_longest(found)]


class Expansion(unittest.TestCase):
    def test_only_the_first_letter_changes(self):
        self.assertEqual(spellings("Cyngor Tref"), ["cyngor tref", "gyngor tref", "nghyngor tref", "chyngor tref"])

    def test_a_digraph_is_one_letter(self):
        self.assertEqual(spellings("chwaraeon"), ["chwaraeon"])
        self.assertEqual(spellings("llys"), ["llys", "lys"])

    def test_a_letter_may_be_dropped_but_not_a_word(self):
        self.assertEqual(spellings("gofal"), ["gofal", "ofal"])
        self.assertEqual(spellings("g"), ["g"])
        self.assertEqual(spellings("g net"), ["g net"])

    def test_an_accent_is_spelled_both_ways(self):
        self.assertEqual(spellings("âr"), ["âr", "a\u0302r", "hâr", "ha\u0302r"])

    def test_an_acronym_does_not_change(self):
        self.assertEqual(spellings("TAW"), ["taw"])


class Marking(unittest.TestCase):
    def test_leftmost_wins_and_then_longest(self):
        self.assertEqual(marked("y cyngor sir y fflint", "cyngor", "cyngor sir", "sir y fflint"), ["cyngor sir"])

    def test_then_an_unmutated_form_wins_and_then_the_first_listed(self):
        forms = expand(["clo", "glo", "Glo"], MUTATIONS)
        self.assertEqual([forms[each.form].term for each in find_occurrences("glo", forms)], [1, 2, 0])

    def test_occurrences_of_one_form_may_overlap(self):
        self.assertEqual(find_occurrences("da da da", expand(["da da"], [])), [(0, 5, 0), (3, 8, 0)])

    def test_only_whole_words_match(self):
        self.assertEqual(marked("talaith, metal, ad-dal, tal-y-bont, a'tal, ŵtal", "tal"), [])
        self.assertEqual(marked("'tal' (dal) Tal'n", "tal"), ["tal", "dal", "Tal"])

    def test_a_phrase_crosses_a_line_but_not_a_paragraph(self):
        self.assertEqual(marked("treth\r\n  dir, treth\n\ndir", "treth dir"), ["treth\r\n  dir"])

    def test_an_acronym_matches_only_in_capitals(self):
        self.assertEqual(marked("ac AC Ac", "AC"), ["AC"])


class Triggers(unittest.TestCase):
    def marked(self, text, *terms):
        return marked(text, *terms, triggers=[Trigger("nasal", "YNG"), Trigger("h", "'u")])

    def test_only_a_mutation_that_has_triggers_needs_one(self):
        self.assertEqual(self.marked("NGHWM, gwm, cwm, yng nghwm, a'u Nghwm", "cwm"), ["gwm", "cwm", "nghwm"])

    def test_only_a_space_and_opening_marks_may_come_between(self):
        self.assertEqual(self.marked("yng\n (\u201cNghwm, yng, nghwm, yng(nghwm, yng\n\nnghwm", "cwm"), ["Nghwm"])

    def test_a_trigger_is_a_whole_word_or_else_an_ending(self):
        self.assertEqual(self.marked("rhyng nghwm, 'u hardal, o\u2019u HARDAL", "cwm", "ardal"), ["HARDAL"])

    def test_what_is_left_out_hides_nothing(self):
        self.assertEqual(self.marked("nghwm du", "cwm du", "du"), ["du"])


unittest.main()
