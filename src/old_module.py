"""The Python side of old_module.stet, which only converts values for the old module."""

import term_marker
from stet import Form, Occurrence, OldScan, Span


def converted(forms):
    return [
        Form(spelling, term, mutations, [Span(*each) for each in acronyms])
        for spelling, term, mutations, acronyms in forms
    ]


def expand(terms, mutations):
    table = [term_marker.Mutation(each.name, each.initial, each.becomes) for each in mutations]
    return converted(term_marker.expand(terms, table))


def expand_triggers(triggers):
    table = [term_marker.Trigger(each.mutation, each.word) for each in triggers]
    return converted(term_marker.expand_triggers(table))


def scan(text, forms, triggers):
    found = term_marker.find_occurrences(text, forms, triggers)
    return OldScan([Occurrence(*each) for each in found], term_marker.leftmost_longest(found))
