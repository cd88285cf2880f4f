"""The Python side of old_module.stet, which only converts values for the old module."""

import term_marker
from stet import Form, Occurrence, OldScan, Span, TriggerForm


def expand(terms, mutations):
    table = [term_marker.Mutation(each.name, each.initial, each.becomes) for each in mutations]
    return [
        Form(spelling, term, names, [Span(*each) for each in acronyms])
        for spelling, term, names, acronyms in term_marker.expand(terms, table)
    ]


def expand_triggers(triggers):
    table = [term_marker.Trigger(each.mutation, each.word) for each in triggers]
    return [TriggerForm(*each) for each in term_marker.expand_triggers(table)]


def scan(text, forms, triggers):
    found = term_marker.find_occurrences(text, forms, triggers)
    return OldScan([Occurrence(*each) for each in found], term_marker.leftmost_longest(found))
