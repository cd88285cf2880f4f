"""The Python side of old_module.stet, which only converts values for the old module."""

import term_marker
from stet import Form, Occurrence, OldScan, Span


def expand(terms, mutations):
    table = [term_marker.Mutation(each.name, each.initial, each.becomes) for each in mutations]
    return [
        Form(spelling, term, mutations, [Span(*each) for each in acronyms])
        for spelling, term, mutations, acronyms in term_marker.expand(terms, table)
    ]


def scan(text, forms):
    found = term_marker.find_occurrences(text, forms)
    return OldScan([Occurrence(*each) for each in found], term_marker.leftmost_longest(found))
