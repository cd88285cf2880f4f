"""The old term marker.

It expands each term by a table of Welsh initial-letter changes, scans the text once for each form,
leaves out those that lack a trigger, and keeps the leftmost-longest occurrences. It knows nothing of
weights. Positions count characters.
"""

import re
import unicodedata
from collections import namedtuple

Mutation = namedtuple("Mutation", "name initial becomes")
Trigger = namedtuple("Trigger", "mutation word")

# `term` is a position in the list of terms. `mutations` names each change that gives it this
# spelling, and is empty for the term itself. `acronyms` has a Span for each word of the spelling
# that only matches in capitals.
Form = namedtuple("Form", "spelling term mutations acronyms")
Span = namedtuple("Span", "start end")

# `causes` names each mutation that a trigger with this spelling causes in the next word.
TriggerForm = namedtuple("TriggerForm", "spelling causes")

# `form` is a position in the list of forms.
Occurrence = namedtuple("Occurrence", "start end form")

# Each of these is one letter in Welsh, so a change for c doesn't apply to "chwaraeon".
DIGRAPHS = ("ch", "dd", "ff", "ng", "ll", "ph", "rh", "th")
CAPITAL_DIGRAPH = re.compile("|".join(map(str.title, DIGRAPHS)))

# Any other character is part of a word. These are listed, and not looked up in unicodedata, so that
# the marking doesn't depend on Python's version of Unicode.
SEPARATOR = re.compile(
    "[\x00-/:-@\\[-`{-\xa9\xab\xac\xae-\xb4\xb6-\xb9\xbb-\xbf\xd7\xf7\u02bc"
    "\u2000-\u2070\u2074-\u207e\u20a0-\u20cf\u2122\u2190-\u2bff"
    "\u3000-\u3003\ue000-\uf8ff\ufe0e\ufe0f\U0001f000-\U0001faff]"
)

# These hold every Latin letter that has two cases in Unicode 14.
LATIN = re.compile(
    "[\x00-\u02af\u1d79-\u1d8e\u1e00-\u1eff\u212a\u212b\u2132\u214e\u2183\u2184\u2c60-\u2c7f"
    "\ua722-\ua7ca\ua7d0\ua7d1\ua7d6-\ua7d9\ua7f5\ua7f6\uab53\uff21-\uff5a]"
)
HYPHENS = "-\x1e\u2010\u2011"
APOSTROPHES = "'\u2018\u2019\u02bc"
OPENERS = "\"\u201c([" + APOSTROPHES
SOFT_HYPHENS = "\xad\x1f"

# Soft hyphens, joiners, direction marks and the like, which neither join words nor separate them.
INVISIBLES = (
    SOFT_HYPHENS + "\u061c\u180e\u200c\u200d\u200e\u200f\u202a\u202b\u202c\u202d\u202e\ufeff"
    + "".join(map(chr, range(0x2060, 0x2070)))
)
SPACES = " \t\xa0\u202f" + "".join(map(chr, range(0x2000, 0x200C)))
LINE_ENDS = "\n\r\v\f\u2028"
UNSEEN = INVISIBLES + SPACES + LINE_ENDS

# Nobody can see these at either end of a term.
PADDING = UNSEEN + "\x85\u1680\u2029\u205f\u3000"

# A form feed is part of any line break that it follows.
LINE_BREAK = re.compile(f"(?:\r\n|[{LINE_ENDS}])\f*")

# A gap is all that's between one visible character and the next.
GAP = re.compile(f"[{UNSEEN}]+")
GAP_OR_CHARACTER = re.compile(f"({GAP.pattern})|.", re.DOTALL)
SOFT_START = re.compile(f"[{INVISIBLES}]*[{SOFT_HYPHENS}]")

AFTER_HYPHEN = re.compile(f"[{HYPHENS}][{INVISIBLES}\u200b]+")

# A word of a term whose gaps are folded, and what's left of the gap after it.
WORD = re.compile("([^ \n]+)([ \n]?)")


# Folding takes away what makes no difference to a match, in three parts:
# - each gap becomes a space, a line break or nothing (`fold_gap`)
# - each letter becomes small, and each hyphen or apostrophe a plain one (`fold_character`)
# - a space after a hyphen is dropped (`drop_spaces_after_hyphens`).
# `fold_text` does all three at once. A term gets them one at a time, since its acronyms have to be found
# while it still has its capitals, and placed while it still has all its spaces.


def with_joiners(text):
    """Puts a joiner for each zero-width space that's straight after a hyphen, so no position changes."""
    if "\u200b" not in text:
        return text
    return AFTER_HYPHEN.sub(lambda match: match[0].replace("\u200b", "\u2060"), text)


def fold_gap(gap):
    """A gap becomes one space, or a line break if it has a blank line in it.

    It becomes nothing if it has no white space, or if a soft hyphen ends a line in it.
    """
    if gap == " ":
        return gap
    line_breaks = len(LINE_BREAK.findall(gap))
    if line_breaks > 1:
        return "\n"
    return "" if not gap.strip(INVISIBLES) or (line_breaks and SOFT_START.match(gap)) else " "


def trim_and_fold_gaps(words):
    """Returns a cell or a piece of text with no padding, and with single spaces between its words."""
    return GAP.sub(lambda match: fold_gap(match[0]), with_joiners(words).strip(PADDING))


def fold_character(character):
    if character in HYPHENS:
        return "-"
    if character in APOSTROPHES:
        return "'"

    # There's no one small letter for İ, and "i" would lose its accent.
    has_case = character.isascii() or (LATIN.match(character) and character != "İ")
    return character.lower() if has_case else character


def fold_characters(text):
    return "".join(map(fold_character, text))


def drop_spaces_after_hyphens(spelling):
    return spelling.replace("- ", "-")


def fold_text(text):
    """Returns a text from `with_joiners` fully folded, and where in it each folded character began."""
    folded, origins = [], []
    for match in GAP_OR_CHARACTER.finditer(text):
        character = fold_gap(match[0]) if match[1] else fold_character(match[0])
        if character and not (character == " " and folded[-1:] == ["-"]):
            folded.append(character)
            origins.append(match.start())
    return "".join(folded), origins


def split_accents(text):
    """Puts accents apart from their letters, so that a change for a applies to â."""
    return unicodedata.normalize("NFD", text)


def join_accents(spelling):
    """Joins a spelling's accents to their letters. İ is left as `fold_character` leaves it."""
    return unicodedata.normalize("NFC", spelling).replace("i\u0307", "İ")


def mutated(spelling, initial, becomes):
    """Returns the spelling with its initial letter changed, or None if the change doesn't apply."""
    splits_digraph = len(initial) == 1 and spelling.startswith(DIGRAPHS)
    if splits_digraph or not spelling.startswith(initial):
        return None
    changed = becomes + spelling[len(initial) :]

    # A change that drops a letter can't drop the whole first word.
    has_first_word = any(is_word_character(changed, at) for at in range(len(becomes) + 1))
    return changed if has_first_word else None


def with_whole_capitals(text):
    """Writes "RhAG" as "RHAG", since Rh is one capital letter."""
    return CAPITAL_DIGRAPH.sub(lambda match: match[0].upper(), text)


def has_small_letter(text):
    return any(unicodedata.category(each) == "Ll" for each in LATIN.findall(with_whole_capitals(text)))


def is_in_capitals(text):
    return with_whole_capitals(text).isupper() and not has_small_letter(text)


def acronym_flags(term):
    """Says of each word whether it only matches in capitals."""
    words = [word for word, _ in WORD.findall(term)]
    if is_in_capitals(term):
        return [True] * len(words)
    return [sum(map(str.isupper, word)) > 1 and is_in_capitals(word) for word in words]


def acronym_spans(spelling, flags):
    """Returns where the flagged words are, once the spaces after hyphens are dropped."""
    if not any(flags):
        return []
    spans, start = [], 0
    for word, space in WORD.findall(spelling):
        spans.append(Span(start, start + len(word)))
        start += len(drop_spaces_after_hyphens(word + space))

    # These are paired from the last, since a change could put a word in front.
    return [span for span, flag in zip(reversed(spans), reversed(flags)) if flag]


def own_spellings(term):
    """A text may write an accented letter as one character or as two, or just as the term is listed."""
    split = fold_characters(split_accents(term))
    return [split] if term.isascii() else [join_accents(split), split, fold_characters(term)]


def mutated_spellings(term, changes):
    """Yields each spelling that a change gives the term, with that change's name."""
    split = fold_characters(split_accents(term))
    for name, initial, becomes in changes:
        if changed := mutated(split, initial, becomes):
            if not changed.isascii():
                yield join_accents(changed), name
            yield changed, name


def merged_forms(index, own, changed, flags):
    """Makes one form of each of a term's spellings. One that's the term's own stays unmutated."""
    forms = {}
    for spaced in own:
        spelling = drop_spaces_after_hyphens(spaced)
        if spelling not in forms:
            forms[spelling] = Form(spelling, index, [], acronym_spans(spaced, flags))

    unmutated = set(forms)
    for spaced, name in changed:
        spelling = drop_spaces_after_hyphens(spaced)
        if spelling not in forms:
            forms[spelling] = Form(spelling, index, [name], acronym_spans(spaced, flags))
        elif spelling not in unmutated and name not in forms[spelling].mutations:
            forms[spelling].mutations.append(name)
    return forms.values()


def folded_change(name, initial, becomes):
    """Writes a change's letters as `mutated_spellings` writes a term's."""
    return name, *(fold_characters(split_accents(trim_and_fold_gaps(cell))) for cell in (initial, becomes))


def expand(terms, mutations):
    """Returns every form of every term, in the order of the terms and then of the mutations."""
    changes = [folded_change(*mutation) for mutation in mutations]
    forms = []
    for index, term in enumerate(map(trim_and_fold_gaps, terms)):
        flags = acronym_flags(term)
        begins_with_acronym = flags and flags[0]
        changed = [] if begins_with_acronym else mutated_spellings(term, changes)
        forms += merged_forms(index, own_spellings(term), changed, flags)
    return forms


def expand_triggers(triggers):
    """Returns a TriggerForm for each spelling of a trigger."""
    by_spelling = {}
    for name, word in triggers:
        for spelling in own_spellings(trim_and_fold_gaps(word)):
            form = by_spelling.setdefault(spelling, TriggerForm(spelling, []))
            if name not in form.causes:
                form.causes.append(name)
    return list(by_spelling.values())


def is_word_character(text, at):
    return 0 <= at < len(text) and not SEPARATOR.match(text, at)


def is_one_of(text, at, characters):
    return 0 <= at < len(text) and text[at] in characters


def is_bridged(text, start, end):
    """A word goes on over a gap that folds to nothing, or that wraps a line after a hyphen."""
    if start == end:
        return True
    gap = text[start:end]
    return not fold_gap(gap) or (is_one_of(text, start - 1, HYPHENS) and len(LINE_BREAK.findall(gap)) == 1)


def joined_before(text, at):
    """Returns the position of the visible character before a place, or -1 if the gap there ends a word."""
    start = at
    while is_one_of(text, start - 1, UNSEEN):
        start -= 1
    return start - 1 if is_bridged(text, start, at) else -1


def joined_from(text, at):
    """The same for the visible character after a place."""
    end = gap.end() if (gap := GAP.match(text, at)) else at
    return end if is_bridged(text, at, end) else -1


def may_begin(text, at):
    last = joined_before(text, at)
    if is_one_of(text, last, HYPHENS + APOSTROPHES):
        last = joined_before(text, last)
    return not is_word_character(text, last)


def may_end(text, at):
    """An apostrophe may follow a term, as in "Cymru'n"."""
    after = joined_from(text, at)
    if is_one_of(text, after, HYPHENS):
        after = joined_from(text, after + 1)
    return not is_word_character(text, after)


def trigger_may_begin(text, at):
    """One that begins with an apostrophe is an ending, as in "a'u"."""
    if text[at] in APOSTROPHES:
        return is_word_character(text, joined_before(text, at))
    return may_begin(text, at)


def triggered_places(text, folded, origins, triggers):
    """Returns, for each mutation that has triggers, the places in `folded` that are straight after one."""
    places = {name: set() for trigger in triggers for name in trigger.causes}
    for trigger in triggers:
        spaced = drop_spaces_after_hyphens(trigger.spelling + " ")
        at = folded.find(spaced)
        while at >= 0:
            start, end = origins[at], origins[at + len(trigger.spelling) - 1] + 1
            if trigger_may_begin(text, start) and may_end(text, end):
                first = last = at + len(spaced)
                while is_one_of(folded, last, OPENERS):
                    last += 1
                for name in trigger.causes:
                    places[name].update(range(first, last + 1))
            at = folded.find(spaced, at + 1)
    return places


def find_occurrences(text, forms, triggers=()):
    """Scans the text for each form in turn. The result is leftmost first, then longest, then unmutated.

    `triggers` are the forms that `expand_triggers` returned.
    """
    text = with_joiners(text)
    folded, origins = fold_text(text)
    places = triggered_places(text, folded, origins, triggers)

    def counts(form, at):
        if not places or not form.mutations:
            return True
        return any(name not in places or at in places[name] for name in form.mutations)

    def is_wrong_case(form, at):
        written = (text[origins[at + word.start] : origins[at + word.end - 1] + 1] for word in form.acronyms)
        return any(has_small_letter(trim_and_fold_gaps(word)) for word in written)

    found = []
    for index, form in enumerate(forms):
        at = folded.find(form.spelling)
        while at >= 0:
            start, end = origins[at], origins[at + len(form.spelling) - 1] + 1
            if may_begin(text, start) and may_end(text, end) and not is_wrong_case(form, at) and counts(form, at):
                found.append(Occurrence(start, end, index))
            at = folded.find(form.spelling, at + 1)
    return sorted(found, key=lambda each: (each.start, -each.end, bool(forms[each.form].mutations), each.form))


def leftmost_longest(occurrences):
    """Returns the positions of the ones to mark, in a list that `find_occurrences` returned."""
    marked, free_from = [], 0
    for position, occurrence in enumerate(occurrences):
        if occurrence.start >= free_from:
            marked.append(position)
            free_from = occurrence.end
    return marked
