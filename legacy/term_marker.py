"""The old term marker.

It expands each term by a table of Welsh initial-letter changes, scans the text once for each form,
leaves out those that lack a trigger, and keeps the leftmost-longest occurrences. It knows nothing of
weights. Positions count characters.
"""

import re
import unicodedata
from collections import namedtuple

Mutation = namedtuple("Mutation", "name initial becomes")
Trigger = namedtuple("Trigger", "mutation word")

# `term` is a position in the list of terms. `mutations` names each change that gives it this
# spelling, and is empty for the term itself. `acronyms` has a Span for each word of the spelling
# that only matches in capitals.
Form = namedtuple("Form", "spelling term mutations acronyms")
Span = namedtuple("Span", "start end")

# `causes` names each mutation that a trigger with this spelling causes in the next word.
TriggerForm = namedtuple("TriggerForm", "spelling causes")

# `form` is a position in the list of forms.
Occurrence = namedtuple("Occurrence", "start end form")

# Each of these is one letter in Welsh, so a change for c doesn't apply to "chwaraeon".
DIGRAPHS = ("ch", "dd", "ff", "ng", "ll", "ph", "rh", "th")
CAPITAL_DIGRAPH = re.compile("|".join(map(str.title, DIGRAPHS)))

# Any other character is part of a word. These are listed, and not looked up in unicodedata, so that
# the marking doesn't depend on Python's version of Unicode.
SEPARATOR = re.compile(
    "[\x00-/:-@\\[-`{-\xa9\xab\xac\xae-\xb4\xb6-\xb9\xbb-\xbf\xd7\xf7\u02bc"
    "\u2000-\u2070\u2074-\u207e\u20a0-\u20cf\u2122\u2190-\u2bff"
    "\u3000-\u3003\ue000-\uf8ff\ufe0e\ufe0f\U0001f000-\U0001faff]"
)

# These hold every Latin letter that has two cases in Unicode 14.
LATIN = re.compile(
    "[\x00-\u02af\u1d79-\u1d8e\u1e00-\u1eff\u212a\u212b\u2132\u214e\u2183\u2184\u2c60-\u2c7f"
    "\ua722-\ua7ca\ua7d0\ua7d1\ua7d6-\ua7d9\ua7f5\ua7f6\uab53\uff21-\uff5a]"
)
HYPHENS = "-\x1e\u2010\u2011"
APOSTROPHES = "'\u2018\u2019\u02bc"
OPENERS = "\"\u201c([" + APOSTROPHES
SOFT_HYPHENS = "\xad\x1f"

# Soft hyphens, joiners, direction marks and the like, which neither join words nor separate them.
INVISIBLES = (
    SOFT_HYPHENS + "\u061c\u180e\u200c\u200d\u200e\u200f\u202a\u202b\u202c\u202d\u202e\ufeff"
    + "".join(map(chr, range(0x2060, 0x2070)))
)
SPACES = " \t\xa0\u202f" + "".join(map(chr, range(0x2000, 0x200C)))
LINE_ENDS = "\n\r\v\f\u2028"
UNSEEN = INVISIBLES + SPACES + LINE_ENDS

# Nobody can see these at either end of a term.
PADDING = UNSEEN + "\x85\u1680\u2029\u205f\u3000"

# A form feed is part of any line break that it follows.
LINE_BREAK = re.compile(f"(?:\r\n|[{LINE_ENDS}])\f*")

# A gap is all that's between one visible character and the next.
GAP = re.compile(f"[{UNSEEN}]+")
GAP_OR_CHARACTER = re.compile(f"({GAP.pattern})|.", re.DOTALL)
SOFT_START = re.compile(f"[{INVISIBLES}]*[{SOFT_HYPHENS}]")

AFTER_HYPHEN = re.compile(f"[{HYPHENS}][{INVISIBLES}\u200b]+")

# A word of a tidied term, and what `fold_gap` has left after it.
WORD = re.compile("([^ \n]+)([ \n]?)")


def with_joiners(text):
    """Puts a joiner for each zero-width space that's straight after a hyphen, so no position changes."""
    if "\u200b" not in text:
        return text
    return AFTER_HYPHEN.sub(lambda match: match[0].replace("\u200b", "\u2060"), text)


def fold_gap(gap):
    """A gap becomes one space, or a line break if it has a blank line in it.

    It becomes nothing if it has no white space, or if a soft hyphen ends a line in it.
    """
    if gap == " ":
        return gap
    line_breaks = len(LINE_BREAK.findall(gap))
    if line_breaks > 1:
        return "\n"
    return "" if not gap.strip(INVISIBLES) or (line_breaks and SOFT_START.match(gap)) else " "


def fold_character(character):
    if character in HYPHENS:
        return "-"
    if character in APOSTROPHES:
        return "'"

    # There's no one small letter for İ, and "i" would lose its accent.
    has_case = character.isascii() or (LATIN.match(character) and character != "İ")
    return character.lower() if has_case else character


def fold(text):
    """Returns the text as it's compared, and where in `text` each of its characters began."""
    folded, origins = [], []
    for match in GAP_OR_CHARACTER.finditer(text):
        character = fold_gap(match[0]) if match[1] else fold_character(match[0])
        if character and not (character == " " and folded[-1:] == ["-"]):
            folded.append(character)
            origins.append(match.start())
    return "".join(folded), origins


def tidied(cell):
    """Returns a term or a letter as a reader sees it, with single spaces between its words."""
    return GAP.sub(lambda match: fold_gap(match[0]), with_joiners(cell).strip(PADDING))


def fold_characters(text):
    return "".join(map(fold_character, text))


def decomposed(text):
    """Folds a term or a letter, with its accents apart, so that a change for a applies to â."""
    return fold_characters(unicodedata.normalize("NFD", text))


def composed(spelling):
    """Joins a spelling's accents to their letters, as `fold` leaves them in a text."""
    return unicodedata.normalize("NFC", spelling).replace("i\u0307", "İ")


def mutated(spelling, initial, becomes):
    """Returns the spelling with its initial letter changed, or None if the change doesn't apply."""
    splits_digraph = len(initial) == 1 and spelling.startswith(DIGRAPHS)
    if splits_digraph or not spelling.startswith(initial):
        return None
    changed = becomes + spelling[len(initial) :]

    # A change that drops a letter can't drop the whole first word.
    has_first_word = any(is_word_character(changed, at) for at in range(len(becomes) + 1))
    return changed if has_first_word else None


def with_whole_capitals(text):
    """Writes "RhAG" as "RHAG", since Rh is one capital letter."""
    return CAPITAL_DIGRAPH.sub(lambda match: match[0].upper(), text)


def has_small_letter(text):
    return any(unicodedata.category(each) == "Ll" for each in LATIN.findall(with_whole_capitals(text)))


def is_in_capitals(text):
    return with_whole_capitals(text).isupper() and not has_small_letter(text)


def acronym_flags(term):
    """Says of each word whether it only matches in capitals."""
    words = [word for word, _ in WORD.findall(term)]
    if is_in_capitals(term):
        return [True] * len(words)
    return [sum(map(str.isupper, word)) > 1 and is_in_capitals(word) for word in words]


def as_compared(spelling):
    """A space after a hyphen doesn't count, as in `fold`."""
    return spelling.replace("- ", "-")


def acronym_spans(spelling, flags):
    """Returns where the flagged words are in `as_compared(spelling)`."""
    if not any(flags):
        return []
    spans, start = [], 0
    for word, space in WORD.findall(spelling):
        spans.append(Span(start, start + len(word)))
        start += len(as_compared(word + space))

    # These are paired from the last, since a change could put a word in front.
    return [span for span, flag in zip(reversed(spans), reversed(flags)) if flag]


def own_spellings(term):
    """A text may write an accented letter as one character or as two, or just as the term is listed."""
    plain = decomposed(term)
    return [plain] if term.isascii() else [composed(plain), plain, fold_characters(term)]


def expand(terms, mutations):
    """Returns every form of every term, in the order of the terms and then of the mutations."""
    changes = [
        (name, decomposed(tidied(initial)), decomposed(tidied(becomes))) for name, initial, becomes in mutations
    ]
    forms = []
    for index, term in enumerate(map(tidied, terms)):
        plain = decomposed(term)
        flags = acronym_flags(term)
        variants = [(spelling, None) for spelling in own_spellings(term)]
        if not any(flags[:1]):
            for name, initial, becomes in changes:
                if changed := mutated(plain, initial, becomes):
                    variants += [(composed(changed), name), (changed, name)]

        by_spelling = {}
        for written, name in variants:
            spelling = as_compared(written)
            form = by_spelling.get(spelling)
            if not form:
                by_spelling[spelling] = Form(spelling, index, [name] if name else [], acronym_spans(written, flags))
            elif form.mutations and name not in form.mutations:
                form.mutations.append(name)
        forms += by_spelling.values()
    return forms


def expand_triggers(triggers):
    """Returns a TriggerForm for each spelling of a trigger."""
    by_spelling = {}
    for name, word in triggers:
        for spelling in own_spellings(tidied(word)):
            form = by_spelling.setdefault(spelling, TriggerForm(spelling, []))
            if name not in form.causes:
                form.causes.append(name)
    return list(by_spelling.values())


def is_word_character(text, at):
    return 0 <= at < len(text) and not SEPARATOR.match(text, at)


def is_one_of(text, at, characters):
    return 0 <= at < len(text) and text[at] in characters


def is_bridged(text, start, end):
    """A word goes on over a gap that folds to nothing, or that wraps a line after a hyphen."""
    if start == end:
        return True
    gap = text[start:end]
    return not fold_gap(gap) or (is_one_of(text, start - 1, HYPHENS) and len(LINE_BREAK.findall(gap)) == 1)


def joined_before(text, at):
    """Returns the position of the visible character before a place, or -1 if the gap there ends a word."""
    start = at
    while is_one_of(text, start - 1, UNSEEN):
        start -= 1
    return start - 1 if is_bridged(text, start, at) else -1


def joined_from(text, at):
    """The same for the visible character after a place."""
    end = gap.end() if (gap := GAP.match(text, at)) else at
    return end if is_bridged(text, at, end) else -1


def may_begin(text, at):
    last = joined_before(text, at)
    if is_one_of(text, last, HYPHENS + APOSTROPHES):
        last = joined_before(text, last)
    return not is_word_character(text, last)


def may_end(text, at):
    """An apostrophe may follow a term, as in "Cymru'n"."""
    after = joined_from(text, at)
    if is_one_of(text, after, HYPHENS):
        after = joined_from(text, after + 1)
    return not is_word_character(text, after)


def trigger_may_begin(text, at):
    """One that begins with an apostrophe is an ending, as in "a'u"."""
    if text[at] in APOSTROPHES:
        return is_word_character(text, joined_before(text, at))
    return may_begin(text, at)


def triggered_places(text, folded, origins, triggers):
    """Returns, for each mutation that has triggers, the places in `folded` that are straight after one."""
    places = {name: set() for trigger in triggers for name in trigger.causes}
    for trigger in triggers:
        spaced = as_compared(trigger.spelling + " ")
        at = folded.find(spaced)
        while at >= 0:
            start, end = origins[at], origins[at + len(trigger.spelling) - 1] + 1
            if trigger_may_begin(text, start) and may_end(text, end):
                first = last = at + len(spaced)
                while is_one_of(folded, last, OPENERS):
                    last += 1
                for name in trigger.causes:
                    places[name].update(range(first, last + 1))
            at = folded.find(spaced, at + 1)
    return places


def find_occurrences(text, forms, triggers=()):
    """Scans the text for each form in turn. The result is leftmost first, then longest, then unmutated.

    `triggers` are the forms that `expand_triggers` returned.
    """
    text = with_joiners(text)
    folded, origins = fold(text)
    places = triggered_places(text, folded, origins, triggers)

    def counts(form, at):
        if not places or not form.mutations:
            return True
        return any(name not in places or at in places[name] for name in form.mutations)

    def is_wrong_case(form, at):
        written = (text[origins[at + word.start] : origins[at + word.end - 1] + 1] for word in form.acronyms)
        return any(has_small_letter(tidied(word)) for word in written)

    found = []
    for index, form in enumerate(forms):
        at = folded.find(form.spelling)
        while at >= 0:
            start, end = origins[at], origins[at + len(form.spelling) - 1] + 1
            if may_begin(text, start) and may_end(text, end) and not is_wrong_case(form, at) and counts(form, at):
                found.append(Occurrence(start, end, index))
            at = folded.find(form.spelling, at + 1)
    return sorted(found, key=lambda each: (each.start, -each.end, bool(forms[each.form].mutations), each.form))


def leftmost_longest(occurrences):
    """Returns the positions of the ones to mark, in a list that `find_occurrences` returned."""
    marked, free_from = [], 0
    for position, occurrence in enumerate(occurrences):
        if occurrence.start >= free_from:
            marked.append(position)
            free_from = occurrence.end
    return marked
