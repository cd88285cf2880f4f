"""The old term marker.

It expands each term by a table of Welsh initial-letter changes, scans the text once for each form,
and keeps the leftmost-longest occurrences. It knows nothing of weights. Positions count characters.
"""

import re
import unicodedata
from collections import namedtuple

Mutation = namedtuple("Mutation", "name initial becomes")

# `term` is a position in the list of terms, and `mutation` is a name, or None for the term itself.
Form = namedtuple("Form", "spelling term mutation is_acronym")

# `form` is a position in the list of forms.
Occurrence = namedtuple("Occurrence", "start end form")

# Each of these is one letter in Welsh, so a change for c doesn't apply to "chwaraeon".
DIGRAPHS = ("ch", "dd", "ff", "ng", "ll", "ph", "rh", "th")
CAPITAL_DIGRAPH = re.compile("|".join(map(str.title, DIGRAPHS)))

# Any other character is part of a word. These are listed, and not looked up in unicodedata, so that
# the marking doesn't depend on Python's version of Unicode.
SEPARATOR = re.compile(
    "[\x00-/:-@\\[-`{-\xa9\xab\xac\xae-\xb4\xb6-\xb9\xbb-\xbf\xd7\xf7\u02bc"
    "\u2000-\u2070\u2074-\u207e\u20a0-\u20cf\u2122\u2190-\u2bff"
    "\u3000-\u3003\ue000-\uf8ff\ufe0e\ufe0f\U0001f000-\U0001faff]"
)

# These hold every Latin letter that has two cases in Unicode 14.
LATIN = re.compile(
    "[\x00-\u02af\u1d79-\u1d8e\u1e00-\u1eff\u212a\u212b\u2132\u214e\u2183\u2184\u2c60-\u2c7f"
    "\ua722-\ua7ca\ua7d0\ua7d1\ua7d6-\ua7d9\ua7f5\ua7f6\uab53\uff21-\uff5a]"
)
HYPHENS = "-\u2010\u2011"
APOSTROPHES = "'\u2018\u2019\u02bc"
SOFT_HYPHEN = "\xad"

# Joiners, direction marks and the like, which neither join words nor separate them.
INVISIBLES = (
    "\u061c\u180e\u200c\u200d\u200e\u200f\u202a\u202b\u202c\u202d\u202e\ufeff"
    + "".join(map(chr, range(0x2060, 0x2070)))
)
SPACES = " \t\xa0\u202f" + "".join(map(chr, range(0x2000, 0x200B)))
BLANKS = INVISIBLES + SPACES

# Nobody can see these at either end of a term.
PADDING = BLANKS + SOFT_HYPHEN + "\n\v\f\r\x85\u1680\u200b\u2028\u2029\u205f\u3000"

# One line break, with any blanks around it.
WRAP = re.compile(f"[{BLANKS}]*(?:\r\n?|\n)[{BLANKS}]*")

SPACES_OR_CHARACTER = re.compile(f"([{SPACES}\r\n]+)|.", re.DOTALL)


def fold_character(character):
    if character in HYPHENS:
        return "-"
    if character in APOSTROPHES:
        return "'"

    # There's no one small letter for İ, and "i" would lose its accent.
    has_case = character.isascii() or (LATIN.match(character) and character != "İ")
    return character.lower() if has_case else character


def fold(text):
    """Returns the text as it's compared, and where in `text` each of its characters began.

    A run of white space becomes one space, or a line break if it has a blank line in it.
    """
    folded, origins = [], []
    for match in SPACES_OR_CHARACTER.finditer(text):
        if run := match[1]:
            line_breaks = run.count("\n") + run.count("\r") - run.count("\r\n")
            folded.append("\n" if line_breaks > 1 else " ")
        else:
            folded.append(fold_character(match[0]))
        origins.append(match.start())
    return "".join(folded), origins + [len(text)]


def decomposed(text):
    """Folds a term or a letter, with its accents apart, so that a change for a applies to â."""
    return fold(unicodedata.normalize("NFD", text.strip(PADDING)))[0]


def composed(spelling):
    """Joins a spelling's accents to their letters, as `fold` leaves them in a text."""
    return unicodedata.normalize("NFC", spelling).replace("i\u0307", "İ")


def mutated(spelling, initial, becomes):
    """Returns the spelling with its initial letter changed, or None if the change doesn't apply."""
    splits_digraph = len(initial) == 1 and spelling.startswith(DIGRAPHS)
    if splits_digraph or not spelling.startswith(initial):
        return None
    changed = becomes + spelling[len(initial) :]

    # A change that drops a letter can't drop the whole first word.
    has_first_word = any(is_word_character(changed, at) for at in range(len(becomes) + 1))
    return changed if has_first_word else None


def with_whole_capitals(text):
    """Writes "RhAG" as "RHAG", since Rh is one capital letter."""
    return CAPITAL_DIGRAPH.sub(lambda match: match[0].upper(), text)


def has_small_letter(text):
    return any(unicodedata.category(each) == "Ll" for each in LATIN.findall(with_whole_capitals(text)))


def expand(terms, mutations):
    """Returns every form of every term, in the order of the terms and then of the mutations."""
    changes = [(name, decomposed(initial), decomposed(becomes)) for name, initial, becomes in mutations]
    forms = []
    for index, term in enumerate(terms):
        plain = decomposed(term)
        is_acronym = with_whole_capitals(term).isupper() and not has_small_letter(term)
        variants = [(plain, None)]
        if not is_acronym:
            variants += [(mutated(plain, initial, becomes), name) for name, initial, becomes in changes]

        # A text may write an accented letter as one character or as two.
        spellings = {}
        for spelling, name in variants:
            if spelling:
                spellings.setdefault(composed(spelling), name)
                spellings.setdefault(spelling, name)

        # The term itself may be written in neither way.
        if not term.isascii():
            spellings.setdefault(fold(term.strip(PADDING))[0], None)
        forms += [Form(spelling, index, name, is_acronym) for spelling, name in spellings.items()]
    return forms


def is_word_character(text, at):
    return 0 <= at < len(text) and not SEPARATOR.match(text, at) and text[at] not in INVISIBLES


def is_one_of(text, at, characters):
    return 0 <= at < len(text) and text[at] in characters


def skip_back(text, at, characters):
    while is_one_of(text, at - 1, characters):
        at -= 1
    return at


def visible_before(text, at):
    return skip_back(text, at, INVISIBLES) - 1


def last_before(text, at):
    """If a line ends with a hyphen, the next line counts as coming straight after it."""
    start = skip_back(text, at, BLANKS + "\r\n")
    is_wrapped = is_one_of(text, start - 1, HYPHENS + SOFT_HYPHEN) and WRAP.fullmatch(text, start, at)
    return start - 1 if is_wrapped else visible_before(text, at)


def next_from(text, at):
    if is_one_of(text, at - 1, HYPHENS + SOFT_HYPHEN) and (wrap := WRAP.match(text, at)):
        return wrap.end()
    while is_one_of(text, at, INVISIBLES):
        at += 1
    return at


def may_begin(text, at):
    last = last_before(text, at)
    if is_one_of(text, last, HYPHENS + APOSTROPHES):
        last = visible_before(text, last)
    return not is_word_character(text, last)


def may_end(text, at):
    """An apostrophe may follow a term, as in "Cymru'n"."""
    after = next_from(text, at)
    if is_one_of(text, after, HYPHENS):
        after = next_from(text, after + 1)
    return not is_word_character(text, after)


def find_occurrences(text, forms):
    """Scans the text for each form in turn. The result is leftmost first, and then longest first."""
    folded, origins = fold(text)
    found = []
    for index, form in enumerate(forms):
        at = folded.find(form.spelling)
        while at >= 0:
            start, end = origins[at], origins[at + len(form.spelling)]
            is_wrong_case = form.is_acronym and has_small_letter(text[start:end])
            if may_begin(text, start) and may_end(text, end) and not is_wrong_case:
                found.append(Occurrence(start, end, index))
            at = folded.find(form.spelling, at + 1)
    return sorted(found, key=lambda occurrence: (occurrence.start, -occurrence.end, occurrence.form))


def leftmost_longest(occurrences):
    """Returns the positions of the ones to mark, in a list that `find_occurrences` returned."""
    marked, free_from = [], 0
    for position, occurrence in enumerate(occurrences):
        if occurrence.start >= free_from:
            marked.append(position)
            free_from = occurrence.end
    return marked
