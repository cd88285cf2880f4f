// A text with its terms chosen. The claims on Marking hold for all that the command prints.
import unicode
import ./annotations { Annotation }
import ./candidates {
  Candidate, are_apart, is_candidate, is_in_order, is_marking, weight_of, wins_ties,
}
import ./glossary { Glossary }
import ./lead_ins
import ./reading { has_nothing_between, is_inside_word, is_layout, line_ends }
import ./scanner { Match }
import ./selection
import ./triggers { Places, Triggers, is_form_allowed_meets_spec, triggers_of_form_are_found }
import ./words

pub type Marking {
  pub readonly glossary: Glossary,
  pub readonly triggers: Triggers,
  pub readonly text: List<Char>,
  places: Places,
  pub readonly found: List<Candidate>,
  pub readonly left_out: List<Candidate>,
  pub readonly marks: List<Candidate>,
}
  // **What was found is every occurrence of every form,** and nothing else.
  claim every each: Candidate {
    @found.has(each) == is_occurrence(@text, @glossary, @triggers, each)
  }
  claim is_in_order(@found)

  // What was left out is just what lacked a trigger.
  claim every each: Candidate {
    @left_out.has(each) == (is_candidate(@text, @glossary, each) and not @found.has(each))
  }

  claim is_in_order(@left_out)
  claim @triggers.are_places_in(@places, @text)

  // **No two marks overlap,** and each is an occurrence.
  claim is_marking(@marks, @found)

  // **No mark begins inside a word,** or ends inside one.
  claim every mark in @marks {
    mark.end <= @text.size and words.may_begin(@text, mark.start) and words.may_end(@text, mark.end)
  }

  // The same from a reader's side, whatever `may_begin` takes a word to be.
  claim every mark in @marks { not is_inside_word(@text, mark.start) }

  // A mark runs from one visible character to another.
  claim every mark in @marks {
    not is_layout(@text[mark.start]) and not is_layout(@text[mark.end - 1])
  }

  // **No other choice weighs more.**
  claim every other: List<Candidate> {
    if are_apart(other)
        and every mark in other { is_occurrence(@text, @glossary, @triggers, mark) } {
      weight_of(other) <= weight_of(@marks)
    }
  }

  // A tie goes to the leftmost, then the longest, then an unmutated one, and then the first listed.
  claim wins_ties(@marks, @found)

// The text has this form in this place, with any trigger that it needs.
spec fn is_occurrence(
  text: [Char],
  glossary: Glossary,
  triggers: Triggers,
  each: Candidate,
) -> Bool {
  is_candidate(text, glossary, each)
    and triggers.is_form_allowed_spec(text, glossary.forms[each.form], each.start)
}

pub fn Marking.new(source: Str, take glossary: Glossary, take triggers: Triggers) -> Marking {
  claim result.text == source.char_list()
  claim result.glossary == glossary and result.triggers == triggers

  text = source.char_list()
  places = triggers.places_in(text)
  (found, left_out) = triggers.sift(places, glossary.forms, candidates.find(text, glossary))
  prove every each: Candidate {
    found.has(each) == is_occurrence(text, glossary, triggers, each)
  } by {
    if glossary.forms.get(each.form) is some(form) {
      is_form_allowed_meets_spec(triggers, places, text, form, each.start)
    }
  }

  marks = selection.heaviest(found)
  prove every mark in marks { not is_inside_word(text, mark.start) } by {
    words.never_begins_inside(text, mark.start)
  }

  Marking { glossary, triggers, text, places, found, left_out, marks }
}

// The first of the mutations that give a form to count in its place, if any does.
pub fn Marking.mutation_of(self, each: Candidate) -> Text? {
  require each.form < @glossary.forms.size
  spec given = @glossary.forms[each.form].mutations
  claim if result is some(name) {
    any at in 0..given.size {
      given[at] == name and every i in 0..=at {
        @triggers.is_mutation_allowed_spec(@text, given[i], each.start) == (i == at)
      }
    }
  } else {
    every name in given {
      not @triggers.is_mutation_allowed_spec(@text, name, each.start)
    }
  }

  claim never panics

  names = @glossary.forms[each.form].mutations
  names.first_where(name => @triggers.is_mutation_allowed(@places, name, each.start))
}

// Where the mark at this position in `marks` is printed from, if it takes in its trigger.
fn Marking.start_with_trigger(self, at: Size) -> Size {
  require at < @marks.size
  claim @is_start_with_trigger(at, result)
  claim result <= @marks[at].start and words.may_begin(@text, result)

  mark = @marks[at]
  form = @glossary.forms[mark.form]
  if not @triggers.is_trigger_needed(form) { return mark.start }
  proof triggers_of_form_are_found(@triggers, @places, @text, form, mark.start)

  // Even for its trigger, a mark can't overlap another or begin inside a word.
  free_from = if at == 0 { 0 } else { @marks[at - 1].end }
  free = @triggers.triggers_of_form(@places, form, mark.start).filter(trigger => {
    trigger.start >= free_from and not words.is_ending(@text, trigger.start)
  })

  prove every trigger: Match { free.has(trigger) == @may_take_in(at, trigger) }
  free.min_by(trigger => trigger.start)?.start else mark.start
}

// The mark begins at the longest trigger that it may take in, or at its form if there's none.
spec fn Marking.is_start_with_trigger(self, at: Int, start: Int) -> Bool {
  require 0 <= at < @marks.size

  if any trigger: Match { @may_take_in(at, trigger) } {
    (any trigger: Match { @may_take_in(at, trigger) and start == trigger.start })
      and every trigger: Match {
        if @may_take_in(at, trigger) { start <= trigger.start }
      }
  } else {
    start == @marks[at].start
  }
}

// The mark's form needs a trigger and has this one, which begins a word after every earlier mark.
spec fn Marking.may_take_in(self, at: Int, trigger: Match) -> Bool {
  require 0 <= at < @marks.size

  form = @glossary.forms[@marks[at].form]
  @triggers.is_trigger_needed_spec(form)
    and @triggers.is_trigger_of_form(@text, trigger, form, @marks[at].start)
    and words.may_begin(@text, trigger.start)
    and every i in 0..at { @marks[i].end <= trigger.start }
}

// The output is the text with braces around just the chosen marks, each labeled with its term.
pub spec fn Marking.is_shown_by(self, output: [Char], include_triggers: Bool) -> Bool {
  shown = annotations.marks_in(output)
  annotations.strips_to(output, @text) and shown.size == @marks.size and every at, mark in @marks {
    shown[at].end == mark.end
      and shown[at].label == @glossary.term_of(mark.form).label().char_list()
      and if include_triggers {
        @is_start_with_trigger(at, shown[at].start)
      } else {
        shown[at].start == mark.start
      }
  }
}

// What must never be printed, whatever was chosen: other line breaks than the text's, or marks that
// overlap, begin inside a word, or have layout at either end.
pub spec fn is_harmless(output: [Char], text: [Char]) -> Bool {
  shown = annotations.marks_in(output)
  annotations.strips_to(output, text)
    and line_ends(output) == line_ends(text)
    and every j, mark in shown {
      0 <= mark.start < mark.end <= text.size
        and not is_inside_word(text, mark.start)
        and not is_layout(text[mark.start])
        and not is_layout(text[mark.end - 1])
        and every i in 0..j { shown[i].end <= mark.start }
    }
}

pub fn Marking.annotated(self, include_triggers: Bool = false) -> Text {
  claim @is_shown_by(result.char_list(), include_triggers)
  claim is_harmless(result.char_list(), @text)
  claim never panics

  labels = @glossary.terms.map(term => term.label())
  labeled = List.filled_by(@marks.size, at => {
    mark = @marks[at]
    start = if include_triggers { @start_with_trigger(at) } else { mark.start }
    Annotation { start, end: mark.end, label: labels[@glossary.forms[mark.form].term] }
  })

  prove every mark in labeled { not is_inside_word(@text, mark.start) } by {
    words.never_begins_inside(@text, mark.start)
  }

  Text.from_chars(annotations.annotate(@text, labeled))
}

pub fn unannotated(annotated: Str) -> Text {
  claim if succeeds {
    annotations.strips_to(annotated.char_list(), result.char_list())
  }

  claim every source: Text {
    if annotations.strips_to(annotated.char_list(), source.char_list()) {
      succeeds and result == source
    }
  }

  chars = annotations.strip(annotated.char_list())
  text = Text.from_chars(chars)
  prove every source: Text {
    if source.char_list() == chars { text == source }
  } by {
    unicode.utf8_round_trips_text(source)
  }

  text
}

// **Removing the annotations restores the text,** byte for byte.
pub proof fn text_is_restored(
  source: Str,
  glossary: Glossary,
  triggers: Triggers,
  include_triggers: Bool,
) {
  claim if Marking(source, glossary, triggers) returns marking {
    if marking.annotated(include_triggers) returns annotated { unannotated(annotated) == source }
  }
}

// **Words are never marked as a mutated form if they're also an unmutated occurrence of a term
// that's at least as heavy,** whether or not they're counted with a trigger that the mark takes in.
pub proof fn own_spelling_is_kept(marking: Marking, include_triggers: Bool, own: Candidate) {
  spec forms = marking.glossary.forms
  spec shown = annotations.marks_in(marking.annotated(include_triggers).char_list())

  require is_candidate(marking.text, marking.glossary, own)
  require forms[own.form].mutations.is_empty()

  claim every at, mark in marking.marks {
    if shown[at].start <= own.start <= mark.start and own.end == mark.end {
      forms[mark.form].mutations.is_empty() or mark.weight > own.weight
    }
  } by {
    if mark.is_mutated {
      candidates.rival_is_lighter(marking.found, marking.marks, at, own)
    }
  }
}

pub proof fn triggers_do_no_harm(marking: Marking) {
  spec forms = marking.glossary.forms

  // **A form that needs a trigger is never marked without one.**
  claim every mark in marking.marks {
    if marking.triggers.is_trigger_needed_spec(forms[mark.form]) {
      marking.triggers.reader_sees_trigger(marking.text, forms[mark.form], mark.start)
    }
  } by {
    prove every end: Size {
      if lead_ins.is_straight_after(marking.text, end, mark.start) {
        has_nothing_between(marking.text, end, mark.start)
      }
    } by {
      lead_ins.nothing_comes_between(marking.text, end, mark.start)
    }
  }

  // **Triggers take no other occurrence away.**
  claim every each: Candidate {
    if is_candidate(marking.text, marking.glossary, each) {
      marking.found.has(each) or marking.triggers.is_trigger_needed_spec(forms[each.form])
    }
  }
}

pub proof fn including_triggers_does_no_harm(marking: Marking) {
  spec plain = annotations.marks_in(marking.annotated().char_list())
  spec widened = annotations.marks_in(marking.annotated(include_triggers: true).char_list())

  // **The same terms are marked, and each mark still holds its form and ends where it did.**
  claim widened.size == plain.size and every at, mark in plain {
    widened[at].label == mark.label
      and widened[at].start <= mark.start
      and widened[at].end == mark.end
  }

  // **The mark of a form that needs no trigger doesn't change.**
  claim every at, mark in marking.marks {
    marking.triggers.is_trigger_needed_spec(marking.glossary.forms[mark.form])
      or widened[at] == plain[at]
  }
}
