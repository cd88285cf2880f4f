// The words that cause mutations, and where in a text they let a mutated form count.
import ./candidates { Candidate, is_in_order }
import ./forms { Form, TriggerForm }
import ./lead_ins
import ./old_module { OldModule }
import ./reading
import ./scanner { Match }
import ./tables { Trigger }
import ./words

pub type Triggers {
  pub readonly named: Set<Text>,  // the mutations that need a trigger
  pub readonly forms: List<TriggerForm>,
}

pub fn Triggers.new(rows: [Trigger]) -> Triggers {
  claim every name: Text {
    result.named.has(name) == any row in rows { row.mutation == name }
  }

  Triggers { named: Set.of(rows.map(row => row.mutation)), forms: OldModule.expand_triggers(rows) }
}

// The form is the term itself, or one of the mutations that give it counts here.
pub spec fn Triggers.allow(self, text: [Char], form: Form, start: Size) -> Bool {
  opaque

  form.mutations.is_empty() or any name in form.mutations { @allow_mutation(text, name, start) }
}

pub spec fn Triggers.allow_mutation(self, text: [Char], name: Text, start: Size) -> Bool {
  not @named.has(name) or any trigger: Match {
    @has_at(text, name, trigger) and lead_ins.is_straight_after(text, trigger.end, start)
  }
}

// The text has this trigger here, and it causes the named mutation.
pub spec fn Triggers.has_at(self, text: [Char], name: Text, trigger: Match) -> Bool {
  scanner.is_match(text, @forms, trigger) and @forms[trigger.form].causes.has(name)
}

// Each place that's straight after any triggers, with those triggers.
pub type Places = Map<Size, List<Match>>

pub fn Triggers.places_in(self, text: [Char]) -> Places {
  claim @are_places(result, text)
  claim never panics

  var places: Places = Map()
  if @forms.is_empty() { return places }

  found = scanner.scan(text, @forms)
  for at, trigger in found {
    invariant every each: Match {
      every start: Size {
        triggers_before(places, start).has(each)
          == (found[..at].has(each) and lead_ins.is_straight_after(text, each.end, start))
      }
    }

    add_trigger(edit places, lead_ins.starts_after(text, trigger.end), trigger)
  }

  places
}

fn add_trigger(edit places: Places, starts: [Size], trigger: Match) {
  claim every each: Match {
    every start: Size {
      triggers_before(places, start).has(each)
        == (triggers_before(old places, start).has(each) or (starts.has(start) and each == trigger))
    }
  }

  for start in starts { places.get_or_insert(start, []).push(trigger) }
}

fn triggers_before(places: Places, start: Size) -> [Match] { places.get(start) else [] }

// Returns the candidates that count, and then those that are left out.
pub fn Triggers.sift(
  self,
  places: Places,
  forms: [Form],
  all: [Candidate],
) -> (List<Candidate>, List<Candidate>) {
  proved require @are_own(places)
  proved require is_in_order(all) and every each in all { each.form < forms.size }
  claim is_in_order(result.0) and is_in_order(result.1)
  claim every each: Candidate {
    result.0.has(each) == (all.has(each) and @counts(places, forms[each.form], each.start))
      and result.1.has(each) == (all.has(each) and not result.0.has(each))
  }

  var kept = List<Candidate>(), left_out = List<Candidate>()
  for each in all {
    if @counts(places, forms[each.form], each.start) {
      kept.push(each)
    } else {
      left_out.push(each)
    }
  }

  (kept, left_out)
}

fn Triggers.counts(self, places: Places, form: Form, start: Size) -> Bool {
  proved require @are_own(places)
  claim result
    == (form.mutations.is_empty() or any name in form.mutations { @is_caused(places, name, start) })
  claim never panics

  form.mutations.is_empty() or form.mutations.any(name => @is_caused(places, name, start))
}

pub fn Triggers.is_caused(self, places: Places, name: Text, start: Size) -> Bool {
  proved require @are_own(places)
  claim never panics

  not @named.has(name) or triggers_before(places, start).any(trigger => @causes(trigger, name))
}

// The triggers straight before a place that cause one of a form's mutations.
pub fn Triggers.causes_of(self, places: Places, form: Form, start: Size) -> List<Match> {
  proved require @are_own(places)
  claim never panics

  triggers_before(places, start)
    .filter(trigger => form.mutations.any(name => @causes(trigger, name)))
}

fn Triggers.causes(self, trigger: Match, name: Text) -> Bool {
  @forms[trigger.form].causes.has(name)
}

// Each trigger is a form in this glossary.
pub spec fn Triggers.are_own(self, places: Places) -> Bool {
  every start: Size {
    every trigger in triggers_before(places, start) { trigger.form < @forms.size }
  }
}

pub spec fn Triggers.are_places(self, places: Places, text: [Char]) -> Bool {
  @are_own(places) and every trigger: Match {
    every start: Size {
      triggers_before(places, start).has(trigger)
        == (scanner.is_match(text, @forms, trigger)
          and lead_ins.is_straight_after(text, trigger.end, start))
    }
  }
}

// Looking a form up in the places gives the answer that the text does.
pub proof fn places_say_what_counts(
  triggers: Triggers,
  places: Places,
  text: [Char],
  form: Form,
  start: Size,
) {
  require text.size <= Size.max_items() and triggers.are_places(places, text)
  claim triggers.counts(places, form, start) == triggers.allow(text, form, start)

  prove every name in form.mutations {
    triggers.is_caused(places, name, start) == triggers.allow_mutation(text, name, start)
  }
}

// The text has this trigger straight before this place, and it causes one of the form's mutations.
pub spec fn Triggers.is_cause(self, text: [Char], trigger: Match, form: Form, start: Size) -> Bool {
  opaque

  lead_ins.is_straight_after(text, trigger.end, start)
    and any name in form.mutations { @has_at(text, name, trigger) }
}

// `causes_of` finds just the triggers that the text has for a form.
pub proof fn causes_are_found(
  triggers: Triggers,
  places: Places,
  text: [Char],
  form: Form,
  start: Size,
) {
  require text.size <= Size.max_items() and triggers.are_places(places, text)
  claim every each: Match {
    triggers.causes_of(places, form, start).has(each) == triggers.is_cause(text, each, form, start)
  }

  // Just the endings begin inside a word.
  claim every each: Match {
    if triggers.is_cause(text, each, form, start) {
      each.start < start and words.may_begin(text, each.start) != words.is_ending(text, each.start)
    }
  }
}

pub fn Triggers.is_one_needed(self, form: Form) -> Bool {
  claim result == @are_needed_by(form)

  not form.mutations.is_empty() and form.mutations.all(name => @named.has(name))
}

// Only mutations give this form, and the table names them all.
pub spec fn Triggers.are_needed_by(self, form: Form) -> Bool {
  form.mutations.size > 0 and every name in form.mutations { @named.has(name) }
}

// The last thing that a reader sees before this place is a trigger of one of the form's mutations.
pub spec fn Triggers.lead_to(self, text: [Char], form: Form, start: Size) -> Bool {
  any name in form.mutations {
    any trigger: Match {
      @has_at(text, name, trigger) and reading.has_nothing_between(text, trigger.end, start)
    }
  }
}
