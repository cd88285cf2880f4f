// The words that cause mutations, and where in a text they let a mutated form count.
//
// Most rules are here twice. A spec function says the rule of the text itself, for the claims, and
// the code below it looks the answer up in that text's Places. `x_spec` always goes with `x`.
import ./candidates { Candidate, is_in_order }
import ./forms { Form, TriggerForm }
import ./lead_ins
import ./old_module { OldModule }
import ./reading
import ./scanner { Match }
import ./tables { Trigger }
import ./words

pub type Triggers {
  pub readonly named: Set<Text>,  // the mutations that need a trigger
  pub readonly forms: List<TriggerForm>,
}

pub fn Triggers.new(rows: [Trigger]) -> Triggers {
  claim every name: Text {
    result.named.has(name) == any row in rows { row.mutation == name }
  }

  Triggers { named: Set.of(rows.map(row => row.mutation)), forms: OldModule.expand_triggers(rows) }
}

fn Triggers.causes(self, trigger: Match, name: Text) -> Bool {
  @forms[trigger.form].causes.has(name)
}

// **Where a text's triggers are**

// Each place that's straight after any triggers, with those triggers.
pub type Places = Map<Size, List<Match>>

pub spec fn Triggers.are_places_in(self, places: Places, text: [Char]) -> Bool {
  @are_own_matches(places) and every trigger: Match {
    every start: Size {
      triggers_before(places, start).has(trigger)
        == (scanner.is_match(text, @forms, trigger)
          and lead_ins.is_straight_after(text, trigger.end, start))
    }
  }
}

// Each trigger in the places is a match of one of these forms.
pub spec fn Triggers.are_own_matches(self, places: Places) -> Bool {
  every start: Size {
    every trigger in triggers_before(places, start) { trigger.form < @forms.size }
  }
}

pub fn Triggers.places_in(self, text: [Char]) -> Places {
  claim @are_places_in(result, text)
  claim never panics

  var places: Places = Map()
  if @forms.is_empty() { return places }

  found = scanner.scan(text, @forms)
  for at, trigger in found {
    invariant every each: Match {
      every start: Size {
        triggers_before(places, start).has(each)
          == (found[..at].has(each) and lead_ins.is_straight_after(text, each.end, start))
      }
    }

    add_trigger(edit places, lead_ins.starts_after(text, trigger.end), trigger)
  }

  places
}

fn add_trigger(edit places: Places, starts: [Size], trigger: Match) {
  claim every each: Match {
    every start: Size {
      triggers_before(places, start).has(each)
        == (triggers_before(old places, start).has(each) or (starts.has(start) and each == trigger))
    }
  }

  for start in starts { places.get_or_insert(start, []).push(trigger) }
}

fn triggers_before(places: Places, start: Size) -> [Match] { places.get(start) else [] }

// **Which forms count**

// Only mutations give this form, and the table names them all.
pub spec fn Triggers.is_trigger_needed_spec(self, form: Form) -> Bool {
  form.mutations.size > 0 and every name in form.mutations { @named.has(name) }
}

pub fn Triggers.is_trigger_needed(self, form: Form) -> Bool {
  claim result == @is_trigger_needed_spec(form)

  not form.mutations.is_empty() and form.mutations.all(name => @named.has(name))
}

// The mutation needs no trigger, or this place is straight after one of its triggers.
pub spec fn Triggers.is_mutation_allowed_spec(self, text: [Char], name: Text, start: Size) -> Bool {
  not @named.has(name) or any trigger: Match {
    @is_trigger_of_mutation(text, name, trigger)
      and lead_ins.is_straight_after(text, trigger.end, start)
  }
}

pub fn Triggers.is_mutation_allowed(self, places: Places, name: Text, start: Size) -> Bool {
  proved require @are_own_matches(places)
  claim never panics

  not @named.has(name) or triggers_before(places, start).any(trigger => @causes(trigger, name))
}

// The form is the term itself, or one of the mutations that give it is allowed here.
pub spec fn Triggers.is_form_allowed_spec(self, text: [Char], form: Form, start: Size) -> Bool {
  opaque

  form.mutations.is_empty()
    or any name in form.mutations { @is_mutation_allowed_spec(text, name, start) }
}

fn Triggers.is_form_allowed(self, places: Places, form: Form, start: Size) -> Bool {
  proved require @are_own_matches(places)
  claim result
    == (form.mutations.is_empty()
      or any name in form.mutations { @is_mutation_allowed(places, name, start) })
  claim never panics

  form.mutations.is_empty() or form.mutations.any(name => @is_mutation_allowed(places, name, start))
}

// Looking a form up in the places gives the answer that the text does.
pub proof fn is_form_allowed_meets_spec(
  triggers: Triggers,
  places: Places,
  text: [Char],
  form: Form,
  start: Size,
) {
  require text.size <= Size.max_items() and triggers.are_places_in(places, text)
  claim triggers.is_form_allowed(places, form, start)
    == triggers.is_form_allowed_spec(text, form, start)

  prove every name in form.mutations {
    triggers.is_mutation_allowed(places, name, start)
      == triggers.is_mutation_allowed_spec(text, name, start)
  }
}

// Returns the candidates that count, and then those that are left out.
pub fn Triggers.sift(
  self,
  places: Places,
  forms: [Form],
  take all: List<Candidate>,
) -> (List<Candidate>, List<Candidate>) {
  proved require @are_own_matches(places)
  proved require is_in_order(all) and every each in all { each.form < forms.size }
  claim is_in_order(result.0) and is_in_order(result.1)
  claim every each: Candidate {
    result.0.has(each) == (all.has(each) and @is_form_allowed(places, forms[each.form], each.start))
      and result.1.has(each) == (all.has(each) and not result.0.has(each))
  }

  if @named.is_empty() { return (all, []) }

  var kept = List<Candidate>(), left_out = List<Candidate>()
  for each in all {
    if @is_form_allowed(places, forms[each.form], each.start) {
      kept.push(each)
    } else {
      left_out.push(each)
    }
  }

  (kept, left_out)
}

// **Which triggers a form has**

// The text has this trigger here, and it causes the named mutation.
pub spec fn Triggers.is_trigger_of_mutation(
  self,
  text: [Char],
  name: Text,
  trigger: Match,
) -> Bool {
  scanner.is_match(text, @forms, trigger) and @forms[trigger.form].causes.has(name)
}

// The text has this trigger straight before this place, and it causes one of the form's mutations.
pub spec fn Triggers.is_trigger_of_form(
  self,
  text: [Char],
  trigger: Match,
  form: Form,
  start: Size,
) -> Bool {
  opaque

  lead_ins.is_straight_after(text, trigger.end, start)
    and any name in form.mutations { @is_trigger_of_mutation(text, name, trigger) }
}

// Lists those that meet `is_trigger_of_form`.
pub fn Triggers.triggers_of_form(self, places: Places, form: Form, start: Size) -> List<Match> {
  proved require @are_own_matches(places)
  claim never panics

  triggers_before(places, start)
    .filter(trigger => form.mutations.any(name => @causes(trigger, name)))
}

// `triggers_of_form` finds just the triggers that the text has for a form.
pub proof fn triggers_of_form_are_found(
  triggers: Triggers,
  places: Places,
  text: [Char],
  form: Form,
  start: Size,
) {
  require text.size <= Size.max_items() and triggers.are_places_in(places, text)
  claim every each: Match {
    triggers.triggers_of_form(places, form, start).has(each)
      == triggers.is_trigger_of_form(text, each, form, start)
  }

  // Just the endings begin inside a word.
  claim every each: Match {
    if triggers.is_trigger_of_form(text, each, form, start) {
      each.start < start and words.may_begin(text, each.start) != words.is_ending(text, each.start)
    }
  }
}

// The last thing that a reader sees before this place is a trigger of one of the form's mutations.
pub spec fn Triggers.reader_sees_trigger(self, text: [Char], form: Form, start: Size) -> Bool {
  any name in form.mutations {
    any trigger: Match {
      @is_trigger_of_mutation(text, name, trigger)
        and reading.has_nothing_between(text, trigger.end, start)
    }
  }
}
