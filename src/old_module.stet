// The old Python module, legacy/term_marker.py. old_module.py answers this port by calling it.
import ./forms { Form, TriggerForm }
import ./tables { Mutation, Trigger }

// Positions count characters, and `form` is a position in the list of forms.
pub data Occurrence { start: Size, end: Size, form: Size }

pub data OldScan {
  occurrences: List<Occurrence>,  // in the order of `candidates.precedes`
  marked: List<Size>,             // the positions in that list of those that it marks
}

pub port OldModule {
  expand(terms: [Text], mutations: [Mutation]) readonly -> List<Form>
  expand_triggers(triggers: [Trigger]) readonly -> List<TriggerForm>
  scan(text: Str, forms: [Form], triggers: [TriggerForm]) readonly -> OldScan
}
