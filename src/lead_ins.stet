// What may stand between a trigger and the form that it leads to.
import ./characters { is_apostrophe, is_hyphen, is_latin, is_seen }
import ./folding { fold_at, fold_char, folded }
import ./gaps { follows_hyphen, splits_gap }
import ./reading

// Between a trigger's end and this start there's what a space in a term would match, and then any
// opening quotation marks and brackets.
pub spec fn is_straight_after(text: [Char], end: Int, start: Int) -> Bool {
  opaque

  0 <= end <= start < text.size and is_seen(text[start]) and is_lead_in(text, end, start)
}

spec fn is_lead_in(text: [Char], end: Int, start: Int) -> Bool {
  require 0 <= end <= start <= text.size

  between = folded(text, end, start)
  if end > 0 and is_hyphen(text[end - 1]) { return between.all(is_opener) }
  between.first() == ' ' and between[1..].all(is_opener)
}

fn is_opener(char: Char) -> Bool { char is '"' | '“' | '(' | '[' or is_apostrophe(char) }

// There may be several, since a form can itself begin with an apostrophe or a bracket.
pub fn starts_after(text: [Char], end: Size) -> List<Size> {
  proved require end <= text.size and not splits_gap(text, end)
  claim every start: Size { result.has(start) == is_straight_after(text, end, start) }
  claim never panics

  var starts = List<Size>(), at = end, is_spaced = follows_hyphen(text, end)
  while at < text.size {
    invariant is_spaced == is_lead_in(text, end, at)
    invariant is_spaced or folded(text, end, at).is_empty()
    invariant every start: Size {
      starts.has(start) == (start < at and is_straight_after(text, end, start))
    }

    if is_spaced and is_seen(text[at]) { starts.push(at) }
    (counted, next) = fold_at(text, at)
    if counted is some(char) {
      if not (if is_spaced { is_opener(char) } else { char == ' ' }) {
        prove every start in next..text.size { not is_lead_in(text, end, start) } by {
          stays_cut_off(text, end, next, start)
        }

        break
      }

      is_spaced = true
    }

    at = next
  }

  starts
}

// Once something has cut a trigger off, nothing that follows can mend that.
proof fn stays_cut_off(text: [Char], end: Size, cut: Size, start: Size) {
  require end <= cut <= start <= text.size
  require not folded(text, end, cut).is_empty() and not is_lead_in(text, end, cut)
  decreases start
  claim not folded(text, end, start).is_empty() and not is_lead_in(text, end, start)

  if cut < start { stays_cut_off(text, end, cut, start - 1) }
}

// No word can stand between a trigger and its form.
pub proof fn nothing_comes_between(text: [Char], end: Size, start: Size) {
  require is_straight_after(text, end, start)
  claim reading.has_nothing_between(text, end, start)

  // Any other character would have cut the trigger off.
  prove every at in end..start { not is_seen(text[at]) or is_opener(text[at]) } by {
    if is_seen(text[at]) and not is_opener(text[at]) {
      if is_latin(text[at]) { case_makes_no_opener(u16(Int(text[at]))) }
      stays_cut_off(text, end, at + 1, start)  // Nothing after it can mend that.
    }
  }
}

// This takes a code, since there are few enough of those for the prover to try each.
proof fn case_makes_no_opener(code: u16) {
  claim if Char.of(code) is some(char) and is_seen(char) and not is_opener(char) {
    fold_char(char) != ' ' and not is_opener(fold_char(char))
  }
}
