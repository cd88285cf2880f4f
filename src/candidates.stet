// The places where a term could be marked.
import ./glossary { Weight }

// Positions count characters, and `form` is a position in the glossary's forms.
pub data Candidate { start: Size, end: Size, form: Size, weight: Weight } where start < end
