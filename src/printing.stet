// The one way in which the report and the minutes pass on their text.

// A claim can't name a callback's calls, so the output goes through this.
pub fn emit<E>(text: Str, add: fn([u8]) fails E) { add(text) }
