// The plain rule for whether two names are one merchant's. The worker never runs it. It's here for
// the proof below, and for the tests, which check the search by trying this on every pair. So it
// should stay obvious, and the search mustn't come to use it.
part of merchant

// The whole of one name has to begin the other. A shared first word isn't enough, or Blue Bottle
// would be Blue Apron.
fn Name.matches(self, other: Name) -> Bool {
  if @spelling is not none { return @spelling == other.spelling }
  begins(@words, other.words) or begins(other.words, @words)
}

// However a merchant is called, the rule recognizes it under that same name.
pub proof fn matches_itself(description: Str) {
  claim description.is_blank() or Name(description).matches(Name(description))
}

fn begins(short: [Text], long: [Text]) -> Bool {
  // The tests try many pairs, and the first letter rules out most without joining words.
  if short.is_empty() or long.is_empty() or short[0].get(0) != long[0].get(0) { return false }
  begins_by_words(short, long) or begins_by_letters(short, long)
}

fn begins_by_words(short: [Text], long: [Text]) -> Bool {
  short.size <= long.size and every at, word in short {
    word == long[at] or stands_for(word, long[at], at) or stands_for(long[at], word, at)
  }
}
