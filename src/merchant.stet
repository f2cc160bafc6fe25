// Decides whether two descriptions name the same merchant. A pending purchase usually has the
// terminal's short wording, and its final entry a longer one with a branch or a town.
import text_search
import unicode

// Words that banks and payment processors add, and that say nothing about the merchant.
const filler: Set<Text> = Set.of([
  "and", "auth", "card", "checkcard", "co", "com", "debit", "inc", "llc", "ltd", "payment",
  "paypal", "pending", "pos", "pp", "purchase", "sq", "store", "sumup", "the", "tst", "visa", "www",
  "zettle",
])

// A name of this many letters may have been cut off in the middle of a word.
const shortest_cut_name = 10

// The words of a description that tell merchants apart, in lower case and without accents.
pub type Name { words: List<Text> }

pub fn Name.new(description: Str) -> Name {
  var spaced = ""
  for c in text_search.fold(description).chars {
    if c is '\'' | '’' { continue }
    spaced.push_char(if unicode.is_letter(c) or c.is_digit() { c } else { ' ' })
  }

  words: List<Text> = spaced.words().filter(word => not filler.has(word)).map(word => "{word}")

  // Branch and reference numbers come and go, but some merchants have only a number for a name.
  unnumbered = words.filter(word => not word.bytes.any(byte => byte.is_digit()))
  Name { words: if unnumbered.is_empty() { words } else { unnumbered } }
}

// The whole of one name has to begin the other. A shared first word isn't enough, or Blue Bottle
// would be Blue Apron. A description with no words of its own matches nothing.
pub fn Name.matches(self, other: Name) -> Bool {
  begins(@words, other.words) or begins(other.words, @words)
}

fn begins(short: [Text], long: [Text]) -> Bool {
  // A busy card compares many pairs, and the first letter rules out most without joining words.
  if short.is_empty() or long.is_empty() or short[0].get(0) != long[0].get(0) { return false }
  begins_by_words(short, long) or begins_by_letters(short, long)
}

fn begins_by_words(short: [Text], long: [Text]) -> Bool {
  short.size <= long.size and every at, word in short {
    word == long[at] or abbreviates(word, long[at]) or abbreviates(long[at], word)
  }
}

// Ignores the spaces, so that WAL-MART begins WALMART SUPERCENTER.
fn begins_by_letters(short: [Text], long: [Text]) -> Bool {
  letters = short.join("")
  if letters.char_count() >= shortest_cut_name { return long.join("").starts_with(letters) }
  any count in 1..=long.size { long[..count].join("") == letters }
}

const vowels = ascii_set("aeiou")

// Whether `short` is `word` without its later vowels, as AMZN is, and perhaps without one
// consonant, as MKT is.
fn abbreviates(short: Str, word: Str) -> Bool {
  if short.size < 3 or not word.is_ascii() or word.get(0) != short[0] { return false }

  kept = short.bytes[1..]
  all = word.bytes[1..].filter(letter => not vowels.has(letter))
  kept == all or any dropped in 0..all.size { kept == all[..dropped] + all[dropped + 1..] }
}
