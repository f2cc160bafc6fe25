// Decides whether two descriptions name the same merchant. A pending purchase usually has the
// terminal's short wording, and its final entry a longer one with a branch or a town.
//
// This file reads names and compares their words. merchant_search.stet finds the names that match,
// and is all that the worker calls. merchant_rule.stet has the plain rule that it's checked
// against.
part merchant_rule, merchant_search

import text_search
import unicode

// Words that banks and payment processors add, and that say nothing about the merchant.
const filler: Set<Text> = Set.of([
  "and", "auth", "card", "checkcard", "co", "com", "debit", "inc", "llc", "ltd", "payment",
  "paypal", "pending", "pos", "pp", "purchase", "sq", "store", "sumup", "the", "tst", "visa", "www",
  "zettle",
])

// A name of this many letters may have been cut off in the middle of a word.
const shortest_cut_name = 10

// A number with fewer digits than this may be a name, as in 76 or 99 RANCH.
const shortest_reference = 4

// A first word with fewer letters than this is a name of its own: CVS isn't short for CANVAS.
const shortest_first_abbreviation = 4

// Hindi often leaves out this dot, so it's ignored like an accent.
const nukta = '\u{93c}'

// The words of a description that tell merchants apart, in lower case and without accents. One that
// has none, such as PAYPAL, is known by its exact `spelling`, unless it's blank.
type Name { words: List<Text>, spelling: Text? = none }

fn Name.new(description: Str) -> Name {
  words = words_in(description).filter(word => not filler.has(word))
  if words.is_empty() and not description.is_blank() {
    return Name { words, spelling: description }
  }

  start = words.find_where(word => not is_reference(word)) else return Name { words }

  // Branch and reference numbers come and go. But the first word stays even if it has a digit, or
  // 76 OAKLAND would be known only by its town.
  Name { words: [words[start]] + words[start + 1..].filter(word => digit_count(word) == 0) }
}

fn words_in(description: Str) -> List<Text> {
  // Some letters and their marks can be written in two ways.
  chars = unicode.nfc(text_search.fold(description)).char_list()
  var spaced = ""
  for at, c in chars {
    is_in_date = c == '/' and [at - 1, at + 1].all(beside => chars.get(beside) is some('0'..='9'))
    if c is '\'' | '’' or c == nukta or is_in_date { continue }
    spaced.push_char(if unicode.is_letter(c) or c.is_digit() or is_mark(c) { c } else { ' ' })
  }

  spaced.words().map(word => "{word}")
}

// Whether it's a mark of one of the scripts that write vowels and tones that way.
fn is_mark(c: Char) -> Bool {
  unicode.category(c) is :nonspacing_mark | :spacing_mark
    and unicode.script(c) is :devanagari | :bengali | :gurmukhi | :gujarati | :oriya | :tamil
      | :telugu | :kannada | :malayalam | :sinhala | :thaana | :tibetan | :thai | :lao | :myanmar
      | :khmer
}

// Whether it's a number that a bank may put before the name, such as 01/05 or XX4411.
fn is_reference(word: Str) -> Bool {
  digit_count(word) >= shortest_reference and word.bytes.all(byte => byte.is_digit() or byte == 'x')
}

fn digit_count(word: Str) -> Int { word.bytes.count(byte => byte.is_digit()) }

// `position` is where both words are in their names.
fn stands_for(short: Str, word: Str, position: Size) -> Bool {
  (position > 0 or short.bytes.count(byte => byte.is_letter()) >= shortest_first_abbreviation)
    and abbreviates(short, word)
}

// Ignores the spaces, so that WAL-MART begins WALMART SUPERCENTER.
fn begins_by_letters(short: [Text], long: [Text]) -> Bool {
  letters = short.join("")
  var begun = ""
  for word in long {
    begun.add(word)
    if begun.size < letters.size { continue }

    // A word that's cut off has lost more than its last marks.
    lost = begun.strip_prefix(letters) else return false
    return lost.is_empty()
      or (letter_count(letters) >= shortest_cut_name and letter_count(lost) > 0)
  }

  false
}

fn letter_count(letters: Str) -> Int { letters.char_list().count(c => not is_mark(c)) }

const vowels = ascii_set("aeiou")

// Whether `short` is `word` without its later vowels, as AMZN is, and perhaps without one
// consonant, as MKT is.
fn abbreviates(short: Str, word: Str) -> Bool {
  if short.size < 3 or not word.is_ascii() or word.get(0) != short[0] { return false }

  kept = short.bytes[1..]
  all = word.bytes[1..].filter(letter => not vowels.has(letter))
  kept == all or any dropped in 0..all.size { kept == all[..dropped] + all[dropped + 1..] }
}
