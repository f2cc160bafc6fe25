import random

// This asks the plain rule, which the last tests compare with the worker's search.
fn is_same(first: Str, second: Str) -> Bool { Name(first).matches(Name(second)) }

test "a merchant is recognized in its other wordings" {
  (first, second) = each(
    ("SQ *BLUE BOTTLE", "Blue Bottle Coffee Oakland CA"),
    ("PENDING TST* LUIGIS", "Luigi's Trattoria"),
    ("STARBUCKS STORE 0123", "STARBUCKS #123 SEATTLE"),
    ("AMZN Mktp US*2K4LM", "Amazon.com"),
    ("WHOLE FDS MKT", "Whole Foods Market"),
    ("WAL-MART #12", "WALMART SUPERCENTER"),
    ("CHEESECAKE FACT", "The Cheesecake Factory"),
    ("CAFE ZURICH", "Café Zürich"),
    ("ПЯТЁРОЧКА 77", "Пятёрочка Москва"),
    ("POS 76", "76"),
    ("POS PURCHASE", "POS PURCHASE"),
    ("***", "***"),
    ("CAFE\u{301} RE\u{301}MY", "Cafe Remy"),
    ("\u{95b}ायका", "ज\u{93c}ायका दिल्ली"),
    ("ज\u{93c}ायका", "जायका"),
    ("ক\u{9cb}মল", "ক\u{9c7}\u{9be}মল"),
    ("ก\u{e38}\u{e49}ง", "ก\u{e49}\u{e38}ง"),
    ("अग्रवाल मिष्ठान भ", "अग्रवाल मिष्ठान भंडार"),
  )
  expect is_same(first, second) and is_same(second, first)
}

test "merchants that only look alike are told apart" {
  (first, second) = each(
    ("BLUE BOTTLE", "BLUE APRON"),
    ("UBER TRIP", "UBER EATS"),
    ("SHELL", "SHELLYS DINER"),
    ("BAR", "BARBER"),
    ("ART", "AIRPORT PARKING"),
    ("SKY", "SPARKY'S"),
    ("PAYPAL *ETSY", "PAYPAL *EBAY"),
    ("76", "7611"),
    ("POS PURCHASE", "POS PURCHASE CARD"),
    ("PAYPAL", "PAYPAL *ETSY"),
    ("PAYPAL", "PayPal"),
    ("सीताराम कुमार", "सीताराम कुमारस्वामी"),
    ("", "Cafe"),
    (" \u{a0}", " \u{a0}"),
  )
  expect not is_same(first, second) and not is_same(second, first)
}

test "any two descriptions compare the same both ways" (first: Text, second: Text) {
  expect is_same(first, second) == is_same(second, first)
}

test "a name with a digit in it isn't mistaken for its town" {
  expect not is_same("1PASSWORD TORONTO ON", "241PIZZA TORONTO ON")
  expect not is_same("76 OAKLAND", "OAKLAND ZOO")
  expect is_same("1PASSWORD", "1PASSWORD TORONTO ON")
}

// Each way that a bank might word a purchase in Oakland: as it's made, and with a branch and a
// town.
fn wordings(merchant: Str) -> List<Text> {
  before: [Str] = ["", "POS ", "SQ *", "CHECKCARD 0105 ", "PURCHASE 01/07 ", "DEBIT XX4411 "]
  after: [Str] = ["", " OAKLAND", " #12 OAKLAND CA", " STORE 0456 Oakland", "*2K4LM OAKLAND CA"]
  before.flat_map(start => after.map(end => "{start}{merchant}{end}"))
}

const merchants: List<Text> = [
  "CAFE", "OAKLAND ZOO", "ELEVEN MADISON", "7-ELEVEN", "76", "O2", "3M", "1PASSWORD", "241PIZZA",
  "99 RANCH", "RANCH HOUSE", "24/7 FITNESS", "MOTEL 6", "COSTCO0456", "STARBUCKS0123", "CVS",
  "CANVAS CAFE", "DHL", "DAHLIA FLORIST",
]

test "however two purchases are worded, they match just if they're at the same merchant" {
  (first, second) = (each(merchants), each(merchants))
  others = wordings(second).map(wording => Name(wording))
  for wording in wordings(first) {
    name = Name(wording)
    expect others.all(other => name.matches(other) == (first == second))
  }
}

// Each way to leave characters out of a word, apart from its first.
fn shortenings(word: Str) -> List<Text> {
  var found: List<Text> = [word[..1]]
  for c in word[1..].chars { found += found.map(start => "{start}{c}") }
  found.filter(short => short != word)
}

test "however a name's first word is shortened, under four letters don't stand for it" {
  word = each("CANVAS", "DAHLIA", "AMAZON", "MARKET", "BART", "BAR", "241PIZZA", "B2BOX")
  for short in shortenings(word) {
    if short.bytes.count(byte => byte.is_letter()) >= 4 { continue }
    for (start, end) in [("", ""), ("POS ", ""), ("0105 ", ""), ("", " OAKLAND")] {
      expect not is_same("{start}{short}{end}", "{word} OAKLAND")
      expect not is_same("{start}{word}{end}", "{short} OAKLAND")
    }
  }
}

test "four letters may stand for a first word, and three for a later one" {
  (first, second) = each(("CNVS", "CANVAS CAFE"), ("MRKT", "MARKET"), ("CITY MKT", "CITY MARKET"))
  expect is_same(first, second) and is_same(second, first)
}

// A letter, and the first and last of the code points that have its script's vowel and tone marks.
const scripts: List<(Text, u32, u32)> = [
  ("क", 0x901, 0x903),
  ("क", 0x93e, 0x94d),
  ("ข", 0xe31, 0xe31),
  ("ข", 0xe34, 0xe3a),
  ("ข", 0xe47, 0xe4d),
  ("ক", 0x9be, 0x9c4),
  ("க", 0xbbe, 0xbc2),
  ("ຂ", 0xec8, 0xecb),
]

test "names that differ in one vowel or tone mark are two merchants', wherever it is" {
  ((letter, first, last), letter_count) = (each(scripts), each(1, 3, 9, 10, 12))
  var marks: List<Text> = [""]
  for code in first..=last { marks.push("{Char.of(code) else panic("it's a mark")}") }

  for before in 1..=letter_count {
    names = marks.map(mark => letter.repeat(before) + mark + letter.repeat(letter_count - before))
    for name in names {
      for other in names {
        expect is_same(name, other) == (name == other)
        expect is_same(name, "POS {other} 12 DELHI") == (name == other)
      }
    }
  }
}

// ## The search that the worker uses, against the plain rule

fn expect_search_to_agree(left: [Text], right: [Text]) {
  var found = List<(Int, Int)>(), expected = List<(Int, Int)>()
  for block in matching_blocks(left, right) {
    for first in block.left {
      found += block.right.map(second => (Int(first), Int(second)))
    }
  }

  right_names = right.map(description => Name(description))
  for first, description in left {
    name = Name(description)
    for second, other in right_names {
      if name.matches(other) { expected.push((first, second)) }
    }
  }

  expect found.sorted() == expected
}

// These abbreviate, begin and join up into each other, or come close to it.
const confusable_words: List<Text> = [
  "MARKET", "MRKT", "MKT", "MRK", "RKT", "MARK", "ET", "MARKETS", "MARKETPLACE", "MARKETPLAC",
  "MARKETPLA", "PLACE", "PLC", "AMAZON", "AMZN", "AZN", "COFFEE", "CFF", "76", "0105", "POS",
  "ПЯТЬ", "ПЯ", "ТЬ", "कमल", "कमला", "ा",
]

fn confusable_name(edit rng: random.Rng, variety: Size) -> Text {
  List.filled_by(rng.below(4), _ => confusable_words[rng.below(variety)]).join(" ")
}

test "a search finds each pair of names that match once, and no others" (seed: u64) {
  var rng = random.new(seed)
  for variety in [3, 12, confusable_words.size] {
    left = List.filled_by(rng.below(40), _ => confusable_name(edit rng, variety))
    right = List.filled_by(rng.below(40), _ => confusable_name(edit rng, variety))
    expect_search_to_agree(left, right)
  }
}

test "a search agrees on every way to shorten a word" {
  (start, word) = (each("", "CITY "), each("CANVAS", "AMAZON", "COFFEES", "241PIZZA"))
  names = (shortenings(word) + [word]).map(short => "{start}{short}")
  expect_search_to_agree(names, names.map(name => "{name} OAKLAND"))
}

test "a search agrees on any descriptions" (left: List<Text>, right: List<Text>) {
  expect_search_to_agree(left, left + right)
}
