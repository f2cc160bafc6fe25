// Finds the names that match in two lists of any length, without comparing every pair.
part of merchant

// Positions in two lists of descriptions. Each of these on the left matches each on the right.
pub data Block { left: List<Size>, right: List<Size> }

// Each pair of descriptions whose names match is in just one of the blocks. There's a block for
// each name that begins others, so a busy merchant's pairs are never listed one by one.
pub fn matching_blocks(left: [Text], right: [Text]) -> List<Block> {
  claim never uses Name.matches

  if left.is_empty() or right.is_empty() { return [] }
  (lefts, rights) = (distinct_names(left), distinct_names(right))

  var blocks = List<Block>()
  for spelling, positions in lefts.by_spelling {
    if rights.by_spelling.get(spelling) is some(alike) {
      blocks.push(Block { left: positions, right: alike })
    }
  }

  begun_by_left = beginnings(lefts.worded, rights.worded)
  for short, longs in begun_by_left {
    blocks.push(Block {
      left: lefts.worded[short].positions,
      right: longs.keys().flat_map(long => rights.worded[long].positions),
    })
  }

  for short, longs in beginnings(rights.worded, lefts.worded) {
    // Names that begin each other already have a block.
    unseen = longs.keys().filter(long => begun_by_left.get(long)?.has(short) != true)
    if unseen.is_empty() { continue }
    blocks.push(Block {
      left: unseen.flat_map(long => lefts.worded[long].positions),
      right: rights.worded[short].positions,
    })
  }

  blocks
}

// The names in a list of descriptions, each once, with the positions of those that have it.
type DistinctNames { worded: List<WordedName>, by_spelling: Map<Text, List<Size>> }
type WordedName { words: List<Text>, positions: List<Size> }

fn distinct_names(descriptions: [Text]) -> DistinctNames {
  var by_words = Map<List<Text>, List<Size>>(), by_spelling = Map<Text, List<Size>>()
  for at, description in descriptions {
    name = Name(description)
    if name.spelling is some(spelling) { by_spelling.get_or_insert(spelling, []).push(at) }
    if not name.words.is_empty() { by_words.get_or_insert(name.words, []).push(at) }
  }

  DistinctNames {
    worded: by_words.map((words, positions) => WordedName { words, positions }),
    by_spelling,
  }
}

// For each short name that begins any, the long ones that it begins. Both are given by position.
type Beginnings = Map<Size, Set<Size>>

fn beginnings(shorts: [WordedName], longs: [WordedName]) -> Beginnings {
  var found = Beginnings()
  add_beginnings_by_words(edit found, shorts, longs)
  add_beginnings_by_letters(edit found, shorts, longs)
  found
}

// Positions of names whose first `word_count` words are alike.
type Branch { shorts: List<Size>, longs: List<Size>, word_count: Size }

// Splits both lists by their first words, then the parts that are alike by their second, and so on.
fn add_beginnings_by_words(edit found: Beginnings, shorts: [WordedName], longs: [WordedName]) {
  var branches: List<Branch> = [
    Branch { shorts: all_of(shorts), longs: all_of(longs), word_count: 0 },
  ]
  while branches.pop() is some(branch) {
    next = branch.word_count
    for short in branch.shorts {
      if shorts[short].words.size == next { found.get_or_insert(short, Set()).extend(branch.longs) }
    }

    (by_short_word, by_long_word) =
      (by_word(shorts, branch.shorts, next), by_word(longs, branch.longs, next))
    for word, with_word in by_short_word {
      for alike in shortenings_among(by_long_word, word, next) + [word] {
        with_alike = by_long_word.get(alike) else continue
        branches.push(Branch { shorts: with_word, longs: with_alike, word_count: next + 1 })
      }
    }

    for word, with_word in by_long_word {
      for alike in shortenings_among(by_short_word, word, next) {
        branches.push(Branch {
          shorts: by_short_word[alike],
          longs: with_word,
          word_count: next + 1,
        })
      }
    }
  }
}

fn all_of(names: [WordedName]) -> List<Size> { List.filled_by(names.size, at => at) }

// Groups some of the names by their word at `position`, and leaves out those that are too short.
fn by_word(names: [WordedName], chosen: [Size], position: Size) -> Map<Text, List<Size>> {
  chosen.filter(at => position < names[at].words.size).group_by(at => names[at].words[position])
}

// Returns the other words among these keys that stand for `word`. It looks up each form that
// `abbreviates` allows.
fn shortenings_among(words: Map<Text, List<Size>>, word: Str, position: Size) -> List<Text> {
  if words.is_empty() or not word.is_ascii() { return [] }
  var outline = ""
  for at, c in word.char_list() {
    if at == 0 or not vowels.has(word[at]) { outline.push_char(c) }
  }

  var found = List<Text>()
  for dropped in 1..=outline.size {
    short = outline[..dropped] + outline[min(dropped + 1, outline.size)..]
    if words.has(short) and short != word and stands_for(short, word, position) {
      found.push_unique(short)
    }
  }

  found
}

// Once they're sorted, the names that start with the same letters are next to each other.
fn add_beginnings_by_letters(edit found: Beginnings, shorts: [WordedName], longs: [WordedName]) {
  sorted = all_of(longs).map(long => (longs[long].words.join(""), long)).sorted()
  for short, name in shorts {
    letters = name.words.join("")
    for (spelling, long) in sorted[sorted.partition_point(item => item.0 < letters)..] {
      if not spelling.starts_with(letters) { break }
      if begins_by_letters(name.words, longs[long].words) {
        found.get_or_insert(short, Set()).add(long)
      }
    }
  }
}
