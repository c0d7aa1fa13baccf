// The word list has a word on each line, as "barnabók<TAB>barna+bók" or just "barna+bók".
import unicode
import ./rows { BadRow }
import ./words { Part, Word }

// A word that's listed again with the same cuts is kept once.
pub fn parse(contents: [u8]) -> List<Word> {
  claim if succeeds { result.all_distinct(word => words.cut_of(word)) }

  var list = List<Word>(), seen = Set<Text>()
  rows.each_row(contents, (_, cells) => {
    // No word is listed twice, since `seen` has the cuts of all that are listed.
    invariant list.all_distinct(listed => words.cut_of(listed))
    invariant every listed in list {
      any cut in seen { cut.bytes == words.cut_of(listed) }
    }

    word = parse_row(cells)
    if seen.add(word.cut()) { list.push(word) }
  })

  list
}

fn parse_row(cells: [Str]) -> Word {
  match cells {
    [cut] => {
      parts = parse_cut(cut)
      checked_word(words.spell(parts), parts)
    }
    [spelling, cut] => checked_word(spelling, parse_cut(cut))
    else => fail BadRow { reason: "expected a word, a tab, and its parts joined by +" }
  }
}

fn parse_cut(cut: Str) -> List<Part> {
  cut.split('+').map(text => words.parse_part(text) else fail BadRow {
    reason: "a part is empty, or has a space, a bracket or a control character",
  })
}

// Fails unless the parts spell the word exactly.
pub fn checked_word(spelling: Str, parts: [Part]) -> Word {
  claim every word: Word {
    if word.spelling == spelling and word.parts == parts { succeeds and result == word }
  }

  if Word.new(spelling, parts) is some(word) { return word }
  if spelling.is_blank() { fail BadRow { reason: "the word has no visible letters" } }
  spelled = words.spell(parts)

  // These two look the same on the screen, so the usual message would be baffling.
  if unicode.nfc(spelled) == unicode.nfc(spelling) {
    fail BadRow { reason: "{spelling} and its parts encode an accent in different ways" }
  }

  fail BadRow { reason: "the parts spell {spelled}, not {spelling}" }
}
