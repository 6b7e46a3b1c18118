// Splits a comment into the words that the classifier counts.
import unicode

fn is_mark(char: Char) -> Bool { unicode.category(char) is :nonspacing_mark | :spacing_mark }

fn is_part_of_word(char: Char) -> Bool {
  unicode.is_letter(char) or unicode.is_digit(char) or is_mark(char)
}

// Returns the runs of letters and digits, with their marks, in lower case. Apostrophes are dropped,
// so that "can't" and "cant" are one word.
pub fn split(text: Str) -> List<Text> {
  plain = unicode.name_key(text).replace("'", "").replace("’", "")
  var found = List<Text>()
  for part in unicode.split_where(plain, char => not is_part_of_word(char)) {
    // A mark belongs to the character before it, which at the start of a run may be an emoji.
    (_, word) = unicode.split_prefix_where(part, is_mark)
    if not word.is_empty() { found.push(word) }
  }

  found
}

expect split("Charged TWICE, twice! (order #42)") == ["charged", "twice", "twice", "order", "42"]
expect split("can't can’t cant") == ["cant", "cant", "cant"]
expect split("CAFÉ cafe\u{301}") == ["café", "café"]
expect split("नमस्ते दुनिया") == ["नमस्ते", "दुनिया"]
expect split(" ?! 👍\n").is_empty()

test "whatever isn't a letter or a digit adds no word, and changes none that follows it" {
  for code in 0..=0x10ffff {
    char = Char.of(u32(code)) else continue
    if unicode.category(char) is :unassigned | :private_use { continue }

    // The case is folded first, and one Greek mark folds to a letter.
    folded = unicode.name_key("{char}")
    if folded.char_list().any(each => unicode.is_letter(each) or unicode.is_digit(each)) {
      continue
    }

    expect (code, split("{char} ❤{char}{char}late")) == (code, ["late"])
  }
}
