// Splits a comment into the words that the classifier counts.
import unicode

fn is_part_of_word(char: Char) -> Bool {
  unicode.is_letter(char)
    or unicode.is_digit(char)
    or unicode.category(char) is :nonspacing_mark | :spacing_mark
}

// Returns the runs of letters and digits, in lower case. Apostrophes are dropped, so that "can't"
// and "cant" are one word.
pub fn split(text: Str) -> List<Text> {
  plain = unicode.name_key(text).replace("'", "").replace("’", "")
  var found = List<Text>()
  for part in unicode.split_where(plain, char => not is_part_of_word(char)) {
    if not part.is_empty() { found.push(part) }
  }

  found
}

expect split("Charged TWICE, twice! (order #42)") == ["charged", "twice", "twice", "order", "42"]
expect split("can't can’t cant") == ["cant", "cant", "cant"]
expect split("CAFÉ cafe\u{301}") == ["café", "café"]
expect split("नमस्ते दुनिया") == ["नमस्ते", "दुनिया"]
expect split(" ?! 👍\n").is_empty()
