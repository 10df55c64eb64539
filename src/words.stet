// Finds the words that an instruction quotes.
import unicode
import ./markup { Span }

// Every place where the phrase stands as whole words, in order. Places may overlap.
pub fn find_all(text: Str, phrase: Str) -> List<Span> {
  require phrase.size > 0

  var spans = List<Span>(), start = 0
  while text.bytes[start..].find_bytes(phrase.bytes) is some(skipped) {
    from = start + skipped
    to = from + phrase.size
    if not splits_word(text, from) and not splits_word(text, to) { spans.push(Span { from, to }) }
    start = from + 1
  }

  spans
}

// A number such as 5,000 or 2.5 is one word, and so are non-resident and 5-101.
pub fn splits_word(text: Str, at: Size) -> Bool {
  var before = text[..at], after = text[at..]
  left = before.next_back() else return false
  right = after.next_char() else return false
  (is_word_char(left) and is_word_char(right))
    or is_number_separator(text, at - 1)
    or is_number_separator(text, at)
    or is_joining_hyphen(text, before.size)
    or is_joining_hyphen(text, at)
}

// An accent may be a character of its own, which Unicode calls a mark.
fn is_word_char(char: Char) -> Bool {
  unicode.is_letter(char) or unicode.is_digit(char) or unicode.category(char).label.starts_with("M")
}

fn is_number_separator(text: Str, at: Int) -> Bool {
  text.get(at) is some('.' | ',')
    and text.get(at - 1) is some('0'..='9')
    and text.get(at + 1) is some('0'..='9')
}

fn is_joining_hyphen(text: Str, at: Size) -> Bool {
  var before = text[..at], after = text[at..]
  if after.next_char() is not some('-' | '\u{2010}' | '\u{2011}') { return false }
  left = before.next_back() else return false
  right = after.next_char() else return false
  is_word_char(left) and is_word_char(right)
}
