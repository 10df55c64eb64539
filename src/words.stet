// What a word is, and how to find those that an instruction quotes or a rewrite changes.
import unicode
import ./markup { Extent }

pub spec fn holds(text: [u8], extent: Extent, phrase: [u8]) -> Bool {
  extent.to <= text.size and text[extent.from..extent.to] == phrase
}

// True between two of ASCII's letters and digits, which are one word by any rule.
spec fn joins_ascii(text: [u8], at: Int) -> Bool {
  0 < at < text.size and every i in at - 1..=at { text[i] is 'a'..='z' | 'A'..='Z' | '0'..='9' }
}

// True beside a space or at an end of the text, where a word ends by any rule.
spec fn is_plain_break(text: [u8], at: Int) -> Bool {
  at == 0 or at == text.size or text.get(at - 1) is some(' ') or text.get(at) is some(' ')
}

// Every place where the phrase stands as whole words, in order. Places may overlap.
pub fn find_all(text: Str, phrase: Str) -> List<Extent> {
  require phrase.size > 0
  claim every extent in result { holds(text.bytes, extent, phrase.bytes) }
  claim every extent in result {
    not joins_ascii(text.bytes, extent.from) and not joins_ascii(text.bytes, extent.to)
  }

  claim every j in 0..result.size {
    every i in 0..j { result[i].from < result[j].from }
  }

  // To miss a place would be to guess at words that are ambiguous.
  claim every from in 0..=text.size - phrase.size {
    if appears_at(text.bytes, phrase.bytes, from)
        and is_whole(text, Extent { from, to: from + phrase.size }) returns whole {
      result.any(extent => extent.from == from) == whole
    }
  }

  var extents = List<Extent>(), start = 0
  while text.bytes[start..].find_bytes(phrase.bytes) is some(skipped) {
    invariant every earlier in 0..start {
      if appears_at(text.bytes, phrase.bytes, earlier)
          and is_whole(text, Extent { from: earlier, to: earlier + phrase.size }) returns whole {
        extents.any(each => each.from == earlier) == whole
      }
    }

    from = start + skipped
    extent = Extent { from, to: from + phrase.size }
    if is_whole(text, extent) { extents.push(extent) }
    start = from + 1
  }

  extents
}

pub fn is_whole(text: Str, extent: Extent) -> Bool {
  claim if joins_ascii(text.bytes, extent.from) or joins_ascii(text.bytes, extent.to) { not result }
  claim if is_plain_break(text.bytes, extent.from) and is_plain_break(text.bytes, extent.to) {
    result
  }

  not splits_word(text, extent.from) and not splits_word(text, extent.to)
}

// A number such as 5,000, 2.5 or 2½ is one word, and so are non-resident and 5-101.
pub fn splits_word(text: Str, at: Size) -> Bool {
  var before = text[..at], after = text[at..]
  left = before.next_back() else return false
  right = after.next_char() else return false
  (is_word_char(left) and is_word_char(right))
    or is_number_separator(text, at - 1)
    or is_number_separator(text, at)
    or is_joining_hyphen(text, before.size)
    or is_joining_hyphen(text, at)
}

// What lies between two texts' shared start and end, in the old one and in the new.
pub data Difference { struck: Extent, inserted: Extent }

// True if the texts are the same before the difference, and after it.
spec fn Difference.is_between(self, was: [u8], now: [u8]) -> Bool {
  @struck.to <= was.size
    and @inserted.to <= now.size
    and was[..@struck.from] == now[..@inserted.from]
    and was[@struck.to..] == now[@inserted.to..]
}

spec fn cuts_no_ascii_word(text: [u8], extent: Extent) -> Bool {
  not joins_ascii(text, extent.from) and not joins_ascii(text, extent.to)
}

pub fn difference(was: Str, now: Str) -> Difference {
  claim result.is_between(was.bytes, now.bytes)
  claim is_whole(was, result.struck) and is_whole(now, result.inserted)
  claim cuts_no_ascii_word(was.bytes, result.struck)
    and cuts_no_ascii_word(now.bytes, result.inserted)

  // No longer start would do, nor any longer end of what the start leaves.
  spec shorter = min(was.size, now.size)
  claim every size in result.struck.from + 1..=shorter {
    if was.bytes[..size] == now.bytes[..size] { not (can_cut(was, size) and can_cut(now, size)) }
  }

  claim every size in was.size - result.struck.to + 1..=shorter - result.struck.from {
    if was.bytes[was.size - size..] == now.bytes[now.size - size..] {
      not (can_cut(was, was.size - size) and can_cut(now, now.size - size))
    }
  }

  var start = was.bytes.common_prefix(now.bytes).size
  while not (can_cut(was, start) and can_cut(now, start)) { start -= 1 }

  var end = was.bytes[start..].common_suffix(now.bytes[start..]).size
  while not (can_cut(was, was.size - end) and can_cut(now, now.size - end)) { end -= 1 }

  Difference {
    struck: Extent { from: start, to: was.size - end },
    inserted: Extent { from: start, to: now.size - end },
  }
}

fn can_cut(text: Str, at: Size) -> Bool { text.is_boundary(at) and not splits_word(text, at) }

// If the text doesn't end with a word, this is its last character.
pub fn last_word(text: Str) -> Str {
  var before = text
  while before.next_back() is not none and splits_word(text, before.size) {}
  text[before.size..]
}

// Letters, digits and punctuation of ASCII. What's true of other characters is only tested.
pub spec fn is_printed(text: [u8], at: Int) -> Bool { text.get(at) is some('!'..='~') }

pub spec fn prints_nothing(text: [u8], from: Int, to: Int) -> Bool {
  every at in from..to { not is_printed(text, at) }
}

// Where the space at the end of the text begins.
pub fn end_of(text: Str) -> Size {
  claim result <= text.size and prints_nothing(text.bytes, result, text.size)

  unicode.split_suffix_where(text, char => char.is_space()).0.size
}

// An accent may be a character of its own, which Unicode calls a mark.
pub fn is_word_char(char: Char) -> Bool {
  if char is '¼'..='¾' | '⅐'..='⅞' { return true }
  unicode.is_letter(char) or unicode.is_digit(char) or unicode.category(char).label.starts_with("M")
}

// Lists and labels rarely count past xxxix, so "l" and "c" are taken for letters.
pub fn may_be_roman(word: Str) -> Bool { word.trim_chars(ascii_set("ivxIVX")).is_empty() }

fn is_number_separator(text: Str, at: Int) -> Bool {
  text.get(at) is some('.' | ',')
    and text.get(at - 1) is some('0'..='9')
    and text.get(at + 1) is some('0'..='9')
}

pub fn is_hyphen(char: Char) -> Bool { char is '-' | '\u{2010}' | '\u{2011}' }

// This is invisible, and only says where a word may be broken at the end of a line.
const soft_hyphen: Char = '\u{ad}'

fn is_joining_hyphen(text: Str, at: Size) -> Bool {
  var before = text[..at], after = text[at..]
  middle = after.next_char() else return false
  if not is_hyphen(middle) and middle != soft_hyphen { return false }
  left = before.next_back() else return false
  right = after.next_char() else return false
  is_word_char(left) and is_word_char(right)
}
