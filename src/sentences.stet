// Divides text into sentences. A period doesn't always end one, and where it's unclear, as in
// "Acme Inc. The Board", that's recorded so that nobody counts past it.
import unicode
import ./markup { Extent }
import ./words { end_of, is_hyphen, is_printed, is_word_char, last_word, may_be_roman }

// Whether a sentence ends after a word.
pub type Ending =
  | yes
  | no
  | unclear
  | unless_continued  // The period is only sure because the text ends there, as in "the U.S."

// A sentence without the space around it. Only the text's last one can have the ending `:no` or
// `:unless_continued`.
pub data Sentence { extent: Extent, ending: Ending }

// What comes before a stop. A title is always followed by a name, and a prefix is usually
// followed by a number.
type Stem = word | title | prefix | abbreviation

// How the next word begins. No sentence begins with a continuation, such as a small letter.
type Start = capital | number | continuation | other

const titles = word_set("hon messrs mr mrs ms prof")

const prefixes = word_set("""
  art arts c.f.r ch chap fig no nos p par para pp pt sec secs stat subd subsec tit u.s.c vol
  jan feb mar apr jun jul aug sep sept oct nov dec
  """)

const abbreviations = word_set("""
  admin al amend ann app approx assn atty ave bldg blvd bros capt cf cir civ co col comm cong const
  corp crim ct dept dist div dr ed esq est etc ex exec fed ft gen gov govt hwy inc jr lb lbs lt ltd
  mt natl oz proc pub rd reg regs rep res rev sen seq sess sgt sq sr st supp viz vs
  """)

// These are written as an abbreviation might be, but they often end a sentence.
const short_words = word_set("Act City Code Fund Law May June July")

fn word_set(words: Str) -> Set<Text> { Set.of(words.words().map(word => copy word)) }

// True where a stop plainly ends no sentence, as in "Mr. Lee", "Sec. 5" and "Acme Inc. shall".
table goes_on(stem: Stem, next: Start) -> Bool {
  :title                   | _             => true
  :prefix                  | :number       => true
  :prefix or :abbreviation | :continuation => true
  _                        | _             => false
}

// The extents are in order and apart, and leave out nothing that's printed before `end`.
pub spec fn divide(extents: [Extent], text: [u8], end: Int) -> Bool {
  (every extent in extents { extent.from < extent.to <= end })
    and (every j in 0..extents.size {
      every i in 0..j { extents[i].to <= extents[j].from }
    })
    and every at in 0..end {
      if is_printed(text, at) { extents.any(extent => extent.from <= at < extent.to) }
    }
}

pub fn split(text: Str) -> List<Sentence> {
  claim divide(result.map(sentence => sentence.extent), text.bytes, text.size)

  words = word_extents(text)
  quoted = quotations(text)
  var sentences = List<Sentence>(), first = 0
  for at, extent in words {
    invariant first <= at and (at < words.size or first == at)
    invariant divide(
      sentences.map(each => each.extent),
      text.bytes,
      if first < words.size { words[first].from } else { text.size },
    )

    ending = ending_after(text, extent, at == first, words.get(at + 1)?.of(text), quoted)
    if ending is not :no or at == words.size - 1 {
      sentences.push(Sentence { extent: Extent { from: words[first].from, to: extent.to }, ending })
      first = at + 1
    }
  }

  sentences
}

// The whole rule for whether a sentence ends after the word at `extent`. The first answer that fits
// decides. `is_first` says that the word begins a sentence.
fn ending_after(text: Str, extent: Extent, is_first: Bool, next: Str?, quoted: [Extent]) -> Ending {
  word = extent.of(text)
  if may_hide_ending(word, is_last: next is none) { return :unclear }
  stop = stop_of(word, is_first) else return :no
  match next.map(start_of) {
    some(start) if goes_on(stop.stem, start) => :no
    some(:number | :continuation | :other) => :unclear
    some(:capital) if stop.may_abbreviate() => :unclear
    _ if ends_with_item_number(text[..extent.to]) or is_inside(extent.to, quoted) => :unclear

    // These doubts would count if a capitalized word came next.
    none if stop.is_period and (stop.may_abbreviate() or may_hide_ending(word, is_last: false)) =>
      :unless_continued
    else => :yes
  }
}

// The . ? or ! that ends a word, and what comes before it there.
data Stop { is_period: Bool, before: Str, stem: Stem }

fn stop_of(word: Str, is_first: Bool) -> Stop? {
  before = try before_stop(word)
  Stop { is_period: word[before.size] == '.', before, stem: stem_of(before, is_first) }
}

fn Stop.may_abbreviate(self) -> Bool {
  @stem is not :word or (@is_period and ends_with_short_word(@before))
}

fn word_extents(text: Str) -> List<Extent> {
  claim divide(result, text.bytes, text.size)

  var extents = List<Extent>(), from = 0, at = 0
  for char in text.chars {
    invariant from <= at <= text.size and _rest.bytes == text.bytes[at..]
    invariant divide(extents, text.bytes, from)

    if char.is_space() {
      if from < at { extents.push(Extent { from, to: at }) }
      from = at + char.utf8_size()
    }

    at += char.utf8_size()
  }

  if from < at { extents.push(Extent { from, to: at }) }
  extents
}

// Returns none unless the word ends with . ? or !, perhaps inside quotes or brackets.
fn before_stop(word: Str) -> Str? {
  var rest = word
  loop {
    char = try rest.next_back()
    if char is '.' | '?' | '!' { return rest }
    if not is_closing_mark(char) { return none }
  }
}

fn before_period(word: Str) -> Str? {
  stem = try before_stop(word)
  if word[stem.size] == '.' { stem } else { none }
}

fn is_closing_mark(char: Char) -> Bool { char is ')' | ']' | '"' | '\'' | '”' | '’' }

// True if a stop inside the word may end a sentence, as in "due.The" or "due.[1]".
fn may_hide_ending(word: Str, is_last: Bool) -> Bool {
  parts = word.split_in(ascii_set(".?!"))
  any at in 1..parts.size {
    may_end_between(after_opening_marks(parts[at - 1]), parts[at])
      and (not is_last or parts[at].chars.any(char => unicode.is_letter(char)))
  }
}

fn may_end_between(before: Str, after: Str) -> Bool {
  var rest = unicode.trim_where(after, is_closing_mark)
  if start_of(rest) is :continuation { return false }
  if rest.starts_with("--") { return true }
  first = rest.next_char() else return false

  // In "due.1" the digit may mark a footnote, but not in "$2.50" or "Sec.5".
  if after[0].is_digit() {
    return before.chars.all(char => unicode.is_letter(char)) and stem_of(before, false) is :word
  }

  // Initials go on in "U.S" and "U.S.-based", but perhaps not in "A.The".
  has_more_letters = rest.next_char() is some(second) and unicode.is_letter(second)
  goes_on =
    is_hyphen(first) or first is '–' | '/' or (unicode.is_upper(first) and not has_more_letters)
  not (is_initials(before) and goes_on)
}

fn after_opening_marks(word: Str) -> Str {
  var rest = word
  loop {
    var next = rest
    if next.next_char() is not some('(' | '[' | '"' | '\'' | '“' | '‘') { return rest }
    rest = next
  }
}

fn stem_of(word: Str, is_first: Bool) -> Stem {
  written = after_opening_marks(word)
  if written is "ms" | "MS" { return :abbreviation }  // milliseconds, or Mississippi
  stem = written.lower_ascii()
  if titles.has(stem) { return :title }
  if prefixes.has(stem) { return :prefix }

  // A sentence of one word is more likely the number of an item in a list.
  if abbreviations.has(stem) or is_initials(stem) or is_first { :abbreviation } else { :word }
}

// No list has every abbreviation. This is true of "Cal" and "Asst", and so of "Dock" too.
fn ends_with_short_word(stem: Str) -> Bool {
  word = last_word(stem)
  if start_of(word) is not :capital { return false }
  letters = unicode.nfc(word).char_list()
  2 <= letters.size <= 4
    and letters[1..].all(letter => unicode.is_lower(letter))
    and not short_words.has(word)
}

// True of "shall: 1." and "a form; and ii.".
fn ends_with_item_number(text: Str) -> Bool {
  stem = before_period(text) else return false
  (lead, number) = split_last_word(stem)
  is_arabic = number.chars.all(char => char.is_digit())
  if number.is_empty() or not (is_arabic or may_be_roman(number)) { return false }

  // "10:30" is a time, and "3:1" a ratio.
  if is_arabic and lead.ends_with(":") and lead.get(lead.size - 2) is some('0'..='9') {
    return false
  }

  var before = lead[..end_of(lead)]
  (rest, joint) = split_last_word(before)
  if joint.lower_ascii() is "and" | "or" { before = rest[..end_of(rest)] }
  before.next_back() is some(':' | ';')
}

fn split_last_word(text: Str) -> (Str, Str) {
  word = last_word(text)
  (text[..text.size - word.size], word)
}

// Each runs from its opening mark up to its closing one, which may open the next.
fn quotations(text: Str) -> List<Extent> {
  var extents = List<Extent>()
  var opening: Size? = none
  for (at, char) in unicode.char_indices(text) {
    if char is '"' | '”' and opening.take() is some(from) { extents.push(Extent { from, to: at }) }
    if opening is none and (char == '“' or (char == '"' and begins_word(text, at))) { opening = at }
  }

  extents
}

// True of the " in `("Stop` and `sign—"Stop`, but not of the one in `6"x8` or `stop.")`.
fn begins_word(text: Str, at: Size) -> Bool {
  var before = text[..at], after = text[at + 1..]
  right = after.next_char() else return false
  if right.is_space() { return false }
  left = before.next_back() else return true
  is_trailing = is_closing_mark(right)
    or is_hyphen(right)
    or right is '.' | ',' | ';' | ':' | '?' | '!' | '–' | '—'
  left.is_space() or not (is_word_char(left) or is_trailing)
}

// True if a quotation opens before `at`, and its closing mark is still to come.
fn is_inside(at: Size, quoted: [Extent]) -> Bool {
  quoted.get(quoted.partition_point(extent => extent.to < at)) is some(next) and next.from < at
}

// True of "J" and "U.S", and of what's left of an ellipsis.
fn is_initials(stem: Str) -> Bool {
  stem.split('.').all(part => part.char_count() <= 1 and part.chars.all(c => unicode.is_letter(c)))
}

fn start_of(word: Str) -> Start {
  var rest = after_opening_marks(word)
  first = rest.next_char() else return :other
  if unicode.is_upper(first) { return :capital }
  if first.is_digit() or first is '§' | '¶' | '#' { return :number }
  if unicode.is_lower(first) or first is '.' | ',' | ';' | ':' | '&' {
    :continuation
  } else {
    :other
  }
}
