// Divides text into sentences. A period doesn't always end one, and where it's unclear, as in
// "Acme Inc. The Board", that's recorded so that nobody counts past it.
import unicode
import ./markup { Span }

// Whether a sentence ends after a word.
pub type Ending = yes | no | unclear

// A sentence without the space around it. Only the text's last one can have the ending `:no`.
pub data Sentence { span: Span, ending: Ending }

// What comes before a period. A title is always followed by a name, and a prefix is usually
// followed by a number.
type Stem = word | title | prefix | abbreviation

// How the next word begins.
type Start = capital | digit | other

const titles = word_set("hon messrs mr mrs ms prof")

const prefixes = word_set("""
  art arts c.f.r ch chap fig no nos p par para pp pt sec secs stat subd subsec tit u.s.c vol
  jan feb mar apr jun jul aug sep sept oct nov dec
  """)

const abbreviations = word_set("""
  admin al amend ann app approx assn atty ave bldg blvd bros capt cf cir civ co col comm cong const
  corp crim ct dept dist div dr ed esq est etc ex exec fed ft gen gov govt hwy inc jr lb lbs lt ltd
  mt natl oz proc pub rd reg regs rep res rev sen seq sess sgt sq sr st supp viz vs
  """)

fn word_set(words: Str) -> Set<Text> { Set.of(words.words().map(word => copy word)) }

table ending_of(stem: Stem, next: Start) -> Ending {
  :word         | :capital => :yes
  :word         | _        => :unclear
  :title        | _        => :no
  _             | :capital => :unclear
  :abbreviation | :digit   => :unclear
  _             | _        => :no
}

// Letters, digits and punctuation of ASCII. What's true of other characters is only tested.
pub spec fn is_printed(text: [u8], at: Int) -> Bool { text.get(at) is some('!'..='~') }

// The spans are in order and apart, and leave out nothing that's printed before `end`.
pub spec fn divide(spans: [Span], text: [u8], end: Int) -> Bool {
  (every span in spans { span.from < span.to <= end })
    and (every j in 0..spans.size {
      every i in 0..j { spans[i].to <= spans[j].from }
    })
    and every at in 0..end {
      if is_printed(text, at) { spans.any(span => span.from <= at < span.to) }
    }
}

pub fn split(text: Str) -> List<Sentence> {
  claim divide(result.map(sentence => sentence.span), text.bytes, text.size)

  words = word_spans(text)
  var sentences = List<Sentence>(), first = 0
  for at, span in words {
    invariant first <= at and (at < words.size or first == at)
    invariant divide(
      sentences.map(each => each.span),
      text.bytes,
      if first < words.size { words[first].from } else { text.size },
    )

    stem = before_stop(span.of(text))
    ending: Ending = match (stem, words.get(at + 1)) {
      (none, _) => :no
      (some(_), none) => :yes
      (some(word), some(next)) => ending_of(stem_of(word, at == first), start_of(next.of(text)))
    }

    if ending is not :no or at == words.size - 1 {
      sentences.push(Sentence { span: Span { from: words[first].from, to: span.to }, ending })
      first = at + 1
    }
  }

  sentences
}

fn word_spans(text: Str) -> List<Span> {
  claim divide(result, text.bytes, text.size)

  var spans = List<Span>(), from = 0, at = 0
  for char in text.chars {
    invariant from <= at <= text.size and _rest.bytes == text.bytes[at..]
    invariant divide(spans, text.bytes, from)

    if char.is_space() {
      if from < at { spans.push(Span { from, to: at }) }
      from = at + char.utf8_size()
    }

    at += char.utf8_size()
  }

  if from < at { spans.push(Span { from, to: at }) }
  spans
}

// Returns none unless the word ends with . ? or !, perhaps inside quotes or brackets.
fn before_stop(word: Str) -> Str? {
  var rest = word
  loop {
    match try rest.next_back() {
      '.' | '?' | '!' => return rest
      ')' | ']' | '"' | '\'' | '”' | '’' => {}
      else => return none
    }
  }
}

fn after_opening_marks(word: Str) -> Str {
  var rest = word
  loop {
    var next = rest
    if next.next_char() is not some('(' | '[' | '"' | '\'' | '“' | '‘') { return rest }
    rest = next
  }
}

fn stem_of(word: Str, is_first: Bool) -> Stem {
  stem = after_opening_marks(word).lower_ascii()
  if titles.has(stem) { return :title }
  if prefixes.has(stem) { return :prefix }

  // A sentence of one word is more likely the number of an item in a list.
  if abbreviations.has(stem) or is_initials(stem) or is_first { :abbreviation } else { :word }
}

// True of "J" and "U.S", and of what's left of an ellipsis.
fn is_initials(stem: Str) -> Bool {
  stem.split('.').all(part => part.char_count() <= 1 and part.chars.all(c => unicode.is_letter(c)))
}

fn start_of(word: Str) -> Start {
  var rest = after_opening_marks(word)
  first = rest.next_char() else return :other
  if unicode.is_upper(first) { :capital } else if first.is_digit() { :digit } else { :other }
}
