// What a whole word is, for quoted words and for a rewrite's marks.
import ./helpers { code_of, pick, previewed, problems }
import ./writing { outline, passage, replace_words, strike }

fn starts(text: Str, phrase: Str) -> List<Int> {
  find_all(text, phrase).map(extent => Int(extent.from))
}

expect find_all("a fee, a fee", "fee") == [Extent { from: 2, to: 5 }, Extent { from: 9, to: 12 }]
expect starts("a 30-day term", "30-day") == [2]
expect starts("the fee-", "fee") == [4]
expect starts("boats; and", "; and") == [5]
expect starts("pay $5, or $5.", "$5") == [4, 11]

test "part of a word or a number isn't a match" {
  expect starts("coffee fees Fee", "fee") == []
  expect starts("$50 $5,000 $5.50", "$5") == []
  expect starts("2.5 percent", "5 percent") == []
  expect starts("a 30-day term", each("30", "30-", "-", "-day", "day")) == []
  expect starts("non\u{ad}resident", "resident") == []
  expect starts("2½ percent", "2") == []
  expect starts("café", "caf") == []
  expect starts("cafe\u{301}", "cafe") == []
}

test "a hyphen joins two words, and a dash or an apostrophe doesn't" {
  shown = previewed(code_of([outline("1", "A non-resident pays the owner's fee--now.")]), [
    replace_words("1", "resident", "citizen"),
    replace_words("1", "owner", "holder"),
    replace_words("1", "fee", "toll"),
    replace_words("1", "non-resident", "visitor"),
  ])

  expect shown[0].law()[0].text == "A visitor pays the holder's toll--now."
  expect problems(shown[0]) == ["A1 missing"]
}

test "replacing a section's number leaves a hyphenated one alone" {
  citer = outline("1", "See section 5 and section 5-101.")
  code = code_of([citer, outline("5"), outline("6"), outline("5-101")])
  shown = previewed(code, [strike(passage("1", "section 5", :each), "section 6")])
  expect shown.map(each => each.law()[0].text) == ["See section 6 and section 5-101."]
  expect problems(shown[0]) == []
}

test "overlapping matches all count" { expect starts("had had had", "had had") == [0, 4] }

const parts: List<Text> = ["a", "fee", "5", "5,000", "é", "e\u{301}", "法", "2½", "1⅞"]
const hyphens: List<Text> = ["-", "\u{2010}", "\u{2011}", "\u{ad}"]

const gaps: List<Text> = [
  " ",
  ", ",
  "'",
  "’",
  "–",
  "—",
  "--",
  "\u{2010}\u{2011}",
  "- ",
  " \u{2011}",
  ")-",
  "-$",
]

type Link = hyphen(u8) | gap(u8)
type Continuation = List<(Link, u8)> where it.size <= 5

// Also returns where its words are.
fn prose(first: u8, rest: [(Link, u8)]) -> (Text, List<Extent>) {
  var text = copy pick(parts, first)
  var words: List<Extent> = [Extent { from: 0, to: text.size }]
  for (link, part) in rest {
    match link {
      :hyphen(n) => text.add(pick(hyphens, n))
      :gap(n) => {
        text.add(pick(gaps, n))
        words.push(Extent { from: text.size, to: text.size })
      }
    }

    text.add(pick(parts, part))
    words[words.size - 1].to = text.size
  }

  (text, words)
}

test "any quotation matches just where it cuts no word" (first: u8, rest: Continuation) {
  (text, words) = prose(first, rest)
  cuts = Set.of(List.filled_by(text.size + 1, at => text.first_bytes(at).size)).keys()
  for at, from in cuts {
    for to in cuts[at + 1..] {
      cuts_a_word = words.any(word => word.from < from < word.to or word.from < to < word.to)
      expect find_all(text, text[from..to]).has(Extent { from, to }) == not cuts_a_word
    }
  }
}

// ## What a rewrite changes

fn changed(was: Str, now: Str) -> (Text, Text) {
  found = difference(was, now)
  (found.struck.of(was), found.inserted.of(now))
}

test "a word that's whole in only one of the texts isn't shared" {
  (one, other) = each(
    ("fee", "fees"),
    ("resident", "non-resident"),
    ("5", "5,000"),
    ("2.5", "2.6"),
    ("1,500", "2,500"),
    ("cafe", "cafe\u{301}"),
    ("é", "è"),  // These share their first byte, and the next two their last.
    ("é", "ĩ"),
  )

  expect changed("A {one}.", "A {other}.") == (copy one, copy other)
  expect changed("A {other}.", "A {one}.") == (copy other, copy one)
}

// The text's words, and each character between them.
fn tokens(first: u8, rest: [(Link, u8)]) -> List<Text> {
  (text, words) = prose(first, rest)
  var all = List<Text>(), end = 0
  for word in words {
    for char in text[end..word.from].chars { all.push("{char}") }
    all.push(word.of(text))
    end = word.to
  }

  all
}

test "two texts differ in what's left once equal words are dropped from each end" (
  first: u8,
  start: Continuation,
  middles: [Continuation; 2],
  end: Continuation,
) {
  var was = tokens(first, start + middles[0] + end), now = tokens(first, start + middles[1] + end)
  found = changed(was.join(""), now.join(""))
  while not was.is_empty() and was.first() == now.first() { _ = (was.remove(0), now.remove(0)) }
  while not was.is_empty() and was.last() == now.last() { _ = (was.pop(), now.pop()) }
  expect found == (was.join(""), now.join(""))
}
