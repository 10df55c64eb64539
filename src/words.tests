import ./helpers { pick }

fn starts(text: Str, phrase: Str) -> List<Int> {
  find_all(text, phrase).map(span => Int(span.from))
}

expect find_all("a fee, a fee", "fee") == [Span { from: 2, to: 5 }, Span { from: 9, to: 12 }]
expect starts("a 30-day term", "30-day") == [2]
expect starts("the fee-", "fee") == [4]
expect starts("boats; and", "; and") == [5]
expect starts("pay $5, or $5.", "$5") == [4, 11]

test "part of a word or a number isn't a match" {
  expect starts("coffee fees Fee", "fee") == []
  expect starts("$50 $5,000 $5.50", "$5") == []
  expect starts("2.5 percent", "5 percent") == []
  expect starts("a 30-day term", each("30", "30-", "-", "-day", "day")) == []
  expect starts("non\u{ad}resident", "resident") == []
  expect starts("2½ percent", "2") == []
  expect starts("café", "caf") == []
  expect starts("cafe\u{301}", "cafe") == []
}

test "overlapping matches all count" { expect starts("had had had", "had had") == [0, 4] }

const parts: List<Text> = ["a", "fee", "5", "5,000", "é", "e\u{301}", "法", "2½", "1⅞"]
const hyphens: List<Text> = ["-", "\u{2010}", "\u{2011}", "\u{ad}"]

const gaps: List<Text> = [
  " ",
  ", ",
  "'",
  "’",
  "–",
  "—",
  "--",
  "\u{2010}\u{2011}",
  "- ",
  " \u{2011}",
  ")-",
  "-$",
]

type Link = hyphen(u8) | gap(u8)
type Continuation = List<(Link, u8)> where it.size <= 5

test "any quotation matches just where it cuts no word" (first: u8, rest: Continuation) {
  var text = copy pick(parts, first)
  var words: List<Span> = [Span { from: 0, to: text.size }]
  for (link, part) in rest {
    match link {
      :hyphen(n) => text.add(pick(hyphens, n))
      :gap(n) => {
        text.add(pick(gaps, n))
        words.push(Span { from: text.size, to: text.size })
      }
    }

    text.add(pick(parts, part))
    words[words.size - 1].to = text.size
  }

  cuts = Set.of(List.filled_by(text.size + 1, at => text.first_bytes(at).size)).keys()
  for at, from in cuts {
    for to in cuts[at + 1..] {
      cuts_a_word = words.any(word => word.from < from < word.to or word.from < to < word.to)
      expect find_all(text, text[from..to]).has(Span { from, to }) == not cuts_a_word
    }
  }
}
