import ./helpers { mooring, pick, section_of }

// Returns each place's citation, offset and text.
fn found(passage: Str, outline: Str = mooring) -> List<Text> {
  section = section_of(outline)
  places(section, json.decode_strict<Passage>(passage), alone: none).map(place => {
    text = section.provisions[place.id].markup(place.field).text()
    "{section.citation(place.id)} {place.span.from} {place.span.of(text)}"
  })
}

test "a passage is a provision's own text, its heading, a sentence or some words" {
  expect found(`{"cite":"7(b)"}`) == ["7(b) 0 Some boats are exempt. They are—"]
  expect found(`{"cite":"7","heading":true,"words":"fees"}`) == ["7 8 fees"]
  expect found(`{"cite":"7(a)","sentence":2}`) == ["7(a) 15 The fee is due in May."]
  expect found(`{"cite":"7(a)","sentence":"last"}`) == ["7(a) 38 Late boats pay double."]
  expect found(`{"cite":"7(b)","sentence":1,"words":"boats"}`) == ["7(b) 5 boats"]
  expect found(`{"cite":"7(a)","sentence":2,"words":"fee"}`) == ["7(a) 19 fee"]
}

test "words are found in subsections too" {
  expect found(`{"cite":"7","words":"ferries"}`) == ["7(b)(1) 0 ferries"]
  expect found(`{"cite":"7","words":"boats","occurrence":2}`) == ["7(b) 5 boats"]
  expect found(`{"cite":"7","words":"boats","occurrence":"each"}`)
    == ["7(a) 43 boats", "7(b) 5 boats", "7(b)(2) 7 boats"]
}

test "a missing target is refused" {
  passage = each(
    `{"cite":"8"}`,
    `{"cite":"7(d)"}`,
    `{"cite":"7(1)"}`,
    `{"cite":"7(a)","sentence":4}`,
    `{"cite":"7(a)","words":"ferries"}`,
    `{"cite":"7(a)","words":"the fee"}`,
    `{"cite":"7(a)","sentence":1,"words":"May"}`,
    `{"cite":"7(a)","words":"fee","occurrence":3}`,
    `{"cite":"7(a)","words":"toll","occurrence":"each"}`,
    `{"cite":"7(a)","words":"toll","occurrence":"last"}`,
    `{"cite":"7","words":"Mooring"}`,
    `{"cite":"7(b)","words":"ferries","lead_in":true}`,
  )

  expect found(passage) fails Refusal { problem: :missing, .. }
}

test "an ambiguous target is refused" {
  passage = each(
    `{"cite":"7(a)","words":"fee"}`,
    `{"cite":"7(b)","words":"boats"}`,
    `{"cite":"7(b)","sentence":2}`,
    `{"cite":"7(b)","sentence":"last"}`,
    `{"cite":"7(c)","sentence":1}`,
    `{"cite":"7(c)","sentence":3}`,
    `{"cite":"7(c)","words":"had had"}`,
    `{"cite":"7(c)","words":"had had","occurrence":"each"}`,
  )

  expect found(passage) fails Refusal { problem: :ambiguous, .. }
}

test "the last sentence needs only its own start to be clear" {
  expect found(`{"cite":"7(c)","sentence":"last"}`) == ["7(c) 44 No refunds."]
  expect found(
    `{"cite":"1","sentence":"last"}`,
    `{"label":"1","text":"Ask the U.S. Army."}`,
  ) fails Refusal { problem: :ambiguous, .. }
}

test "a label that two subsections share is ambiguous" {
  twins = `{"label":"1","subsections":[{"label":"a","text":"x"},{"label":"a","text":"y"}]}`
  expect found(`{"cite":"1(a)","words":"x"}`, twins) fails Refusal { problem: :ambiguous, .. }
}

test "a passage that makes no sense isn't read" {
  passage = each(
    `{"cite":"7("}`,
    `{"cite":"7","sentence":0}`,
    `{"cite":"7","words":""}`,
    `{"cite":"7","occurrence":1}`,
    `{"cite":"7","occurrence":"last"}`,
    `{"cite":"7","at_end":true}`,
    `{"cite":"7","words":"a","at_end":true,"occurrence":"last"}`,
    `{"cite":"7","lead_in":true}`,
    `{"cite":"7","words":"a","lead_in":true,"heading":true}`,
    `{"cite":"7","words":"a","lead_in":true,"sentence":1}`,
  )

  expect found(passage) fails json.Error { .. }
}

test "a flag that's false counts as left out" {
  passage = each(
    `"cite":"7(b)"`,
    `"cite":"7","heading":true,"words":"fees"`,
    `"cite":"7(a)","sentence":2,"words":"fee","occurrence":1`,
  )

  expect found(`{"lead_in":false,"at_end":false,` + passage + "}") == found("\{{passage}}")
}

test "the end is that of the heading, the sentence or the lead-in that's named" {
  at_end = `{"cite":"7(b)","at_end":true,`
  expect found(at_end + `"words":"."}`) == ["7(b)(2) 12 ."]
  expect found(at_end + `"words":".","sentence":1}`) == ["7(b) 21 ."]
  expect found(at_end + `"words":"—","lead_in":true}`) == ["7(b) 31 —"]
  expect found(at_end + `"words":"Exemptions","heading":true}`) == ["7(b) 0 Exemptions"]

  elsewhere = each(
    `"words":"—"}`,
    `"words":"boats"}`,
    `"words":"oats."}`,
    `"words":"exempt","sentence":1}`,
    `"words":".","lead_in":true}`,
    `"words":".","heading":true}`,
  )

  expect found(at_end + elsewhere) fails Refusal { problem: :missing, .. }
}

test "only space may follow words at the end" {
  outline = `{"label":"1","text":"a; or b; or \n\u00a0 "}`
  at_end = `{"cite":"1","at_end":true,"words":"W"}`
  expect found(at_end.replace("W", "or"), outline) == ["1 9 or"]
  expect found(at_end.replace("W", "or "), outline) == ["1 9 or "]
  expect found(at_end.replace("W", ";"), outline) fails Refusal { problem: :missing, .. }
  expect found(at_end.replace("W", " "), outline) fails Refusal { problem: :ambiguous, .. }
}

const openings: List<Text> = ["The fee", "“Él”", "30 days", "$5", "§ 7", "€9", "法", "(1) Tugs"]

const middles: List<Text> = [
  "is",
  "is $2.50 for",
  "binds Mr. Lee and",
  "in 5 U.S.C. § 7 is",
  "of Acme Inc. is",
  "of the U.S. Army is",
  "of a non-U.S. Navy is",
  "of a Ph.D. Fellow is",
]

const last_words: List<Text> = ["due", "$5", "50 ms", "Jackson, MS", "Acme Inc", "Schedule A"]
const stops: List<Text> = [".", "?", ".”", ".)", ".»", ".[1]", ".¹", ".*"]
const gaps: List<Text> = [" ", "\n", "\u{a0}", "—", "--"]

data Wording { opening: u8, middle: u8, last_word: u8, stop: u8, gap: u8? }
type Prose = List<Wording> where 1 <= it.size <= 3

fn Wording.text(self) -> Text {
  "{pick(openings, @opening)} {pick(middles, @middle)} {pick(last_words, @last_word)}"
    + pick(stops, @stop)
}

// `written` has the sentences as their writer meant them.
fn expect_no_miscount(text: Str, written: [Span]) {
  for at, span in written {
    found = sentence(text, :nth(at + 1), has_subsections: false) catch _ { continue }
    expect found == span
  }

  last = sentence(text, :last, has_subsections: false) catch _ { return }
  expect last == written.last()
}

test "a sentence that isn't refused is just the one that its writer wrote" (prose: Prose) {
  var text = "", written = List<Span>()
  for wording in prose {
    // With no gap, "$5." and "30 days" would be a number to any reader.
    gap = if wording.gap is some(n) { pick(gaps, n) } else { "" }
    if not text.is_empty() {
      text.add(if gap == "" and wording.text()[0].is_digit() { " " } else { gap })
    }

    written.push(Span { from: text.size, to: text.size + wording.text().size })
    text.add(wording.text())
  }

  expect_no_miscount(text, written)
}

// ## Words that may be abbreviations

table Letter | capital: Str | small: Str {
  plain      | "K"          | "k"
  accented   | "É"          | "é"
  with_mark  | "O\u{308}"   | "o\u{308}"
}

// No list of abbreviations has any of these words.
type Spelling = List<Letter> where 2 <= it.size <= 6

const leads: List<Text> = [" ", "\u{a0}", " (", " “", "—", "--", "/"]
const followers: List<Text> = [" Harbor", "\nÉl", " “Harbor”", ") Harbor", "” Harbor"]

fn nth_sentence(text: Str, number: Int, has_subsections: Bool) -> Text? {
  span = sentence(text, :nth(number), has_subsections) catch refusal {
    expect refusal.problem == :ambiguous
    return none
  }

  span.of(text)
}

fn first_sentence(text: Str) -> Text? { nth_sentence(text, 1, has_subsections: false) }

test "a count is refused just when the word before a period is short and has one capital" (
  letters: Spelling,
  lead: u8,
  follower: u8,
) {
  // This leaves the stop inside a quotation, which is a doubt of its own.
  is_quoted = pick(leads, lead) == " “" and pick(followers, follower) == " “Harbor”"
  for capitals in 0..=2 {
    word = letters[..capitals].map(each => each.capital).join("")
      + letters[capitals..].map(each => each.small).join("")
    for stop in [".", "?", "!"] {
      text = "Pay under{pick(leads, lead)}{word}{stop}{pick(followers, follower)} rules."
      expect (first_sentence(text) is none)
        == (is_quoted or (stop == "." and capitals == 1 and letters.size <= 4))
    }
  }
}

test "an excepted word ends a sentence, as does a longer one that only ends like a short one" {
  word = each(
    "Act",
    "City",
    "Code",
    "Fund",
    "Law",
    "May",
    "June",
    "July",
    "McCoy",
    "Wal-Mart",
    "4Way",
    "Ab1",
    "(the Dock)",
  )

  first = "Pay under{each(leads)}{word}."
  expect first_sentence("{first} Go home.") == first
}

// ## Lists and quotations inside a sentence

// Puts the sentence between two plain ones, and then last.
fn expect_kept_whole(inner: Str) {
  all: List<Text> = ["The owner pays.", inner, "Go home."]
  for count in 2..=3 {
    text = all[..count].join(" ")
    expect_no_miscount(text, List.filled_by(count, at => {
      to = all[..at + 1].join(" ").size
      Span { from: to - all[at].size, to }
    }))
  }

  expect first_sentence(all.join(" ")) == all[0]
}

const item_numbers: List<Text> = ["1", "2", "10", "2027", "i", "ii", "iv", "XIV", "Xviii", "vII"]
const item_leads: List<Text> = [": ", ":\n  ", ":", ";\u{a0}", "; and ", "; or\n", ";and ", "; OR "]

type Items = List<(u8, u8)> where 1 <= it.size <= 3

test "a sentence is never cut at the number of one of its items" (items: Items) {
  list = items.map(((lead, number)) => {
    "{pick(item_leads, lead)}{pick(item_numbers, number)}. File a form"
  })

  expect_kept_whole("An applicant shall{list.join("")}.")
}

test "a count is refused just when a period follows an item's number" {
  others: List<Text> = [
    " ", ", ", " and ", ": see ", "; and or ", "; for ", "; and, ", ": $", ": (",
  ]
  for lead in item_leads + others {
    for word in ["7", "12", "xiv", "VII", "2.5", "5,000", "5-101", "12A", "2½", "vixen", "LII"] {
      is_item = item_leads.has(lead) and word is "7" | "12" | "xiv" | "VII"
      for stop in [".", ".)", "?", "!"] {
        expect (first_sentence("Pay these{lead}{word}{stop} Go home.") is none)
          == (is_item and stop[0] == '.')
      }
    }
  }
}

test "a time or a ratio isn't a list" {
  first = each("Close at 10:30.", "Mix it 3:1.")
  expect first_sentence("{first} Go home.") == first
}

expect first_sentence(each("Obey part 3: 1. Go home.", "Pay $3;2. Go home.", "Pay this: 5."))
  is none

const quote_leads: List<Text> = [" ", "\n", "\u{a0}", " (", " [", "—", "--", ":", ","]

const quote_starts: List<Text> = [
  "Danger", "Él", "30 days", "$5 fine", "§ 7", "(a) Tugs", "‘No’ means",
]

const inner_stops: List<Text> = [".", "?", "!", ".)", "!’"]

data Quotation { lead: u8, opens_curly: Bool, start: u8, stops: List<u8>, closes_curly: Bool }
  where @stops.size <= 2

fn Quotation.text(self, last_stop: Str = "") -> Text {
  pick(quote_leads, @lead)
    + (if @opens_curly { "“" } else { `"` })
    + "{pick(quote_starts, @start)} ahead"
    + @stops.map(n => "{pick(inner_stops, n)} Keep out").join("")
    + last_stop
    + (if @closes_curly { "”" } else { `"` })
}

type Quotations = List<Quotation> where 1 <= it.size <= 3

test "a sentence is never cut inside one of its quotations" (quotations: Quotations) {
  expect_kept_whole("Post a sign{quotations.map(each => each.text()).join(" and")} here.")
}

test "a count is refused just when a quotation has a stop before its end" (
  quotations: Quotations,
  last: Quotation,
  stop: u8,
) {
  signs = quotations.map(each => each.text()).join(", and")
  is_sure = quotations.all(each => each.stops.is_empty()) and last.stops.is_empty()
  for ending in [last.text(pick(inner_stops, stop)), last.text() + ".", last.text(")") + "."] {
    first = "Post a 6\" sign{signs} and{ending}"
    expect first_sentence("{first} Use 8\" pipe.") == if is_sure { some(copy first) } else { none }
  }
}

test "a mark that begins no word, or is never closed, makes no quotation" {
  (first, rest) = each(
    (`Use 6"x8 pipe.`, `Use 8" pipe.`),
    (`Use 6 " pipe.`, `Use 8 " pipe.`),
    (`Post "Danger here.`, `Go home.`),
    (`Post “Danger here.`, `Post “Stop here.`),
  )

  expect first_sentence("{first} {rest}") == first
}

// A mark that closes one quotation may begin the next.
expect first_sentence(`Use 6 "pipe for the "Danger! High Voltage" sign.`) is none

// ## A provision's own text, when subsections follow it

const lead_in_ends: List<Text> = last_words + [
  "the U.S", "the Dock", "the Fund", "Mr", "Sec", "etc", "9 a.m", "(the Dock)", "these: 1", "due.1",
]

const starts: List<Text> = ["", "Boats pay ", "The owner pays. ", "The owner pays. Boats pay "]

test "a period before subsections is as sure as it would be before another sentence" (
  start: u8,
  end: u8,
  gap: u8,
) {
  for stop in [".", ".”", ".)"] {
    text = pick(starts, start) + pick(lead_in_ends, end) + stop + pick(["", " ", "\n"], gap)
    own = sentences.split(text)
    for at, each in own {
      in_prose = nth_sentence("{text} Go home.", at + 1, has_subsections: false)
      is_sure = in_prose == each.span.of(text)
      expect nth_sentence(text, at + 1, has_subsections: true)
        == if is_sure { in_prose } else { none }
    }
  }
}

test "a question or an exclamation ends before subsections, as does any text that has none" {
  (stop, has_subsections) = each(("?", true), ("!", true), (".", false))
  text = "Boats enter {each("the U.S", "the Dock", "Acme Inc")}{stop}"
  expect nth_sentence(text, 1, has_subsections) == text
}

test "a heading's sentence never goes on into the subsections" {
  outline = `{"label":"1","heading":"In the U.S.","subsections":[{"label":"a"}]}`
  expect found(`{"cite":"1","heading":true,"sentence":1}`, outline) == ["1 0 In the U.S."]
}
