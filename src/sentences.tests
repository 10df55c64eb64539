// Where sentences end, and how an instruction counts them.
import json
import ./bill { Ordinal, Passage }
import ./helpers { changes, code_of, pick, previewed, section_of }
import ./locate { Problem, Refusal }
import ./samples { mooring }
import ./writing { outline, passage, repeal, strike }

// Puts | after each sentence that surely ends, and ¿ after each that may.
fn divided(text: Str) -> Text {
  split(text)
    .map(
      sentence => sentence.extent.of(text) + match sentence.ending {
        :yes | :unless_continued => "|"
        :unclear => "¿"
        :no => ""
      }
    )
    .join("")
}

// The part of a section's own text, or its heading, that a passage names.
fn located(section: Str, target: Str) -> Extent {
  locate.places(section_of(section), json.decode_strict<Passage>(target), alone: none)[0].extent
}

fn counted(text: Str, which: Ordinal, has_subsections: Bool = false) -> Extent {
  subsections: List<Text> = if has_subsections { [outline("a")] } else { [] }
  located(outline("1", text, subsections), passage("1", sentence: which))
}

// Returns none if the count is ambiguous.
fn nth_sentence(text: Str, number: Int, has_subsections: Bool) -> Text? {
  extent = counted(text, :nth(number), has_subsections) catch refusal {
    expect refusal is Refusal { problem: :ambiguous, .. }
    return none
  }

  extent.of(text)
}

fn first_sentence(text: Str) -> Text? { nth_sentence(text, 1, has_subsections: false) }

// The text after a strike of one of its sentences, and any problem with that.
fn after_strike(text: Str, which: Ordinal, insertion: Str? = none) -> (Text, Problem?) {
  code = code_of([outline("1", text)])
  shown = previewed(code, [strike(passage("1", sentence: which), insertion)])[0]
  (shown.law()[0].text, shown.unapplied.first()?.problem)
}

// ## Stops

expect divided("") == "" and divided("  ") == ""
expect divided(" One is due.  Two is not!\nIs three? ") == "One is due.|Two is not!|Is three?|"
expect divided("It is due. The Board shall—") == "It is due.|The Board shall—"

expect divided("It says “Yield.” (See the sign.) Él paga.")
  == "It says “Yield.”|(See the sign.)|Él paga.|"

expect divided("See section 4.02. See subsection (a). Pay $2.50.")
  == "See section 4.02.|See subsection (a).|Pay $2.50.|"

test "a period that plainly doesn't end a sentence is passed over" {
  text = each(
    "Ask Mr. Lee first.",
    "See Sec. 5 and 5 U.S.C. 552 by Jan. 1.",
    "Acme Inc. shall pay at 9 a.m. daily.",
    "Ms. Lee of Acme Inc., a U.S.-based firm, pays $.50 under 5 U.S.C. § 7 or Sec.5.",
    "Acme Inc.'s agent . . . files at harbor.gov from 9 a.m.–5 p.m. daily.",
  )

  expect divided(text) == "{text}|"
  expect after_strike("{text} Go home.", :nth(2)) == (copy text, none)
}

test "a period that may or may not end a sentence is unclear" {
  expect divided("Pay Acme Inc. The Board agrees.") == "Pay Acme Inc.¿The Board agrees.|"
  expect divided("Ask the U.S. Army.") == "Ask the U.S.¿Army.|"
  expect divided("See Schedule A. It is long.") == "See Schedule A.¿It is long.|"
  expect divided("It is due. 30 days may pass.") == "It is due.¿30 days may pass.|"
  expect divided("Pay Acme Inc. 30 days may pass.") == "Pay Acme Inc.¿30 days may pass.|"
  expect divided("It is misc. cargo.") == "It is misc.¿cargo.|"
  expect divided("It says “Stop.” (See the sign.)") == "It says “Stop.”¿(See the sign.)|"
  expect divided("1. Boats pay.") == "1.¿Boats pay.|"
}

// No sentence can follow a mark that ends the text.
expect divided("It is due. Pay now.[1]") == "It is due.|Pay now.[1]"
expect divided("It is due.Repealed.") == "It is due.Repealed.¿"

test "sentences are in order, with only space around them" (text: Text) {
  var done = 0
  for sentence in split(text) {
    expect text[done..sentence.extent.from].chars.all(char => char.is_space())
    done = sentence.extent.to
  }

  expect text[done..].chars.all(char => char.is_space())
}

// ## Counting

test "a sentence isn't counted past a stop that may end one" {
  text = each(
    "Reply within 50 ms. The fee is due.",
    "Pay Acme Inc. $5 is the fee.",
    "See Schedule A. § 7 applies.",
    "The fee is due.[1] It is $5.",
    "It says «Stop.» Boats stop.",
    "The fee is $5.Pay in June.",
    "See “Schedule A.”--The fee is due.",
  )

  expect after_strike(text, :nth(1)) == (copy text, some(:ambiguous))
}

test "the last sentence needs only its own start to be clear" {
  expect after_strike("Under Cal. Harbor Code, pay. Go home.", :last)
    == ("Under Cal. Harbor Code, pay.", none)
  expect after_strike("{steps} The Board decides.", :last, "NEW.") == ("{steps} NEW.", none)
  expect counted("Pay Acme Inc. The Board had had had enough. No refunds.", :last)
    == Extent { from: 44, to: 55 }
  expect counted("Ask the U.S. Army.", :last) fails Refusal { problem: :ambiguous, .. }
}

const openings: List<Text> = ["The fee", "“Él”", "30 days", "$5", "§ 7", "€9", "法", "(1) Tugs"]

const middles: List<Text> = [
  "is",
  "is $2.50 for",
  "binds Mr. Lee and",
  "in 5 U.S.C. § 7 is",
  "of Acme Inc. is",
  "of the U.S. Army is",
  "of a non-U.S. Navy is",
  "of a Ph.D. Fellow is",
]

const last_words: List<Text> = ["due", "$5", "50 ms", "Jackson, MS", "Acme Inc", "Schedule A"]
const stops: List<Text> = [".", "?", ".”", ".)", ".»", ".[1]", ".¹", ".*"]
const gaps: List<Text> = [" ", "\n", "\u{a0}", "—", "--"]

data Wording { opening: u8, middle: u8, last_word: u8, stop: u8, gap: u8? }
type Prose = List<Wording> where 1 <= it.size <= 3

fn Wording.text(self) -> Text {
  "{pick(openings, @opening)} {pick(middles, @middle)} {pick(last_words, @last_word)}"
    + pick(stops, @stop)
}

// `written` has the sentences as their writer meant them.
fn expect_no_miscount(text: Str, written: [Extent]) {
  for at, extent in written {
    found = counted(text, :nth(at + 1)) catch _ { continue }
    expect found == extent
  }

  last = counted(text, :last) catch _ { return }
  expect last == written.last()
}

// Puts the sentence between two plain ones, and then last.
fn expect_kept_whole(inner: Str) {
  all: List<Text> = ["The owner pays.", inner, "Go home."]
  for count in 2..=3 {
    text = all[..count].join(" ")
    expect_no_miscount(text, List.filled_by(count, at => {
      to = all[..at + 1].join(" ").size
      Extent { from: to - all[at].size, to }
    }))
  }

  expect first_sentence(all.join(" ")) == all[0]
}

test "a sentence that isn't refused is just the one that its writer wrote" (prose: Prose) {
  var text = "", written = List<Extent>()
  for wording in prose {
    // With no gap, "$5." and "30 days" would be a number to any reader.
    gap = if wording.gap is some(n) { pick(gaps, n) } else { "" }
    if not text.is_empty() {
      text.add(if gap == "" and wording.text()[0].is_digit() { " " } else { gap })
    }

    written.push(Extent { from: text.size, to: text.size + wording.text().size })
    text.add(wording.text())
  }

  expect_no_miscount(text, written)
}

// ## Words that may be abbreviations

test "a count past a short word with a capital is refused, and changes nothing" {
  text = each(
    "Under Cal. Harbor Code, pay. Go home.",
    "The Asst. Director acts. Go home.",
    "Pay at the Dock. Go home.",
  )

  expect after_strike(text, :nth(2)) == (copy text, some(:ambiguous))
}

table Letter | capital: Str | small: Str {
  plain      | "K"          | "k"
  accented   | "É"          | "é"
  with_mark  | "O\u{308}"   | "o\u{308}"
}

// No list of abbreviations has any of these words.
type Spelling = List<Letter> where 2 <= it.size <= 6

const leads: List<Text> = [" ", "\u{a0}", " (", " “", "—", "--", "/"]
const followers: List<Text> = [" Harbor", "\nÉl", " “Harbor”", ") Harbor", "” Harbor"]

test "a count is refused just when the word before a period is short and has one capital" (
  letters: Spelling,
  lead: u8,
  follower: u8,
) {
  // This leaves the stop inside a quotation, which is a doubt of its own.
  is_quoted = pick(leads, lead) == " “" and pick(followers, follower) == " “Harbor”"
  for capitals in 0..=2 {
    word = letters[..capitals].map(each => each.capital).join("")
      + letters[capitals..].map(each => each.small).join("")
    for stop in [".", "?", "!"] {
      text = "Pay under{pick(leads, lead)}{word}{stop}{pick(followers, follower)} rules."
      expect (first_sentence(text) is none)
        == (is_quoted or (stop == "." and capitals == 1 and letters.size <= 4))
    }
  }
}

test "a count goes on past an excepted word, a long one or one without a capital" {
  word = each(
    "Act",
    "City",
    "Code",
    "Fund",
    "Law",
    "May",
    "June",
    "July",
    "Board",
    "fee",
    "McCoy",
    "Wal-Mart",
    "4Way",
    "Ab1",
    "(the Dock)",
  )

  first = "Pay under{each(leads)}{word}."
  expect first_sentence("{first} Go home.") == first
  expect after_strike("{first} Go home.", :nth(2)) == (copy first, none)
}

// ## Numbered items

const steps: Str = "An applicant shall: 1. File a form; and 2. Pay the fee."

test "a count past the number of an item in a list is refused, and changes nothing" {
  (text, which): (Text, Ordinal) = each(
    ("{steps} The Board decides.", :nth(2)),
    ("An applicant shall: ii. File a form; iii. Pay the fee. The Board decides.", :nth(2)),
    ("The owner pays. {steps}", :last),
  )

  expect after_strike(text, which, "NEW.") == (copy text, some(:ambiguous))
}

test "a count goes on past any other number, such as a time or a ratio" {
  first = each(
    "Pay by July 1, 2027.",
    "See sections 4, 5, and 6.",
    "The fee is: $5.",
    "Close at 10:30.",
    "Mix it 3:1.",
  )

  expect after_strike("{first} Go home.", :nth(2), "NEW.") == ("{first} NEW.", none)
}

// The doubt stands even where nothing follows the number.
expect after_strike("The limit is: 5.", :nth(1)) == ("The limit is: 5.", some(:ambiguous))

const item_numbers: List<Text> = ["1", "2", "10", "2027", "i", "ii", "iv", "XIV", "Xviii", "vII"]
const item_leads: List<Text> = [": ", ":\n  ", ":", ";\u{a0}", "; and ", "; or\n", ";and ", "; OR "]

type Items = List<(u8, u8)> where 1 <= it.size <= 3

test "a sentence is never cut at the number of one of its items" (items: Items) {
  list = items.map(((lead, number)) => {
    "{pick(item_leads, lead)}{pick(item_numbers, number)}. File a form"
  })

  expect_kept_whole("An applicant shall{list.join("")}.")
}

test "a count is refused just when a period follows an item's number" {
  others: List<Text> = [
    " ", ", ", " and ", ": see ", "; and or ", "; for ", "; and, ", ": $", ": (",
  ]
  for lead in item_leads + others {
    for word in ["7", "12", "xiv", "VII", "2.5", "5,000", "5-101", "12A", "2½", "vixen", "LII"] {
      is_item = item_leads.has(lead) and word is "7" | "12" | "xiv" | "VII"
      for stop in [".", ".)", "?", "!"] {
        expect (first_sentence("Pay these{lead}{word}{stop} Go home.") is none)
          == (is_item and stop[0] == '.')
      }
    }
  }
}

expect first_sentence(each("Obey part 3: 1. Go home.", "Pay $3;2. Go home.", "Pay this: 5."))
  is none

// ## Quotations

test "a count past a stop inside a quotation is refused, and changes nothing" {
  (text, which): (Str, Ordinal) = each(
    (`A sign reading "Danger! High Voltage" shall be posted. The owner pays for it.`, :nth(2)),
    (`The question "Shall the fee rise? Yes or No" goes on the ballot. The clerk counts.`, :nth(2)),
    (`A sign reading “No entry. Keep out” is posted. The owner pays.`, :nth(2)),
    (`The owner pays. A sign reading "Danger! High Voltage" shall be posted.`, :last),
  )

  expect after_strike(text, which, "NEW.") == (copy text, some(:ambiguous))
}

test "a count goes on past a quotation that has no ending inside it" {
  text = each(
    `Post "No entry." Go home.`,
    `Post "Ask Mr. Smith" here. Go home.`,
    `Use 6" pipe. Go home. Use 8" pipe.`,
    `The owner pays. Go home. Post "Danger! High Voltage" here.`,
  )

  expect after_strike(text, :nth(2), "NEW.") == (text.replace("Go home.", "NEW."), none)
}

const quote_leads: List<Text> = [" ", "\n", "\u{a0}", " (", " [", "—", "--", ":", ","]

const quote_starts: List<Text> = [
  "Danger", "Él", "30 days", "$5 fine", "§ 7", "(a) Tugs", "‘No’ means",
]

const inner_stops: List<Text> = [".", "?", "!", ".)", "!’"]

data Quotation { lead: u8, opens_curly: Bool, start: u8, stops: List<u8>, closes_curly: Bool }
  where @stops.size <= 2

fn Quotation.text(self, last_stop: Str = "") -> Text {
  pick(quote_leads, @lead)
    + (if @opens_curly { "“" } else { `"` })
    + "{pick(quote_starts, @start)} ahead"
    + @stops.map(n => "{pick(inner_stops, n)} Keep out").join("")
    + last_stop
    + (if @closes_curly { "”" } else { `"` })
}

type Quotations = List<Quotation> where 1 <= it.size <= 3

test "a sentence is never cut inside one of its quotations" (quotations: Quotations) {
  expect_kept_whole("Post a sign{quotations.map(each => each.text()).join(" and")} here.")
}

test "a count is refused just when a quotation has a stop before its end" (
  quotations: Quotations,
  last: Quotation,
  stop: u8,
) {
  signs = quotations.map(each => each.text()).join(", and")
  is_sure = quotations.all(each => each.stops.is_empty()) and last.stops.is_empty()
  for ending in [last.text(pick(inner_stops, stop)), last.text() + ".", last.text(")") + "."] {
    first = "Post a 6\" sign{signs} and{ending}"
    expect first_sentence("{first} Use 8\" pipe.") == if is_sure { some(copy first) } else { none }
  }
}

test "a mark that begins no word, or is never closed, makes no quotation" {
  (first, rest) = each(
    (`Use 6"x8 pipe.`, `Use 8" pipe.`),
    (`Use 6 " pipe.`, `Use 8 " pipe.`),
    (`Post "Danger here.`, `Go home.`),
    (`Post “Danger here.`, `Post “Stop here.`),
  )

  expect first_sentence("{first} {rest}") == first
}

// A mark that closes one quotation may begin the next.
expect first_sentence(`Use 6 "pipe for the "Danger! High Voltage" sign.`) is none

// ## A provision's own text, when subsections follow it

fn with_lead_in(text: Str) -> Text {
  outline("1", text, [outline("a", "without a permit; or"), outline("b", "at night.")])
}

const new_first_sentence = strike(passage("1", sentence: :nth(1)), "NEW.")

test "a lead-in isn't cut at a period that may be an abbreviation's" {
  section = with_lead_in("No boat may enter the {each("U.S.", "Dock.")}")
  expect changes(section, [new_first_sentence]) fails Refusal { problem: :ambiguous, .. }
}

test "a sentence is struck if it surely ends before any subsections in force" {
  expect changes(with_lead_in("No boat may enter the port."), [new_first_sentence])
    == ["1 [-No boat may enter the port.-][+NEW.+]"]
  expect changes(with_lead_in("Boats pay. No boat may enter the U.S."), [new_first_sentence])
    == ["1 [-Boats pay.-][+NEW.+] No boat may enter the U.S."]
}

test "subsections that are repealed can't hold the end of a sentence, or the last one" {
  section = with_lead_in("No boat may enter the U.S.")
  expect changes(section, [repeal("1(a)"), repeal("1(b)"), new_first_sentence])[0]
    == "1 [-No boat may enter the U.S.-][+NEW.+]"

  last = strike(passage("7(b)", sentence: :last))
  expect changes(mooring, [repeal("7(b)(1)"), repeal("7(b)(2)"), last])[0]
    == "7(b) Exemptions: Some boats are exempt.[- They are—-]"
}

const lead_in_ends: List<Text> = last_words + [
  "the U.S", "the Dock", "the Fund", "Mr", "Sec", "etc", "9 a.m", "(the Dock)", "these: 1", "due.1",
]

const starts: List<Text> = ["", "Boats pay ", "The owner pays. ", "The owner pays. Boats pay "]

test "a period before subsections is as sure as it would be before another sentence" (
  start: u8,
  end: u8,
  gap: u8,
) {
  for stop in [".", ".”", ".)"] {
    text = pick(starts, start) + pick(lead_in_ends, end) + stop + pick(["", " ", "\n"], gap)
    own = split(text)
    for at, each in own {
      in_prose = nth_sentence("{text} Go home.", at + 1, has_subsections: false)
      is_sure = in_prose == each.extent.of(text)
      expect nth_sentence(text, at + 1, has_subsections: true)
        == if is_sure { in_prose } else { none }
    }
  }
}

test "a question or an exclamation ends before subsections, as does any text that has none" {
  (stop, has_subsections) = each(("?", true), ("!", true), (".", false))
  text = "Boats enter {each("the U.S", "the Dock", "Acme Inc")}{stop}"
  expect nth_sentence(text, 1, has_subsections) == text
}

test "a heading's sentence never goes on into the subsections" {
  section = outline("1", subsections: [outline("a")], heading: "In the U.S.")
  expect located(section, passage("1", sentence: :nth(1), heading: true))
    == Extent { from: 0, to: 11 }
}
