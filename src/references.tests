// How references are read. Each form is tested on its own, and then by repealing what it names.
import ./helpers { code_of, compared, pick, previewed, previewed_section, problems }
import ./pair { Verdict }
import ./samples { boat_laws, boats, broken, code_citing, mooring, repeal_b }
import ./writing { append, outline, repeal }

fn read(text: Str) -> Text { find_all(text).map(reference => "{reference}").join("; ") }

test "a reference names a section or a part of one" {
  expect read("See section 12A(b)(3). Section 4.02, too.") == "section 12A(b)(3); section 4.02"
  expect read("Under subsection\u{a0}(b)(1) or clause (ii)") == "subsection (b)(1); clause (ii)"
  expect read("§7 and §§ 8, 9") == "section 7; section 8; section 9"
}

test "a reference may say what it's a part of" {
  expect read("paragraphs (1) and (3) of section 12(b)") == "section 12(b)(1); section 12(b)(3)"
  expect read("clause (i) of subparagraph (A) of paragraph (2)") == "paragraph (2)(A)(i)"
  expect read("subsection (a) of this section") == "subsection (a)"
  expect read("waiver under section 5 of the fee") == "section 5"
}

const scraps: List<Text> = [
  "section ", "paragraphs ", "§", "5", "(a)", "(1)", "(", ".", ", ", " or ", " of ", "é",
  "section 5", "(relating to ", ")", " et seq.", ", subsection (b)",
]

test "every label comes from the text" (picks: List<u8>) {
  text = picks.map(n => pick(scraps, n)).join("")
  for reference in find_all(text) {
    sources = (reference.extents + reference.shared).map(
      extent => copy extent.of(text).trim_chars(ascii_set("()"))
    )
    expect sources.sorted() == reference.labels.sorted()
  }
}

// ## A section's number

const number_parts: List<Text> = ["5", "101", "12A", "300gg"]
const links: List<Text> = [".", "-", "\u{2010}", "\u{2011}"]
const breaks: List<Text> = [" ", ". ", "--", "—", "...", ".--", "- ", "'", "\u{2011}\u{2011}"]

type Continuation = List<(u8, u8)> where it.size <= 3

test "a section's number is read whole, and without the next word" (
  first: u8,
  rest: Continuation,
  after: u8,
) {
  number = pick(number_parts, first)
    + rest.map(((link, part)) => pick(links, link) + pick(number_parts, part)).join("")
  expect read("section {number}{pick(breaks, after)}s")
    == "section " + number.replace("\u{2010}", "-").replace("\u{2011}", "-")
}

expect read("§" + "1".repeat(24)) == "section " + "1".repeat(24)
expect read("§" + "1".repeat(25)) == ""

test "a repeal breaks a reference whatever hyphen is in its number, or dash after it" {
  text = each("See section 5\u{2011}101.", "Under section 5-101--as amended--boats pay.")
  code = code_of([outline("1", text), outline("5"), outline("5-101")])
  expect previewed(code, [repeal("5-101")]).map(each => each.section) == ["1", "5-101"]
  expect previewed(code, [repeal("5")]).map(each => each.section) == ["5"]
}

// ## Lists

test "a list gives each of its items" {
  expect read("sections 4, 5(a), and 6") == "section 4; section 5(a); section 6"
  expect read("sections 4 and 5(a), (b), and (c)")
    == "section 4; section 5(a); section 5(b); section 5(c)"
  expect read("section 4, 5, or 6") == "section 4; section 5; section 6"
  expect read("subsections (g) through (i)") == "subsection (g); subsection (i)"
  expect read("section 5(a)(1), (2) and (b)") == "section 5(a)(1); section 5(a)(2); section 5(b)"
  expect read("subsection (a)(1)(A)(i), (ii) or (b)")
    == "subsection (a)(1)(A)(i); subsection (a)(1)(A)(ii); subsection (b)"
}

test "what follows a reference isn't taken for more of it" {
  expect read("section 5, 30 days later") == "section 5"
  expect read("section 5 and 10 others") == "section 5"
  expect read("sections 4 and 5, 30 days later") == "section 4; section 5"
  expect read("sections 4(a) and (b), 30 days later") == "section 4(a); section 4(b)"
  expect read("apply section 5 to 30 boats") == "section 5"
  expect read("under subsection (a)--(i) pay") == "subsection (a)"
  expect read("(1) obey subsection (a), and (2) pay") == "subsection (a)"
  expect read("(1) obey section 5, and (2) pay") == "section 5"
}

test "a repeal breaks a reference wherever it comes in a list" {
  text = each(
    "See section 7(a), 7(b)(2), and 7(c).",
    "See sections 7(a) and (c), 8, and 7(b)(2).",
    "See paragraphs (1) to (2) of section 7(b).",
    "See paragraphs (1)–(2) of section 7(b).",
    "PARAGRAPHS (1) AND (2) OF SECTION 7(b)",
  )

  expect broken(text, [repeal("7(b)(2)")]) == ["8: section 7(b)(2) repealed"]
}

test "a list may follow \"of\"" {
  expect broken("See paragraph (1) of subsection (b) or (d) of section 7.", [repeal_b])
    == ["8: section 7(b)(1) repealed", "8: section 7(d)(1) missing already"]
  expect broken("See subsection (b) of sections 7 and 9 of the Rivers Act.", [repeal_b]) == []
}

// These lists are written out from the provisions that they mean.
type Length = Int where 1 <= it <= 3
data Series { length: Length, joint: u8, is_singular: Bool }

const last_joints: List<Text> = [
  " and ", ", and ", " or ", ", or ", " and/or ", ", and/or ", " through ", " to ", "–",
]

fn Series.join(self, items: [Text]) -> Text {
  if @length == 1 { return items[0] }
  items[..@length - 1].join(", ") + pick(last_joints, @joint) + items[@length - 1]
}

fn Series.written(self, level: Level, items: [Text]) -> Text {
  // Bare numbers after a singular "section" may be quantities.
  is_singular = @length == 1 or (@is_singular and items[0].has('('))
  "{level.name}{if is_singular { "" } else { "s" }} {@join(items)}"
}

const tiers: List<(Level, List<Text>)> = [
  (:section, ["7", "8", "9"]),
  (:subsection, ["(a)", "(b)", "(c)"]),
  (:paragraph, ["(1)", "(2)", "(3)"]),
]

type Nest = List<Series> where 1 <= it.size <= 3

test "lists that are joined by \"of\" give every combination" (nest: Nest) {
  var phrases = List<Text>()
  var expected: List<Text> = ["section "]
  for at, series in nest {
    (level, items) = tiers[at]
    phrases.insert(0, series.written(level, items))
    expected = expected.flat_map(outer => items[..series.length].map(item => outer + item))
  }

  text = phrases.join(" of ")
  expect read("Under {text}, boats pay.") == expected.join("; ")
  expect read(text.upper_ascii()).lower_ascii() == expected.join("; ")
  expect read("Under {text} of the Rivers Act, boats pay.") == ""
}

test "each item of a list may have a list of its own" (outer: Series, inner: [Series; 3]) {
  labels = tiers[1].1
  items = List.filled_by(3, at => "{at + 1}{inner[at].join(labels)}")
  expected = List.filled_by(outer.length, at => {
    labels[..inner[at].length].map(label => "section {at + 1}{label}").join("; ")
  })

  expect read("Under {outer.written(:section, items)}, boats pay.") == expected.join("; ")
}

test "a list of sections goes on past a comma after its \"and\" or \"or\"" {
  (text, cite) = each(
    ("See sections 7(a) and 7(b), 6, and 30.", "6"),
    ("See sections 7(a) and 7(b), 6, and 30.", "30"),
    ("See sections 4 and 5, 7(b), and 8.", "7(b)"),
    ("See §§ 4 or 5, 6, or 8 through 30.", "30"),
  )

  expect broken(text, [repeal(cite)]) == ["8: section {cite} repealed"]
}

test "such a list takes in no quantity after it, and may be another law's" {
  text = each(
    "Under sections 4 and 5, 30 days are allowed.",
    "Under sections 4 and 5, 7(b), 30 days are allowed.",
    "See sections 7(a) and 7(b), 6, and 30 of the Rivers Act.",
  )

  expect broken(text, [repeal("7(a)"), repeal("30")]) == []
}

test "a bare number after such a list's range counts only if it follows an \"and\"" {
  expect broken("See sections 4 and 5 through 6, 7.", [repeal("7")]) == []
  expect broken("See sections 4 and 5 through 6, and 7.", [repeal("7")])
    == ["8: section 7 repealed"]

  code = code_of(boat_laws("See sections 4 and 5 through 6, 7."))
  expect previewed(code, [repeal("7")]).map(each => each.section) == ["7"]
}

test "a repeal interferes with the last item of a list that the other bill inserts" {
  refer = append("8(b)", " See sections 7(a) and 7(b), 6, and 30.")
  comparison = compared(code_citing("Pay $5 under section 6(a)."), "8", [refer], [repeal("30")])
  expect comparison.interference.map(each => (each.kind, each.bill)) == [(:reference, "A")]
  expect Verdict {}.after([comparison]).interfere
}

// An item that comes after a list's "and" or "or". It may be a range.
data Later { joint: Joint, has_label: Bool, range: u8? }
type Joint = comma | word(u8)
type Tail = List<Later> where it.size <= 4

const conjunctions: List<Text> = [" and ", ", and ", " or ", ", OR ", " and/or "]
const plurals: List<Text> = ["sections ", "Secs. ", "§§"]

fn Later.cites(self, nth: Int) -> List<Text> {
  first = "{nth}1{if @has_label { "(b)" } else { "" }}"
  if @range is none { [first] } else { [first, "{nth}9"] }
}

fn Later.text(self, nth: Int) -> Text {
  joint = if @joint is :word(n) { pick(conjunctions, n) } else { ", " }
  joint + @cites(nth).join(pick([" through ", " to ", "–"], @range else 0))
}

test "a plural list is read as far as its last item that has a label or a conjunction" (
  plural: u8,
  conjunction: u8,
  second: Later,
  tail: Tail,
) {
  items = [Later { ..second, joint: :word(conjunction) }] + tail
  text =
    pick(plurals, plural) + "4" + List.filled_by(items.size, at => items[at].text(at + 1)).join("")
  last = items.find_last_where(item => item.has_label or item.joint is :word(_))
    else panic("the second item has a conjunction")
  cites = ["4"] + List.filled_by(last + 1, at => items[at].cites(at + 1)).flat_map(each => each)
  for rest in [" apply.", ", 30 days are allowed.", ", 30 to 60 days are allowed."] {
    expect read("Under {text}{rest}") == cites.map(cite => "section {cite}").join("; ")
  }

  if last == items.size - 1 {
    expect read("Under {text} of the Rivers Act") == ""
    expect read("subsection (a) of {text}") == cites.map(cite => "section {cite}(a)").join("; ")
  }
}

test "each form of item counts after the comma, but only in a plural list" {
  start = "section 4; section 5"
  expect read("sections 4 and 5, 7(a), (b), 30 days") == "{start}; section 7(a); section 7(b)"
  expect read("sections 4 and 5, 7(a) and (b), 30 to 60 days")
    == "{start}; section 7(a); section 7(b)"
  expect read("sections 4 and 5, 6, 7, subsection (b)") == "{start}; section 6; section 7(b)"
  expect read("sections 4 and 5, 6 through 7(b)") == "{start}; section 6; section 7(b)"
  expect read("sections 4 and 5, 6, and 15 U.S.C. 78") == "{start}; section 6"
  expect read("sections 4 and 5, 30 or 60 days") == "{start}; section 30; section 60"
  expect read("subsections 7(a) and 7(b), 8(a)") == "section 7(a); section 7(b); section 8(a)"
  expect read("section 4 or 5, 7(b), or 8") == start
}

// An item's own "and" isn't the list's.
expect read("sections 4(a) and (b), 5 through 8")
  == "section 4(a); section 4(b); section 5; section 8"

test "lists multiply to at most 100 references, but the first is always read whole" {
  (inner, outer, count) = each((10, 10, 100), (10, 11, 100), (150, 2, 150))
  text = "paragraphs (1){", (1)".repeat(inner - 1)} of sections 7{", 7".repeat(outer - 1)}"
  expect find_all(text).size == count
}

// ## Each way to name the same provisions

test "a repeal breaks a reference, whatever it calls the provision" {
  text = each(
    "See subsection 7(b).",
    "See Sec. 7(b).",
    "See subdivision (b) of Section 7.",
    "See section 7, subsection (b).",
  )

  expect broken(text, [repeal_b]) == ["8: section 7(b) repealed"]
}

expect broken("See paragraph 7(b)(1).", [repeal_b]) == ["8: section 7(b)(1) repealed"]

// The words are in {braces}, and may be in any case. Each _ is a list of labels.
const namings: List<Text> = [
  `{section} 7_`,
  `§ 7_`,
  `{sec.} 7_`,
  `{secs.}7_`,
  `{subsection} 7_`,
  `{subdivisions} 7_`,
  `{paragraph} 7_`,
  `{subparagraphs} 7_`,
  `{clause} 7_`,
  `{subclause} 7_`,
  `{subsection} _ {of section} 7`,
  `{subdivision} _ {of sec.} 7`,
  `{subdivisions} _ {of} § 7`,
  `{section} 7, {subsection} _`,
  `{sec.} 7, {subdivisions} _`,
  `§7,{subsections}_`,
]

const spaces: List<Text> = [" ", "\u{a0}", " \n "]

type Casing = small | capitals | first_capital
data Print { casing: Casing, space: u8 }

fn Print.of(self, pattern: Str) -> Text {
  var text = ""
  for at, piece in pattern.split_in(ascii_set("\{}")) {
    capitals = match @casing {
      :capitals if at % 2 == 1 => piece.size
      :first_capital if at % 2 == 1 => 1
      else => 0
    }

    text.add(piece[..capitals].upper_ascii() + piece[capitals..])
  }

  text.replace(" ", pick(spaces, @space))
}

test "each way to name some provisions reads as just those" (series: Series, print: Print) {
  labels = tiers[1].1
  expected = labels[..series.length].map(label => "section 7{label}").join("; ")
  for naming in namings {
    text = print.of(naming.replace("_", series.join(labels)))
    expect read("Under {text}, boats pay.") == expected
    expect read("Under section 6, {text} applies.") == "section 6; {expected}"
    expect read("Under clause (i) of {text}, boats pay.") == expected.replace(")", ")(i)")
    expect read("Under {text} of the Rivers Act, boats pay.") == ""
  }
}

expect read("sections 6, sec.7(a)") == "section 6; section 7(a)"

test "forms that aren't known are read only as far as they are" {
  expect read("section 7 (b)") == "section 7"
  expect read("section 5 or 30 days") == "section 5; section 30"
  expect read(each("subsection 7", "paragraph 7 (b)", "sec 7", "subsec. 7(b)", "parsec. 7")) == ""
}

// ## "section 7, subsection (b)"

test "a section that has its subsection by \"of\" doesn't take another after a comma" {
  text = "Notwithstanding subsection (a) of section 7, subsection (b) applies to tugs."
  expect broken(text, []) == []
  expect broken(text, [repeal("7(a)")]) == ["8: section 7(a) repealed"]
  expect broken(text, [repeal("8(b)")]) == ["8: subsection (b) repealed"]
  expect broken(text, [repeal("7(b)")]) == []
}

test "a paragraph's subsection may come before its section or after it" {
  text = each(
    "Notwithstanding paragraph (1) of subsection (b) of section 7, subsection (b) applies.",
    "See paragraph (1) of section 7, subsection (b).",
  )

  expect broken(text, [repeal("7(b)(1)")]) == ["8: section 7(b)(1) repealed"]
}

test "a subsection that says which section it's in stays apart from the one before it" (
  series: Series,
  print: Print,
) {
  for owner in [`{this section}`, `{section} 6`, `{secs.} 5 and 6`, "§ 6"] {
    text = print.of(`{subsections} ` + series.join(tiers[1].1) + ` {of} ` + owner)
    expect read("section 7, {text}") == "section 7; {read(text)}"
  }
}

test "a reference that names a subsection reads the same when another follows its comma" (
  series: Series,
  sections: Series,
  next: Series,
  print: Print,
) {
  owners = sections.written(:section, tiers[0].1)
  for naming in namings + [`{subsections} _ {of} ` + owners, `{subsection} _ {of} § 7 {et seq.}`] {
    for lead in ["", "paragraph (1) of ", "clause (i) of paragraphs (1) and (2) of "] {
      first = print.of(lead + naming.replace("_", series.join(tiers[1].1)))
      for word in [`{subsection} `, `{subdivisions} `] {
        second = print.of(word + next.join(tiers[1].1))
        expect read("Despite {first}, {second} applies.") == "{read(first)}; {read(second)}"
      }
    }
  }
}

test "a subsection joins any bare number of a list, and nothing else" {
  expect read("sections 6 and 7, subsection (b)(1)") == "section 6; section 7(b)(1)"
  expect read("sections 6, subsection (a), and 7") == "section 6(a); section 7"
  expect read("section 7(a), subsection (b)") == "section 7(a); subsection (b)"
  expect read("section 7 and subsection (b)") == "section 7; subsection (b)"
  expect read("section 7, paragraph (1)") == "section 7; paragraph (1)"
  expect read("paragraph 7, subsection (b)") == "subsection (b)"
}

test "\"thereof\" is this code's just after a section's own subsections" (
  series: Series,
  print: Print,
) {
  for naming in namings {
    text = print.of(naming.replace("_", series.join(tiers[1].1)))
    for lead in ["", "clause (i) of "] {
      expected = if naming.contains("7,") { read(lead + text) } else { "" }
      expect read("Under {lead}{text} thereof, boats pay.") == expected
      expect read("Under {lead}{text}, inclusive, thereof, boats pay.") == expected
    }

    for law in other_laws { expect read("{law} {text} thereof") == "" }
  }
}

test "\"thereof\" goes by the last section in its list" {
  expect read("sections 6 and 7, subsection (b) thereof") == "section 6; section 7(b)"
  expect read("sections 6, subsection (a), and {each("7", "7(b)", "7(a) or (b)")} thereof") == ""
  expect find_all(
    "clauses (i){", (i)".repeat(99)} of sections 6 and 7, subsection (b) thereof"
  ).size == 100
}

test "a repeal breaks a section's subsection \"thereof\", unless that's another law's section" {
  expect broken("See section 7, subsection (a) thereof.", [repeal("7(a)")])
    == ["8: section 7(a) repealed"]
  expect broken("See 15 U.S.C. section 7, subsection (a) thereof.", [repeal("7(a)")]) == []
}

// ## Subdivisions

expect broken("See subdivision (1) of subsection (a) of section 7.", [repeal("7(a)")])
  == ["8: section 7(a)(1) repealed"]

test "a subdivision of this subsection is broken only once its paragraph is repealed" {
  inner = [outline("1", "A form."), outline("2", "See subdivision (1) of this subsection.")]
  code = code_of([outline("7", subsections: [outline("a", subsections: inner)])])
  expect problems(previewed_section(code, "7", [])) == []
  expect problems(previewed_section(code, "7", [repeal("7(a)(1)")]))
    == ["7(a)(2): paragraph (1) repealed"]
}

test "a subdivision of a subsection reads as a paragraph does" (
  inner: Series,
  outer: Series,
  print: Print,
) {
  owner = `{of} ` + outer.written(:subsection, tiers[1].1).replace("subsection", `{subsection}`)
  paragraphs = "{inner.written(:paragraph, tiers[2].1)}ASIDE {owner}"
  for around in ["_", "_ of § 7", "clause (i) of _", "section 7, _", "_ thereof", "_ of title 5"] {
    for aside in ["", ", inclusive,", " (relating to fees)"] {
      text = around.replace("_", paragraphs.replace("ASIDE", aside))
      expect read(print.of(text.replace("paragraph", `{subdivision}`))) == read(print.of(text))
    }
  }
}

test "a subdivision of this subsection is a paragraph" (series: Series, print: Print) {
  labels = tiers[2].1
  expected = labels[..series.length].map(label => "paragraph {label}").join("; ")
  text = print.of(`{subdivisions} ` + series.join(labels) + ` {of this subsection}`)
  expect read(text) == expected
  expect read("section 7, {text}") == "section 7; {expected}"
}

test "any other subdivision is a subsection" {
  rest = each("", " of this section", " of subsectional maps", " of this subsectional map")
  expect read("subdivision (b){rest}") == "subsection (b)"
  expect read(each("subdivision (1) of subdivision (b)", "subsection (1) of subsection (b)")) == ""
}

// ## Other laws

test "other laws and other words are passed over" {
  expect read(
    each(
      "section 5 of the Rivers Act",
      "paragraph (1) of section 552 of title 5",
      "subsection (a) of that section",
      "section 5 of such title",
      "section 5 of said chapter",
      "subsection (a) of paragraph (1)",
      "subsection (a) thereof",
      "this section applies at intersection 5",
      "subsection (a b)",
      "§",
    )
  ) == ""
}

const other_laws: List<Text> = ["15 U.S.C.", "15 U.S.C.A.", "40 C.F.R.", "15 USC", "(USCA", "CFR"]

// None of these puts another law's name directly before what follows.
const lookalikes: List<Text> = [
  "", "under", "MUSC", "ÉCFR", "non-USC", "USCIS", "usc", "U.S.", "U.S.C", "the CFR.",
  "in 15 U.S.C.,", "in 15 U.S.C. and",
]

const signs: List<Text> = ["§", "§ ", "§§ ", "section ", "sections ", "Section ", "sec. ", "SECS. "]
const joints: List<Text> = [", ", " and ", ", or ", "; "]

table Items | written: Str         | cited: Str {
  one       | "7(b)"               | "7(b)"
  numbers   | "60.1, 60.2, or 5-1" | "60.1 60.2 5-1"
  siblings  | "8(a) and (b)"       | "8(a) 8(b)"
}

data Phrase { is_other_law: Bool, lead: u8, space: u8, sign: u8, items: Items, joint: u8 }

test "in any mix of laws, just this code's references are read" (phrases: List<Phrase>) {
  var text = "", expected = List<Text>()
  for phrase in phrases {
    text.add(pick(if phrase.is_other_law { other_laws } else { lookalikes }, phrase.lead))
    text.add(pick(spaces, phrase.space) + pick(signs, phrase.sign) + phrase.items.written)
    text.add(pick(joints, phrase.joint))
    if not phrase.is_other_law {
      expected.append(phrase.items.cited.words().map(cite => "section {cite}"))
    }
  }

  expect read(text) == expected.join("; ")
}

expect read("15 U.S.C.§7 and §8") == "section 8"

test "another law's title isn't taken for the end of a list" {
  expect read("section 7(b), or 15 U.S.C. § 60.1") == "section 7(b)"
  expect read("section 4, 5, or 15 U.S.C.A. § 7") == "section 4; section 5"
  expect read("sections 4 and 5 and 40 CFR section 60.1") == "section 4; section 5"
  expect read("under sections 4 and 5 USC students pay") == "section 4"
}

// A form that isn't taken for another law is read like any other prose.
expect read("§§ 7(b), 15 U.S.C., § 60.1") == "section 7(b); section 60.1"

test "a number before a federal code's name is never a section" (series: Series, space: u8) {
  numbers = tiers[0].1
  text = "sections {series.join(numbers)}{pick(spaces, space)}"
  all = numbers[..series.length].map(number => "section {number}")
  for name in ["U.S.C.", "U.S.C.A.", "C.F.R.", "USC", "USCA", "CFR"] {
    for rest in ["", " 78", ", part 60", " § 78"] {
      expect read(text + name + rest) == all[..all.size - 1].join("; ")
    }
  }

  for word in ["USCIS", "CFRs", "USC-run", "usc"] { expect read(text + word) == all.join("; ") }
}

expect read("subsection (b) of section 15 U.S.C. 78") == ""

test "a reference to a federal law isn't reported as broken" {
  code = code_of([
    mooring,
    outline("8", "See 15 U.S.C. § 7(b), 40 CFR §§ 60.1 and 60.2, and section 7(b)."),
    outline("9", "See 15 U.S.C. section 7(b)."),
  ])

  shown = previewed(code, [repeal_b])
  expect shown.map(each => each.section) == ["7", "8"]
  expect problems(shown[1]) == ["8: section 7(b) repealed"]
}

test "a repeal doesn't break a reference to another law or another section" {
  text = each(
    "See section 7(b) et seq. of the Rivers Act.",
    "See sections 7(a) to 7(b), inclusive, of the Rivers Act.",
    "See subsection 7(b) of the Rivers Act.",
    "See section 7, subsection (b) of the Rivers Act.",
    "See 15 U.S.C. sec. 7(b).",
    "See section 7 or 15 U.S.C. 78.",
    "See section 7, subsection (b) of this section.",
    "See section 7, subsection (b) of section 6.",
  )

  expect broken(text, [repeal_b]) == []
}

// ## Asides after an item

expect read("section 5 and/or 6") == "section 5; section 6"

test "a repeal breaks a reference after \"and/or\" or an aside" {
  text = each(
    "See section 7(a) and/or (b).",
    "See subsections (a) through (b), inclusive, of section 7.",
    "See sections 7(a) (relating to fees) and 7(b) (relating to dates).",
    "See section 7(a) (relating to fees under section 7(b)).",
  )

  expect broken(text, [repeal_b]) == ["8: section 7(b) repealed"]
}

// Each with the references that are inside it.
const asides: List<(Text, List<Text>)> = [
  (` {inclusive}`, []),
  (`, {inclusive}`, []),
  (`, {inclusive},`, []),
  (` {et seq.}`, []),
  (` {et seq.},`, []),
  (`, {et seq.},`, []),
  (` ({relating to} fees)`, []),
  (`({relating to} tugs (and 2 more) of the Board)`, []),
  (` ({relating to} section 1(x)(4) and (5))`, ["section 1(x)(4)", "section 1(x)(5)"]),
  (` ({relating to} section 2 ({relating to} section 3) of title 5)`, ["section 3"]),
]

type Asides = List<u8> where it.size <= 2

test "asides add their own references to a list, and change nothing else" (
  series: Series,
  picks: [Asides; 3],
  print: Print,
) {
  chosen = List.filled_by(3, at => picks[at].map(n => asides[Int(n) % asides.size]))
  inside = chosen[..series.length].flat_map(all => all.flat_map(aside => aside.1))
  for (level, labels) in tiers {
    var text = series.written(level, labels)
    for at, label in labels {
      text = text.replace(label, label + chosen[at].map(aside => aside.0).join(""))
    }

    text = print.of(text.replace(",,", ","))
    for ending in [" now", " of section 6", " of the Rivers Act", " thereof"] {
      plain = find_all(series.written(level, labels) + ending).map(each => "{each}")

      // After a list of sections, "section 6" is a reference of its own.
      list = plain.first_items(series.length)
      expect read("{text}{ending}; section 4")
        == (list + inside + plain[list.size..] + ["section 4"]).join("; ")
    }
  }
}

expect read("sections 7, 8, inclusive,–9") == "section 7; section 8; section 9"

test "an aside may come before or after a section's own subsection" {
  expect read("section 7 (relating to fees), subsection (b)") == "section 7(b)"
  expect read("section 7, subsection (b) et seq. of this section") == "section 7; subsection (b)"
}

test "a list ends at any other bracket or word, or at a bracket that isn't closed" {
  between = each("(on fees)", "(relating tolls)", "(relating to fees", "inclusively", "et al.")
  expect read("section 7(a) {between} or (b), section 8") == "section 7(a); section 8"
}

test "brackets may be nested to any depth" {
  text = "§ 7 (relating to ".repeat(20_000) + ")".repeat(each(0, 20_000))
  expect find_all(text).size == 20_000
}
