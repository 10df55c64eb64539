// Whose a reference is, and how it read to each of its writers. rewrite.tests has the references
// that a rewrite repeats.
import ./bill
import ./breakage { Fault }
import ./helpers { blamed, code_of, compared, comparisons, problems_by_order, summary }
import ./pair { Verdict }
import ./samples { broken, mooring_code, on_citer, shift_down }
import ./writing { add, append, insert, outline, passage, renumber, replace_words, rewrite, strike }

test "a conforming amendment mends only the reference that it touches" {
  conform = replace_words("8", "(c)", "(d)")
  expect broken("See subsections (b) and (c) of section 7.", [renumber("7", "b>c c>d"), conform])
    == ["8: section 7(b) renumbered to 7(c)"]
}

test "text that's inserted beside a reference doesn't make it the bill's" {
  (side, text) = each(("after", " as amended"), ("before", " "))
  beside = insert(side, passage("8", "7(b)"), text)
  expect broken("See section 7(b).", [renumber("7", "b>c c>b"), beside])
    == ["8: section 7(b) renumbered to 7(c)"]
}

// ## References that are written in parts

test "a reference that fails both of its writers is reported for the one that wrote its first label" {
  all = comparisons(
    mooring_code(),
    [replace_words("8", "(b)", "(z)")],
    [replace_words("8", "7", "8")],
  )
  for each in all[0].results { expect summary(each) == ["8: B's section 8(z) missing"] }
}

test "changing a list's section makes all of its items the bill's" {
  (first, second) = (replace_words("8", "9", "7"), renumber("7", "a>x b>y"))
  expect problems_by_order(on_citer("See section 9(a) and (b).", [first], [second]))[0]
    == ["8: A's section 7(a) renumbered to 7(x)", "8: A's section 7(b) renumbered to 7(y)"]
}

test "a reference is reported when the other bill changes the rest of it" {
  second = each(insert("after", passage("8", "(b)"), " or (c)"), replace_words("8", "(b)", "(c)"))
  comparison = on_citer("See section 7(b).", [replace_words("8", "7", "6")], [second])
  expect comparison.interference.map(each => each.kind) == [:reference]
  for each in comparison.results {
    expect each.shown.value.broken_references.map(broken => broken.reference) == ["section 6(c)"]
  }
}

test "a conforming amendment mends every item that shares its label" {
  conformed = [copy shift_down, replace_words("8", "(b)", "(c)")]
  expect problems_by_order(on_citer("See section 7(b)(1) and (2).", conformed, []))[0] == []

  comparison =
    on_citer("See section 7(b)(1).", conformed, [insert("after", passage("8", "(1)"), " or (2)")])
  expect problems_by_order(comparison)[0] == [] and blamed(comparison) == []
}

test "retyping a shared label doesn't mend the items after it" {
  first = [renumber("7", "a>z b>c c>b"), replace_words("8", "7(a)", "7(z)")]
  expect problems_by_order(on_citer("See section 7(a) and (b).", first, []))[0]
    == ["8: section 7(b) renumbered to 7(c)"]
}

test "a conformed item isn't taken for a supplied one that used to read the same" {
  first = [copy shift_down, replace_words("8", "(c)", "(d)"), replace_words("8", "(b)", "(c)")]
  text = "See section 7(b)(1) and (2), and section 7(c)(1) and (2)."
  expect problems_by_order(on_citer(text, first, []))[0] == []
}

test "a reference is reported when the other bill strikes what it's a part of" {
  comparison = on_citer(
    "See subsection (a) of section 7.",
    [
      replace_words("8", " of section 7", ""),
      add("at_end", "8", outline("a")),
      add("at_end", "8", outline("c")),
    ],
    [insert("after", passage("8", "(a)"), " or (c)")],
  )

  for found in problems_by_order(comparison) {
    expect found == ["8: B's subsection (c) renumbered to 7(c)"]
  }

  expect blamed(comparison) == ["reference B"]
}

// ## Two bills that change different parts of one list

// Sections 7 and 9 have subsections (b) and (c), and each of those has paragraphs (1) to (5).
table Part   | words: Str | becomes: Str {
  section    | "7"        | "9"
  subsection | "(b)"      | "(c)"
  first      | "(1)"      | "(3)"
  second     | "(2)"      | "(4)"
  extra      | " and"     | ", (5) and"
  prose      | "See"      | "Read"
}

// Some changes to the list, and the sections whose (b) and (c) trade places.
data Changes { parts: List<Part> = [], swapped: List<Text> = [] }

fn Changes.label(self, which: Part) -> Str {
  if @parts.has(which) { which.becomes } else { which.words }
}

fn Changes.paragraph(self, item: Part) -> Str {
  if item is :extra { "(5)" } else { @label(item) }
}

// The supplied citation of the provision that an item of the list leads to.
fn Changes.reaches(self, item: Part) -> Text {
  was_c = @parts.has(:subsection) != @swapped.has(@label(:section))
  "{@label(:section)}{if was_c { "(c)" } else { "(b)" }}{@paragraph(item)}"
}

fn Changes.writes(self, item: Part) -> Bool {
  @parts.any(each => each == item or (item is not :extra and each is :section | :subsection))
}

fn Changes.instructions(self) -> List<Text> {
  @parts.map(each => replace_words("8", each.words, each.becomes))
    + @swapped.map(number => renumber(number, "b>c c>b"))
}

test "an item is reported just when it misses what one of its writers meant" {
  (one, other) = (each(Part.all), each(Part.all))
  if one == other { return }
  a = Changes { parts: [one], swapped: if each(true, false) { ["7"] } else { [] } }
  b = Changes { parts: [other], swapped: if each(true, false) { ["9"] } else { [] } }
  both = Changes { parts: [one, other], swapped: a.swapped + b.swapped }
  text = each(
    "See section 7(b)(1) and (2).",
    "See paragraphs (1) and (2) of subsection (b) of section 7.",
  )

  paragraphs = List.filled_by(5, n => outline("{n + 1}"))
  inner = ["b", "c"].map(label => outline(label, subsections: paragraphs))
  code = code_of([
    outline("7", subsections: inner),
    outline("9", subsections: inner),
    outline("8", text),
  ])
  comparison = compared(code, "8", a.instructions(), b.instructions())
  reported = comparison.results[0].shown.value.broken_references
  for item in [Part.first, Part.second, Part.extra] {
    if item is :extra and not both.parts.has(item) { continue }
    writers: List<(Text?, Changes)> = [("A", a), ("B", b)]
    var meanings = writers.filter(each => each.1.writes(item))
    if meanings.is_empty() { meanings.push((none, Changes {})) }
    missed = meanings.filter(each => each.1.reaches(item) != both.reaches(item)).map(each => each.0)
    match reported.first_where(each => each.reference.ends_with(both.paragraph(item))) {
      some(found) => expect found.was_sound and missed.has(found.written_by)
      none => expect missed == []
    }
  }
}

// ## References that become another law's

const cite_7 = replace_words("8", "6", "7")
const cite_rivers = insert("before", passage("8", "now"), "of the Rivers Act ")

test "a reference is replaced when the other bill makes it another law's" {
  comparison = on_citer("See section 6(b) now.", [cite_7], [cite_rivers])
  expect comparison.results.size == 1
  shown = comparison.results[0].shown.value
  expect shown.law()[0].text == "See section 7(b) of the Rivers Act now."
  expect problems_by_order(comparison)[0] == ["8: A's section 7(b) replaced"]
  expect not shown.broken_references[0].already_broken
  expect blamed(comparison) == ["reference A"]
  expect Verdict {}.after([comparison]) == Verdict { order_matters: false, interfere: true }
}

test "one bill may make its own reference or a supplied one another law's" {
  expect broken("See section 6(b) now.", [cite_rivers]) == []
  expect broken("See section 6(b) now.", [cite_7, cite_rivers]) == []
}

// In these generated pairs, A writes some references, and B strikes them, changes them or makes
// them another law's. Many read the same, so only its place in the text tells one from another.

// Section 7 has no (z).
table Label | written: Str | changed: Str {
  a         | "(a)"        | "(b)"
  b         | "(b)"        | "(a)"
  z         | "(z)"        | "(z)"
}

// Each way to cite another law, as an insertion before some words.
table Law | words: Str | inserted: Str {
  named   | "now"      | "of the Rivers Act "
  titled  | "now"      | "et seq. of title 5 "
  thereof | "now"      | "thereof "
  federal | "section"  | "15 U.S.C. "
}

// One sentence, and what B does to it.
data Slot { label: Label, law: Law, was_other_law: Bool, fate: Fate, is_relabeled: Bool }
type Fate = kept | struck | sent_away
type Slots = List<Slot> where 1 <= it.size <= 5

fn Slot.text(self, number: Str) -> Text {
  plain = "See section {number}{@label.written} now."
  if @was_other_law { plain.replace(@law.words, @law.inserted + @law.words) } else { plain }
}

fn Slot.instructions(self, number: bill.Count) -> List<Text> {
  sentence: bill.Ordinal = :nth(number)
  if @fate is :struck { return [strike(passage("8", sentence: sentence))] }

  var all = List<Text>()
  if @is_relabeled {
    all.push(strike(passage("8", @label.written, sentence: sentence), @label.changed))
  }

  if @fate is :sent_away and not @was_other_law {
    all.push(insert("before", passage("8", @law.words, sentence: sentence), @law.inserted))
  }

  all
}

fn Slot.report(self) -> (Text, Fault, Text?)? {
  if @was_other_law or @fate is :struck { return none }
  reference = "section 7{if @is_relabeled { @label.changed } else { @label.written }}"
  match (@fate, @label) {
    (:sent_away, :z) => none
    (:sent_away, _) => (reference, :replaced, none)
    (_, :z) => (reference, :missing, none)
    else => if @is_relabeled { (reference, :renumbered, "7{@label.written}") } else { none }
  }
}

fn reports(result: pair.Result) -> List<(Text, Fault, Text?)> {
  broken = result.shown.value.broken_references
  expect broken.all(each => each.written_by == "A" and not each.already_broken)
  broken.map(each => (each.reference, each.problem, each.now_at))
}

const each_6_to_7 = strike(passage("8", "6", :each), "7")
const strike_first = strike(passage("8", sentence: :nth(1)))

test "a reference is replaced just when it reached a provision, and the other bill sent it away" (
  slots: Slots,
  writes_all: Bool,
) {
  var second = List<Text>()
  for at, slot in reverse slots { second.append(slot.instructions(at + 1)) }

  text = slots.map(slot => slot.text(if writes_all { "7" } else { "6" })).join(" ")
  comparison = if writes_all {
    on_citer("", [append("8", text)], second)
  } else {
    on_citer(text, [each_6_to_7], second)
  }

  // If A writes all of the text, B can only amend it by coming second.
  expected = slots.filter_map(slot => slot.report())
  for result in comparison.results.first_items(if writes_all { 1 } else { 2 }) {
    expect reports(result) == expected
  }

  expect comparison.interference.any(each => each.kind is :reference)
    == expected.any(each => each.1 is not :missing)
}

test "a rewrite's references fare the same, however many of them it only repeats" (
  slots: Slots,
  is_repeated: [Bool; 5],
) {
  var second = List<Text>()
  for at, slot in reverse slots { second.append(slot.instructions(at + 1)) }

  supplied =
    List.filled_by(slots.size, at => slots[at].text(if is_repeated[at] { "7" } else { "6" }))
  first = rewrite("8", slots.map(slot => slot.text("7")).join(" "))
  expect reports(on_citer(supplied.join(" "), [first], second).results[0])
    == slots.filter_map(slot => slot.report())
}

test "a reference is followed into another law, whatever else the other bill writes around it" {
  (text, words, insertion, reference) = each(
    ("See section 6 now.", "now", "U.S.C. 78", "section 7"),
    ("See section 6(b) now.", "section", "15 U.S.C. §", "section 7(b)"),
    ("See section 6(b) now.", "now", "or (a) of title 5", "section 7(b)"),
    ("See section 6(z) and (b) now.", "(z) and (b) now", "(b) of title 5", "section 7(b)"),
    ("See section 6(b) now.", "(b) now", "(a) of title 5", "section 7(a)"),
    ("See subsection (b) of section 6 now.", "now", "of title 5", "section 7(b)"),
  )

  second = replace_words("8", words, insertion)
  for result in on_citer(text, [each_6_to_7], [second]).results {
    expect reports(result) == [(copy reference, :replaced, none)]
  }
}

test "a reference is told from a struck one, even if the other bill strikes right beside it" {
  text = "See section 6(b) thereof. See section 6(b) now."
  (first, words, insertion, reference) = each(
    (copy each_6_to_7, "(b) now", "(a) of title 5", "section 7(a)"),
    (insert("after", passage("8", "(b)", :each), " or § 7"), " now", " of title 5", "section 7"),
  )

  second: List<Text> = [strike_first, replace_words("8", words, insertion)]
  for result in on_citer(text, [first], second).results {
    expect reports(result) == [(copy reference, :replaced, none)]
  }
}

test "a reference is replaced when the other bill moves its insertion into another law's citation" {
  first = strike(passage("8", "6", :nth(1)), "7")
  second: List<Text> = [strike(passage("8")), append(each("8", "8(b)"), "15 USC § 6(b)")]
  expect reports(on_citer("See section 6(b) now.", [first], second).results[1])
    == [("section 7(b)", :replaced, none)]
}

test "a reference isn't replaced by another law's that only reads the same" {
  side = each("before", "after")
  second = insert(side, passage("8"), " See 15 USC § 6(b). ")
  for result in on_citer("See section 6(b) now.", [each_6_to_7], [second]).results {
    expect reports(result) == []
  }
}

test "a reference that the other bill changes isn't taken for one that it strikes" {
  first = append("8", "See § 7(z). See § 7(b).")
  second: List<Text> = [strike_first, replace_words("8", "(b)", "(a)")]
  expect reports(on_citer("", [first], second).results[0])
    == [("section 7(a)", :renumbered, "7(b)")]
}

test "an item that's added to another law's list isn't taken for a reference that's struck" {
  second: List<Text> = [strike_first, insert("after", passage("8", "(a)"), " or (b)")]
  for result in on_citer("See § 6(b). See § 6(a) of title 5.", [each_6_to_7], second).results {
    expect reports(result) == []
  }
}

test "a reference is followed when the other bill cuts it in two" {
  first = append("8", "subsection (b) of § 7")
  second = replace_words("8", "of", "of title 5, and")
  expect reports(on_citer("", [first], [second]).results[0])
    == [("subsection (b)", :replaced, none)]
}

test "another law's reference is checked once the other bill makes it this code's" {
  second = strike(passage("8", " of title 5"))
  for result in on_citer("See section 6(b) or (z) of title 5.", [each_6_to_7], [second]).results {
    expect reports(result) == [("section 7(z)", :missing, none)]
  }
}
