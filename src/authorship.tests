// Generated pairs in which A writes some references, and B strikes them, changes them or makes them
// another law's. Many read the same, so only its place in the text tells one from another.
import ./bill
import ./breakage { Fault }
import ./pair
import ./samples { on_citer }
import ./writing { append, insert, passage, replace_words, rewrite, strike }

// Section 7 has no (z).
table Label | written: Str | changed: Str {
  a         | "(a)"        | "(b)"
  b         | "(b)"        | "(a)"
  z         | "(z)"        | "(z)"
}

// Each way to cite another law, as an insertion before some words.
table Law | words: Str | inserted: Str {
  named   | "now"      | "of the Rivers Act "
  titled  | "now"      | "et seq. of title 5 "
  thereof | "now"      | "thereof "
  federal | "section"  | "15 U.S.C. "
}

// One sentence, and what B does to it.
data Slot { label: Label, law: Law, was_other_law: Bool, fate: Fate, is_relabeled: Bool }
type Fate = kept | struck | sent_away
type Slots = List<Slot> where 1 <= it.size <= 5

fn Slot.text(self, number: Str) -> Text {
  plain = "See section {number}{@label.written} now."
  if @was_other_law { plain.replace(@law.words, @law.inserted + @law.words) } else { plain }
}

fn Slot.instructions(self, number: bill.Count) -> List<Text> {
  sentence: bill.Ordinal = :nth(number)
  if @fate is :struck { return [strike(passage("8", sentence: sentence))] }

  var all = List<Text>()
  if @is_relabeled {
    all.push(strike(passage("8", @label.written, sentence: sentence), @label.changed))
  }

  if @fate is :sent_away and not @was_other_law {
    all.push(insert("before", passage("8", @law.words, sentence: sentence), @law.inserted))
  }

  all
}

fn Slot.report(self) -> (Text, Fault, Text?)? {
  if @was_other_law or @fate is :struck { return none }
  reference = "section 7{if @is_relabeled { @label.changed } else { @label.written }}"
  match (@fate, @label) {
    (:sent_away, :z) => none
    (:sent_away, _) => (reference, :replaced, none)
    (_, :z) => (reference, :missing, none)
    else => if @is_relabeled { (reference, :renumbered, "7{@label.written}") } else { none }
  }
}

fn reports(result: pair.Result) -> List<(Text, Fault, Text?)> {
  broken = result.shown.value.broken_references
  expect broken.all(each => each.written_by == "A" and not each.already_broken)
  broken.map(each => (each.reference, each.problem, each.now_at))
}

const each_6_to_7 = strike(passage("8", "6", :each), "7")
const strike_first = strike(passage("8", sentence: :nth(1)))

test "a reference is replaced just when it reached a provision, and the other bill sent it away" (
  slots: Slots,
  writes_all: Bool,
) {
  var second = List<Text>()
  for at, slot in reverse slots { second.append(slot.instructions(at + 1)) }

  text = slots.map(slot => slot.text(if writes_all { "7" } else { "6" })).join(" ")
  comparison = if writes_all {
    on_citer("", [append("8", text)], second)
  } else {
    on_citer(text, [each_6_to_7], second)
  }

  // If A writes all of the text, B can only amend it by coming second.
  expected = slots.filter_map(slot => slot.report())
  for result in comparison.results.first_items(if writes_all { 1 } else { 2 }) {
    expect reports(result) == expected
  }

  expect comparison.interference.any(each => each.kind is :reference)
    == expected.any(each => each.1 is not :missing)
}

test "a rewrite's references fare the same, however many of them it only repeats" (
  slots: Slots,
  is_repeated: [Bool; 5],
) {
  var second = List<Text>()
  for at, slot in reverse slots { second.append(slot.instructions(at + 1)) }

  supplied =
    List.filled_by(slots.size, at => slots[at].text(if is_repeated[at] { "7" } else { "6" }))
  first = rewrite("8", slots.map(slot => slot.text("7")).join(" "))
  expect reports(on_citer(supplied.join(" "), [first], second).results[0])
    == slots.filter_map(slot => slot.report())
}

test "a reference is followed into another law, whatever else the other bill writes around it" {
  (text, words, insertion, reference) = each(
    ("See section 6 now.", "now", "U.S.C. 78", "section 7"),
    ("See section 6(b) now.", "section", "15 U.S.C. §", "section 7(b)"),
    ("See section 6(b) now.", "now", "or (a) of title 5", "section 7(b)"),
    ("See section 6(z) and (b) now.", "(z) and (b) now", "(b) of title 5", "section 7(b)"),
    ("See section 6(b) now.", "(b) now", "(a) of title 5", "section 7(a)"),
    ("See subsection (b) of section 6 now.", "now", "of title 5", "section 7(b)"),
  )

  second = replace_words("8", words, insertion)
  for result in on_citer(text, [each_6_to_7], [second]).results {
    expect reports(result) == [(copy reference, :replaced, none)]
  }
}

test "a reference is told from a struck one, even if the other bill strikes right beside it" {
  text = "See section 6(b) thereof. See section 6(b) now."
  (first, words, insertion, reference) = each(
    (copy each_6_to_7, "(b) now", "(a) of title 5", "section 7(a)"),
    (insert("after", passage("8", "(b)", :each), " or § 7"), " now", " of title 5", "section 7"),
  )

  second: List<Text> = [strike_first, replace_words("8", words, insertion)]
  for result in on_citer(text, [first], second).results {
    expect reports(result) == [(copy reference, :replaced, none)]
  }
}

test "a reference is replaced when the other bill moves its insertion into another law's citation" {
  first = strike(passage("8", "6", :nth(1)), "7")
  second: List<Text> = [strike(passage("8")), append(each("8", "8(b)"), "15 USC § 6(b)")]
  expect reports(on_citer("See section 6(b) now.", [first], second).results[1])
    == [("section 7(b)", :replaced, none)]
}

test "a reference isn't replaced by another law's that only reads the same" {
  side = each("before", "after")
  second = insert(side, passage("8"), " See 15 USC § 6(b). ")
  for result in on_citer("See section 6(b) now.", [each_6_to_7], [second]).results {
    expect reports(result) == []
  }
}

test "a reference that the other bill changes isn't taken for one that it strikes" {
  first = append("8", "See § 7(z). See § 7(b).")
  second: List<Text> = [strike_first, replace_words("8", "(b)", "(a)")]
  expect reports(on_citer("", [first], second).results[0])
    == [("section 7(a)", :renumbered, "7(b)")]
}

test "an item that's added to another law's list isn't taken for a reference that's struck" {
  second: List<Text> = [strike_first, insert("after", passage("8", "(a)"), " or (b)")]
  for result in on_citer("See § 6(b). See § 6(a) of title 5.", [each_6_to_7], second).results {
    expect reports(result) == []
  }
}

test "a reference is followed when the other bill cuts it in two" {
  first = append("8", "subsection (b) of § 7")
  second = replace_words("8", "of", "of title 5, and")
  expect reports(on_citer("", [first], [second]).results[0])
    == [("subsection (b)", :replaced, none)]
}

test "another law's reference is checked once the other bill makes it this code's" {
  second = strike(passage("8", " of title 5"))
  for result in on_citer("See section 6(b) or (z) of title 5.", [each_6_to_7], [second]).results {
    expect reports(result) == [("section 7(z)", :missing, none)]
  }
}
