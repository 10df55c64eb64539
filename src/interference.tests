// The ways in which two bills interfere. breakage.tests and authorship.tests say which references
// one bill breaks for the other.
import ./bill
import ./helpers { blamed, code_of, compared, comparisons, pick }
import ./pair
import ./samples { add_b, mooring_code, repeal_b }
import ./writing { insert, outline, passage, renumber, replace_words, strike }

fn interference_of(first: [Text], second: [Text]) -> List<Text> {
  comparisons(mooring_code(), first, second)
    .flat_map(comparison => comparison.interference.map(each => {
      "{comparison.section} {each.kind} {each.bill else "-"}: {each.message}"
    }))
}

fn strike_sentence(which: bill.Ordinal) -> Text { strike(passage("7(a)", sentence: which)) }

test "bills that keep apart don't interfere, even if one renumbers what the other amends" {
  expect interference_of([replace_words("7(b)", "exempt", "free")], [renumber("7", "b>x")]) == []
  expect interference_of([strike_sentence(:nth(2))], [strike_sentence(:last)]) == []
  expect interference_of([replace_words("7(a)", "barge", "")], [replace_words("7(a)", "barge", "")])
    == []
}

test "an instruction that fails or works only after the other bill is named" {
  expect interference_of([replace_words("7(b)", "exempt", "free")], [repeal_b]) == [
    "7 instruction A: it can't be applied after B",
    "7 instruction B: it strikes different text after A",
  ]
  expect interference_of([repeal_b], [add_b]) == [
    "7 order -: the law depends on the bills' order",
    "7 instruction B: it can only be applied after A",
  ]
}

test "two bills that each strike the second sentence interfere, though either order gives one law" {
  expect interference_of([strike_sentence(:nth(2))], [strike_sentence(:nth(2))]) == [
    "7 instruction A: it strikes different text after B",
    "7 instruction B: it strikes different text after A",
  ]
}

test "two bills that insert the same words in the same place interfere" {
  or_june = insert("after", passage("7(a)", "May"), " or June")
  expect interference_of([or_june], [or_june])
    == ["7 overlap -: both bills insert at the same place"]
}

test "a bill interferes with another's new reference, from a different section" {
  expect interference_of([replace_words("8", "7(b)", "7(c)")], [renumber("7", "c>d")])
    == ["8 reference A: its reference to section 7(c) in 8 is broken by the other bill"]
  expect interference_of([replace_words("8", "7(b)", "7(z)")], [renumber("7", "c>d")]) == []
}

test "bills interfere in a heading as they do in text" {
  heading = passage("7(b)", heading: true)
  too = insert("after", heading, " too")
  expect interference_of([too], [too]) == ["7 overlap -: both bills insert at the same place"]
  expect interference_of([too], [strike(heading)])
    .has("7 instruction B: it strikes different text after A")
}

// ## What each instruction strikes

fn blamed_on(text: Str, first: Str, second: Str) -> List<Text> {
  code = code_of([outline("7", subsections: [outline("a", text)])])
  blamed(compared(code, "7", [first], [second]))
}

test "two bills that each strike a word's first occurrence interfere, since they strike two" {
  first_not = strike(passage("7(a)", "not ", :nth(1)))
  expect blamed_on("Tugs may not moor. Boats may not fish.", first_not, first_not)
    == ["instruction A1", "instruction B1"]
}

test "bills that strike different sentences don't interfere, whatever space is between them" {
  text = "A is. B is. C is.".replace(" ", each(" ", "\u{a0}", "\u{2003}"))
  expect blamed_on(text, strike_sentence(:nth(2)), strike_sentence(:last)) == []
}

// These strikes are on text that repeats itself, so only a word's position tells it from another.
type Nth = Int where 1 <= it <= 3
type Letter = a | b
type Step = word(Nth) | sentence(Letter, Nth) | last(Letter)
type Steps = List<Step> where 1 <= it.size <= 3

const gaps: List<Text> = [" ", "\n", "\u{a0}", "\u{2003} "]

fn instruction(step: Step) -> Text {
  strike(match step {
    :word(n) => passage("1", "not ", :nth(n))
    :sentence(letter, n) => passage("1({letter})", sentence: :nth(n))
    :last(letter) => passage("1({letter})", sentence: :last)
  })
}

// For each letter of the supplied section, whether the instruction strikes it in the first result.
fn struck_letters(comparison: pair.Comparison, by: Source) -> List<Bool> {
  comparison.results[0].shown.value.provisions
    .flat_map(provision => provision.text)
    .flat_map(
      run => List.filled(run.text.bytes.count(byte => byte.is_letter()), run.struck_by == by)
    )
}

test "a strike is named just when the other bill changes which letters it strikes" (
  first: Steps,
  second: Steps,
  gap: u8,
) {
  text = ["Do not moor."; 3].join(pick(gaps, gap))
  code = code_of([outline("1", subsections: [outline("a", text), outline("b", text)])])
  alone = compared(code, "1", [], second.map(instruction))
  paired = compared(code, "1", first.map(instruction), second.map(instruction))
  for number in 1..=second.size {
    by = Source { bill: "B", instruction: number }
    expect paired.interference.any(each => each.bill == "B" and each.instruction == number)
      == (struck_letters(alone, by) != struck_letters(paired, by))
  }
}
