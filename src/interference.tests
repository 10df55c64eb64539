// Generated strikes on text that repeats itself, so only a word's position tells it from another.
import ./helpers { code_of, compared, pick }
import ./pair
import ./writing { outline, passage, strike }

type Nth = Int where 1 <= it <= 3
type Letter = a | b
type Step = word(Nth) | sentence(Letter, Nth) | last(Letter)
type Steps = List<Step> where 1 <= it.size <= 3

const gaps: List<Text> = [" ", "\n", "\u{a0}", "\u{2003} "]

fn instruction(step: Step) -> Text {
  strike(match step {
    :word(n) => passage("1", "not ", :nth(n))
    :sentence(letter, n) => passage("1({letter})", sentence: :nth(n))
    :last(letter) => passage("1({letter})", sentence: :last)
  })
}

// For each letter of the supplied section, whether the instruction strikes it in the first result.
fn struck_letters(comparison: pair.Comparison, by: Source) -> List<Bool> {
  comparison.results[0].shown.value.provisions
    .flat_map(provision => provision.text)
    .flat_map(
      run => List.filled(run.text.bytes.count(byte => byte.is_letter()), run.struck_by == by)
    )
}

test "a strike is named just when the other bill changes which letters it strikes" (
  first: Steps,
  second: Steps,
  gap: u8,
) {
  text = ["Do not moor."; 3].join(pick(gaps, gap))
  code = code_of([outline("1", subsections: [outline("a", text), outline("b", text)])])
  alone = compared(code, "1", [], second.map(instruction))
  paired = compared(code, "1", first.map(instruction), second.map(instruction))
  for number in 1..=second.size {
    by = Source { bill: "B", instruction: number }
    expect paired.interference.any(each => each.bill == "B" and each.instruction == number)
      == (struck_letters(alone, by) != struck_letters(paired, by))
  }
}
