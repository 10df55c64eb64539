// Generated strikes on text that repeats itself, so only a word's position tells it from another.
import ./helpers { bill_of, code_of, pick, quoted }
import ./pair { Pair }

type Nth = Int where 1 <= it <= 3
type Letter = a | b
type Step = word(Nth) | sentence(Letter, Nth) | last(Letter)
type Steps = List<Step> where 1 <= it.size <= 3

const gaps: List<Text> = [" ", "\\n", "\u{a0}", "\u{2003} "]

fn instruction(step: Step) -> Text {
  target = match step {
    :word(n) => "'cite':'1','words':'not ','occurrence':{n}"
    :sentence(letter, n) => "'cite':'1({letter})','sentence':{n}"
    :last(letter) => "'cite':'1({letter})','sentence':'last'"
  }

  quoted("<'op':'strike','target':<{target}>>")
}

fn compared(gap: Str, first: [Step], second: [Step]) -> pair.Comparison {
  text = "Do not moor.{gap}Do not moor.{gap}Do not moor."
  subsections = "<'label':'a','text':'{text}'>,<'label':'b','text':'{text}'>"
  (ones, others) = (first.map(instruction), second.map(instruction))
  bills = [bill_of("A", ones), bill_of("B", others)]
  Pair(code_of([quoted("<'label':'1','subsections':[{subsections}]>")]), bills).compare("1")
    else panic("the bills name section 1")
}

// For each letter of the supplied section, whether the instruction strikes it in the first result.
fn struck_letters(comparison: pair.Comparison, by: Source) -> List<Bool> {
  comparison.results[0].shown.value.provisions
    .flat_map(provision => provision.text)
    .flat_map(
      run => List.filled(run.text.bytes.count(byte => byte.is_letter()), run.struck_by == by)
    )
}

test "a strike is named just when the other bill changes which letters it strikes" (
  first: Steps,
  second: Steps,
  gap: u8,
) {
  alone = compared(pick(gaps, gap), [], second)
  paired = compared(pick(gaps, gap), first, second)
  for number in 1..=second.size {
    by = Source { bill: "B", instruction: number }
    expect paired.interference.any(each => each.bill == "B" and each.instruction == number)
      == (struck_letters(alone, by) != struck_letters(paired, by))
  }
}
