// Generated bills on a code whose sections cite one another. A preview only works out the sections
// that it thinks are in reach, so these tests work out all of them, and see that none was missed.
import ./code { Code }
import ./enactment { Enactment, in_both_orders }
import ./helpers { bill_of, code_of, comparisons, previewed }
import ./pair { Pair }
import ./view
import ./writing { add, add_section, append, outline, renumber, repeal }

// The code has sections 3, 1 and 2, in that order, and no section 4.
type Number = Int where 1 <= it <= 4
const numbers: List<Text> = ["3", "1", "2", "4"]

type Letter = a | b | c
data Cite { number: Number, letter: Letter }

type Step =
  | repeal(Cite)
  | renumber(Cite, to: Letter)
  | add(Cite)
  | refer(within: Number, to: Cite)
  | repeal_section(Number)
  | add_section(Number)

type Steps = List<Step> where it.size <= 4

// Each supplied section has a reference in its heading, and one in a subsection.
type Citations = [(Cite, Cite); 3]

fn Cite.text(self) -> Text { "{@number}({@letter})" }

fn code_with(citations: Citations) -> Frozen<Code> {
  code_of(List.filled_by(3, at => {
    (one, other) = citations[at]
    inner = [outline("a"), outline("b", "See section {other.text()}.")]
    outline(numbers[at], subsections: inner, heading: "On section {one.text()}")
  }))
}

fn instruction(step: Step) -> Text {
  match step {
    :repeal(cite) => repeal(cite.text())
    :renumber(cite, to) => renumber("{cite.number}", "{cite.letter}>{to}")
    :add(cite) => add("at_end", "{cite.number}", outline(cite.letter.name))
    :refer(within, to) => append("{within}", " See section {to.text()}.")
    :repeal_section(number) => repeal("{number}")
    :add_section(number) => add_section(outline("{number}", subsections: [outline("a")]))
  }
}

fn names(steps: [Step], section: Str) -> Bool {
  steps.any(step => {
    number = match step {
      :repeal(cite) | :renumber(cite, _) | :add(cite) => cite.number
      :refer(within, _) => within
      :repeal_section(whole) | :add_section(whole) => whole
    }

    "{number}" == section
  })
}

// True if the section has a broken reference that it doesn't have with no bill.
fn is_newly_broken(code: Frozen<Code>, enactment: Enactment, number: Str) -> Bool {
  supplied = view.of_section(Enactment(code, bill_of("none", [])), number) else return false
  shown = view.of_section(enactment, number) else panic("the code has this section")
  shown.broken_references.any(each => not supplied.broken_references.has(each))
}

test "a bill's preview has just the sections that it names or breaks, each as it is by itself" (
  citations: Citations,
  steps: Steps,
) {
  code = code_with(citations)
  bill = bill_of("A", steps.map(instruction))
  enactment = Enactment(code, bill)
  expect previewed(code, steps.map(instruction)).map(each => each.section)
    == numbers.filter(number => names(steps, number) or is_newly_broken(code, enactment, number))
  for number in numbers {
    expect view.of_section(Enactment.around(code, bill, number), number)
      == view.of_section(enactment, number)
  }
}

test "a pair's preview has each section that the bills name or break, or that differs by order" (
  citations: Citations,
  first: Steps,
  second: Steps,
) {
  code = code_with(citations)
  bills = [bill_of("A", first.map(instruction)), bill_of("B", second.map(instruction))]
  (forward, backward) = in_both_orders(code, bills[0], bills[1])
  all = comparisons(code, first.map(instruction), second.map(instruction))
  expect all.map(each => each.section) == numbers.filter(number => {
    names(first + second, number)
      or is_newly_broken(code, forward, number)
      or view.of_section(forward, number) != view.of_section(backward, number)
  })

  // Naming the bills the other way round changes only which result comes first.
  swapped = Pair(code, [bills[1], bills[0]])
  for each in all {
    other = swapped.compare(each.section) else panic("it's compared either way")
    expect other.results == each.results.reversed() and other.order_matters == each.order_matters
    expect Set.of(other.interference) == Set.of(each.interference)
  }
}
