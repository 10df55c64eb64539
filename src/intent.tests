// Generated pairs of bills on a nested section, to see that neither bill turns the other against
// what its drafter meant. Every provision has a heading of its own, which no step changes. So the
// replies alone show which is which, and these tests need no rule for looking up a citation.
import ./bill { Bill, Reading }
import ./helpers { bill_of, code_of, quoted }
import ./markup { Source }
import ./pair { Pair }
import ./view { SectionView }

type Letter = a | b | c

table Spot | cite: Str {
  whole    | "1"
  a        | "1(a)"
  b        | "1(b)"
  c        | "1(c)"
  a_a      | "1(a)(a)"
  a_b      | "1(a)(b)"
  b_a      | "1(b)(a)"
  c_a      | "1(c)(a)"
}

type Parent = Spot where it is :whole | :a

type Op =
  | insert(Spot)
  | repeal(Spot)
  | rewrite(Spot)
  | renumber(Parent, from: Letter, to: Letter)
  | swap(Parent)
  | add(Parent, Letter)
  | add_section

data Step { op: Op, numbering: Reading? }
type Steps = List<Step> where it.size <= 6

// A provision with one subsection, (a).
fn outline(label: Str, heading: Str) -> Text {
  "<'label':'{label}','heading':'{heading}','subsections':[<'label':'a','heading':'in {heading}'>]>"
}

fn instruction(step: Step, name: Str) -> Text {
  numbering = if step.numbering is some(reading) { ",'numbering':'{reading}'" } else { "" }
  (spot, rest): (Spot, Text) = match step.op {
    :insert(spot) => (spot, "'op':'insert','side':'after','text':'More.'")
    :repeal(spot) => (spot, "'op':'repeal'")
    :rewrite(spot) => (spot, "'op':'rewrite','text':'New.','subsections':[{outline("a", name)}]")
    :renumber(spot, from, to) => (spot, "'op':'renumber','labels':[<'from':'{from}','to':'{to}'>]")
    :swap(spot) => (spot, "'op':'renumber','labels':[<'from':'a','to':'b'>,<'from':'b','to':'a'>]")
    :add(spot, letter) =>
      (spot, "'op':'add','position':'at_end','subsection':{outline(letter.name, name)}")
    :add_section => return quoted("<'op':'add_section','section':{outline("1", name)}>")
  }

  quoted("<{rest},'target':<'cite':'{spot.cite}'{numbering}>>")
}

// Each bill ends by inserting at every spot, which shows what each citation has come to mean.
fn with_probes(steps: [Step]) -> List<Step> {
  steps + Spot.all.map(spot => Step { op: :insert(spot), numbering: none })
}

fn real_bill(name: Str, steps: [Step]) -> Frozen<Bill> {
  instructions = List.filled_by(steps.size, at => instruction(steps[at], "{name}{at + 1}"))
  bill_of(name, instructions.map(each => each[..]))
}

fn compared(first: [Step], second: [Step]) -> pair.Comparison {
  subsections = "{outline("a", "old a")},{outline("b", "old b")}"
  code = code_of([quoted("<'label':'1','heading':'old 1','subsections':[{subsections}]>")])
  Pair(code, [real_bill("A", first), real_bill("B", second)]).compare("1")
    else panic("the bills name section 1")
}

// The section after A and then B.
fn after(first: [Step], second: [Step]) -> SectionView {
  compared(first, second).results[0].shown.value
}

// The headings of the provisions that are marked as an instruction's targets.
fn targets(shown: SectionView, by: Source) -> List<Text> {
  for at, each in shown.provisions {
    if each.added_by == by {
      parent = shown.provisions[..at].last_where(outer => outer.cite.size < each.cite.size)
        else return []  // A new section has no target.
      return [parent.heading[0].text]
    }

    if each.repealed_by == by or each.text.any(run => run.inserted_by == by) {
      return [each.heading[0].text]
    }
  }

  shown.provisions.filter(each => each.renumbered_by == by).map(each => each.heading[0].text)
}

test "another bill never moves an instruction to a different provision" (first: Steps, own: Steps) {
  second = with_probes(own)
  for at, step in second {
    if step.numbering is not none { continue }

    // The bill stops here, since a later renumbering would take over this one's marks.
    by = Source { bill: "B", instruction: at + 1 }
    alone = targets(after([], second[..at + 1]), by)
    paired = targets(after(first, second[..at + 1]), by)
    if not alone.is_empty() and not paired.is_empty() { expect paired.sorted() == alone.sorted() }
  }
}
