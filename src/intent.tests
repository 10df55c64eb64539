// Generated pairs of bills on a nested section, to see that neither bill turns the other against
// what its drafter meant. Every provision has a heading of its own, which no step changes. So the
// replies alone show which is which, and these tests need no rule for looking up a citation.
import ./bill { Bill, Reading }
import ./breakage { Fault }
import ./helpers { bill_of, code_of, quoted }
import ./markup { Source }
import ./pair { Pair }
import ./view { ProvisionView, SectionView }

type Letter = a | b | c

table Spot | cite: Str {
  whole    | "1"
  a        | "1(a)"
  b        | "1(b)"
  c        | "1(c)"
  a_a      | "1(a)(a)"
  a_b      | "1(a)(b)"
  b_a      | "1(b)(a)"
  c_a      | "1(c)(a)"
}

type Parent = Spot where it is :whole | :a

type Op =
  | insert(Spot)
  | refer(Spot)  // inserts all of `references`
  | repeal(Spot)
  | rewrite(Spot)
  | renumber(Parent, from: Letter, to: Letter)
  | swap(Parent)
  | add(Parent, Letter)
  | add_section

data Step { op: Op, numbering: Reading? }
type Steps = List<Step> where it.size <= 6

const references: List<Text> = Spot.all.map(spot => "section {spot.cite}")
  + Spot.all[1..].map(spot => "subsection {spot.cite[1..]}")
  + Letter.all.map(letter => "paragraph ({letter})")

// A provision with one subsection, (a).
fn outline(label: Str, heading: Str) -> Text {
  "<'label':'{label}','heading':'{heading}','subsections':[<'label':'a','heading':'in {heading}'>]>"
}

fn instruction(step: Step, name: Str) -> Text {
  numbering = if step.numbering is some(reading) { ",'numbering':'{reading}'" } else { "" }
  (spot, rest): (Spot, Text) = match step.op {
    :insert(spot) => (spot, "'op':'insert','side':'after','text':'More.'")
    :refer(spot) => (spot, "'op':'insert','side':'after','text':' See {references.join("; ")}.'")
    :repeal(spot) => (spot, "'op':'repeal'")
    :rewrite(spot) => (spot, "'op':'rewrite','text':'New.','subsections':[{outline("a", name)}]")
    :renumber(spot, from, to) => (spot, "'op':'renumber','labels':[<'from':'{from}','to':'{to}'>]")
    :swap(spot) => (spot, "'op':'renumber','labels':[<'from':'a','to':'b'>,<'from':'b','to':'a'>]")
    :add(spot, letter) =>
      (spot, "'op':'add','position':'at_end','subsection':{outline(letter.name, name)}")
    :add_section => return quoted("<'op':'add_section','section':{outline("1", name)}>")
  }

  quoted("<{rest},'target':<'cite':'{spot.cite}'{numbering}>>")
}

// Each bill ends by inserting at every spot, which shows what each citation has come to mean.
fn with_probes(steps: [Step]) -> List<Step> {
  steps + Spot.all.map(spot => Step { op: :insert(spot), numbering: none })
}

fn real_bill(name: Str, steps: [Step]) -> Frozen<Bill> {
  instructions = List.filled_by(steps.size, at => instruction(steps[at], "{name}{at + 1}"))
  bill_of(name, instructions.map(each => each[..]))
}

fn compared(first: [Step], second: [Step]) -> pair.Comparison {
  subsections = "{outline("a", "old a")},{outline("b", "old b")}"
  code = code_of([quoted("<'label':'1','heading':'old 1','subsections':[{subsections}]>")])
  Pair(code, [real_bill("A", first), real_bill("B", second)]).compare("1")
    else panic("the bills name section 1")
}

// The section after A and then B.
fn after(first: [Step], second: [Step]) -> SectionView {
  compared(first, second).results[0].shown.value
}

// The headings of the provisions that are marked as an instruction's targets.
fn targets(shown: SectionView, by: Source) -> List<Text> {
  for at, each in shown.provisions {
    if each.added_by == by {
      parent = shown.provisions[..at].last_where(outer => outer.cite.size < each.cite.size)
        else return []  // A new section has no target.
      return [parent.heading[0].text]
    }

    if each.repealed_by == by or each.text.any(run => run.inserted_by == by) {
      return [each.heading[0].text]
    }
  }

  shown.provisions.filter(each => each.renumbered_by == by).map(each => each.heading[0].text)
}

test "another bill never moves an instruction to a different provision" (first: Steps, own: Steps) {
  second = with_probes(own)
  for at, step in second {
    if step.numbering is not none { continue }

    // The bill stops here, since a later renumbering would take over this one's marks.
    by = Source { bill: "B", instruction: at + 1 }
    alone = targets(after([], second[..at + 1]), by)
    paired = targets(after(first, second[..at + 1]), by)
    if not alone.is_empty() and not paired.is_empty() { expect paired.sorted() == alone.sorted() }
  }
}

// The citations that a reference in `holder` could stand for, with the nearest first.
fn readings(reference: Str, holder: ProvisionView) -> List<Text> {
  if reference.strip_prefix("section ") is some(cite) { return [cite] }
  if reference.strip_prefix("subsection ") is some(labels) { return ["1{labels}"] }
  label = reference.trim_prefix("paragraph ")
  List.filled_by(holder.cite.count("(") + 1, up => holder.cite[..holder.cite.size - 3 * up] + label)
}

// Where a reader of the law would turn.
fn reached(shown: SectionView, cites: [Text]) -> ProvisionView? {
  in_force = shown.provisions.filter(each => each.repealed_by is none)
  cites.flat_map(cite => in_force.filter(each => each.cite == cite)).first()
}

fn holder_of_references(shown: SectionView) -> ProvisionView? {
  shown.provisions.first_where(each => markup.text_of(each.text).contains("See"))
}

fn report(paired: SectionView, cites: [Text], meant: Str) -> List<(Fault, Text?)> {
  now = reached(paired, cites)
  stands = paired.provisions.first_where(each => each.heading[0].text == meant)
    else return [(if now is none { :missing } else { :replaced }, none)]
  if now == stands { return [] }
  if stands.repealed_by is not none {
    return [(if now is none { :repealed } else { :replaced }, none)]
  }

  if cites.has(stands.cite) { [(:ambiguous, none)] } else { [(:renumbered, stands.cite)] }
}

test "a reference is reported just when the other bill keeps it from what it meant" (
  other: Steps,
  own: Steps,
  numbering: Reading?,
  turn: u8,
  comes_first: Bool,
) {
  first = other.filter(step => step.op is not :refer(_))
  for spot in Spot.all {
    var second = own.filter(step => step.op is not :refer(_))
    second.insert(Int(turn) % (second.size + 1), Step { op: :refer(spot), numbering })
    alone = after([], second)
    comparison = compared(first, second)
    paired =
      comparison.results[if comes_first { comparison.results.size - 1 } else { 0 }].shown.value
    holder_alone = holder_of_references(alone) else continue
    holder = holder_of_references(paired) else continue
    for reference in references {
      meant = reached(alone, readings(reference, holder_alone)) else continue
      broken = paired.broken_references.filter(each => each.reference == reference)
      expect broken.map(each => (each.problem, each.now_at))
        == report(paired, readings(reference, holder), meant.heading[0].text)
      expect broken.is_empty()
        or comparison.interference.any(
          each => each.bill == "B" and each.message.contains("to {reference} in")
        )
    }
  }
}
