// Generated pairs of bills on a nested section, to see that neither bill turns the other against
// what its drafter meant. Every provision has a heading of its own, which no step changes. So the
// replies alone show which is which, and these tests need no rule for looking up a citation.
import ./bill { Occurrence, Reading }
import ./breakage { Fault }
import ./code { Code }
import ./helpers { code_of, compared, pick, previewed_section }
import ./markup { Source }
import ./view { ProvisionView, SectionView }
import ./writing {
  add, add_section, append, insert, outline, passage, renumber, repeal, rewrite, strike,
}

type Letter = a | b | c

table Spot | cite: Str {
  whole    | "1"
  a        | "1(a)"
  b        | "1(b)"
  c        | "1(c)"
  a_a      | "1(a)(a)"
  a_b      | "1(a)(b)"
  b_a      | "1(b)(a)"
  c_a      | "1(c)(a)"
}

type Parent = Spot where it is :whole | :a

type Op =
  | insert(Spot)
  | refer(Spot)  // inserts all of `references`
  | repeal(Spot)
  | rewrite(Spot)
  | renumber(Parent, from: Letter, to: Letter)
  | swap(Parent)
  | add(Parent, Letter)
  | add_section

data Step { op: Op, numbering: Reading? }
type Steps = List<Step> where it.size <= 6

const references: List<Text> = Spot.all.map(spot => "section {spot.cite}")
  + Spot.all[1..].map(spot => "subsection {spot.cite[1..]}")
  + Letter.all.map(letter => "paragraph ({letter})")

// A provision with one subsection, (a).
fn headed(label: Str, heading: Str) -> Text {
  outline(label, subsections: [outline("a", heading: "in {heading}")], heading: heading)
}

// Each rewrite's text has its own name in it, so that it always leaves a mark on its target.
fn instruction(step: Step, name: Str) -> Text {
  numbering = step.numbering?.name
  match step.op {
    :insert(spot) => append(spot.cite, "More.", numbering)
    :refer(spot) => append(spot.cite, " See {references.join("; ")}.", numbering)
    :repeal(spot) => repeal(spot.cite, numbering)
    :rewrite(spot) => rewrite(spot.cite, "New {name}.", [headed("a", name)], numbering: numbering)
    :renumber(spot, from, to) => renumber(spot.cite, "{from}>{to}", numbering)
    :swap(spot) => renumber(spot.cite, "a>b b>a", numbering)
    :add(spot, letter) => add("at_end", spot.cite, headed(letter.name, name), numbering)
    :add_section => add_section(headed("1", name))
  }
}

// Each bill ends by inserting at every spot, which shows what each citation has come to mean.
fn with_probes(steps: [Step]) -> List<Step> {
  steps + Spot.all.map(spot => Step { op: :insert(spot), numbering: none })
}

fn instructions(name: Str, steps: [Step]) -> List<Text> {
  List.filled_by(steps.size, at => instruction(steps[at], "{name}{at + 1}"))
}

// Only the provision whose heading is `holder` has any text.
fn supplied_code(holder: Str = "", text: Str = "") -> Frozen<Code> {
  inner = ["a", "b"].map(label => {
    held(label, "old {label}", [held("a", "in old {label}", [], holder, text)], holder, text)
  })

  code_of([held("1", "old 1", inner, holder, text)])
}

fn held(label: Str, heading: Str, subsections: [Text], holder: Str, text: Str) -> Text {
  outline(label, if heading == holder { text } else { "" }, subsections, heading)
}

// The section after A and then B.
fn after(first: [Step], second: [Step]) -> SectionView {
  comparison = compared(supplied_code(), "1", instructions("A", first), instructions("B", second))
  comparison.results[0].shown.value
}

// The headings of the provisions that are marked as an instruction's targets.
fn targets(shown: SectionView, by: Source) -> List<Text> {
  for at, each in shown.provisions {
    if each.added_by == by {
      parent = shown.provisions[..at].last_where(outer => outer.cite.size < each.cite.size)
        else return []  // A new section has no target.
      return [parent.heading[0].text]
    }

    if each.repealed_by == by or each.text.any(run => run.inserted_by == by) {
      return [each.heading[0].text]
    }
  }

  shown.provisions.filter(each => each.renumbered_by == by).map(each => each.heading[0].text)
}

test "another bill never moves an instruction to a different provision" (first: Steps, own: Steps) {
  second = with_probes(own)
  for at, step in second {
    if step.numbering is not none { continue }

    // The bill stops here, since a later renumbering would take over this one's marks.
    by = Source { bill: "B", instruction: at + 1 }
    alone = targets(after([], second[..at + 1]), by)
    paired = targets(after(first, second[..at + 1]), by)
    if not alone.is_empty() and not paired.is_empty() { expect paired.sorted() == alone.sorted() }
  }
}

// The citations that a reference in `holder` could stand for, with the nearest first.
fn readings(reference: Str, holder: ProvisionView) -> List<Text> {
  if reference.strip_prefix("section ") is some(cite) { return [cite] }
  if reference.strip_prefix("subsection ") is some(labels) { return ["1{labels}"] }
  label = reference.trim_prefix("paragraph ")
  List.filled_by(holder.cite.count("(") + 1, up => holder.cite[..holder.cite.size - 3 * up] + label)
}

// Where a reader of the law would turn.
fn reached(shown: SectionView, cites: [Text]) -> ProvisionView? {
  in_force = shown.provisions.filter(each => each.repealed_by is none)
  cites.flat_map(cite => in_force.filter(each => each.cite == cite)).first()
}

fn holder_of_references(shown: SectionView) -> ProvisionView? {
  shown.provisions.first_where(each => markup.text_of(each.text).contains("See"))
}

fn report(paired: SectionView, cites: [Text], meant: Str) -> List<(Fault, Text?)> {
  now = reached(paired, cites)
  stands = paired.provisions.first_where(each => each.heading[0].text == meant)
    else return [(if now is none { :missing } else { :replaced }, none)]
  if now == stands { return [] }
  if stands.repealed_by is not none {
    return [(if now is none { :repealed } else { :replaced }, none)]
  }

  if cites.has(stands.cite) { [(:ambiguous, none)] } else { [(:renumbered, stands.cite)] }
}

test "a reference is reported just when the other bill keeps it from what it meant" (
  other: Steps,
  own: Steps,
  numbering: Reading?,
  turn: u8,
  comes_first: Bool,
) {
  first = other.filter(step => step.op is not :refer(_))
  for spot in Spot.all {
    var second = own.filter(step => step.op is not :refer(_))
    second.insert(Int(turn) % (second.size + 1), Step { op: :refer(spot), numbering })
    alone = after([], second)
    comparison = compared(supplied_code(), "1", instructions("A", first), instructions("B", second))
    paired =
      comparison.results[if comes_first { comparison.results.size - 1 } else { 0 }].shown.value
    holder_alone = holder_of_references(alone) else continue
    holder = holder_of_references(paired) else continue
    for reference in references {
      meant = reached(alone, readings(reference, holder_alone)) else continue
      broken = paired.broken_references.filter(each => each.reference == reference)
      expect broken.map(each => (each.problem, each.now_at))
        == report(paired, readings(reference, holder), meant.heading[0].text)
      expect broken.is_empty()
        or comparison.interference.any(
          each => each.bill == "B" and each.message.contains("to {reference} in")
        )
    }
  }
}

// ## Conforming amendments

// Ways to write references, and what they're read as. A bill changes the label at `_`.
const forms: List<(Text, List<Text>)> = [
  ("section 1(_)", ["section 1(_)"]),
  ("section 1(_)(a)", ["section 1(_)(a)"]),
  ("section 1(a)(_)", ["section 1(a)(_)"]),
  ("subsection (_)", ["subsection (_)"]),
  ("paragraph (_)", ["paragraph (_)"]),
  ("paragraph (_) of subsection (a)", ["subsection (a)(_)"]),
  ("paragraph (a) of subsection (_)", ["subsection (_)(a)"]),
  ("paragraph (a) of subsection (_) of section 1", ["section 1(_)(a)"]),
  ("section 1(_) and (b)", ["section 1(_)", "section 1(b)"]),
  ("section 1(a) and (_)", ["section 1(a)", "section 1(_)"]),
  ("paragraphs (a) and (b) of subsection (_)", ["subsection (_)(a)", "subsection (_)(b)"]),
]

const holders: List<Text> = ["old 1", "old a", "in old a", "old b", "in old b"]

// How the bill's instruction gets the new label into the text.
type Way = with_parentheses | letter_only | in_two_steps

data Conforming { holder: u8, was: Letter, now: Letter, way: Way }

fn Conforming.code(self, form: Str) -> Frozen<Code> {
  text = "See {form.replace("_", @was.name)}. Compare {references.join("; ")}."
  supplied_code(pick(holders, @holder), text)
}

fn Conforming.instructions(self, form: Str) -> List<Text> {
  occurrence: Occurrence = :nth(form.cut('_').0.count("({@was})") + 1)
  label = passage("1", "({@was})", occurrence)
  match @way {
    :with_parentheses => [strike(label, "({@now})")]
    :letter_only => [strike(passage("1", @was.name, occurrence), @now.name)]
    :in_two_steps => [insert("after", label, "({@now})"), strike(label)]
  }
}

// What should be said of a reference in `shown`, if its writer had `known` before them.
fn report_for(reference: Str, known: SectionView, shown: SectionView) -> List<(Fault, Text?)> {
  cites = readings(reference, holder_of_references(shown) else panic("the text is in force"))
  holder = holder_of_references(known) else panic("the writer had the text")
  meant = reached(known, readings(reference, holder))
    else return if reached(shown, cites) is none { [(:missing, none)] } else { [] }
  report(shown, cites, meant.heading[0].text)
}

test "a bill makes a reference its own by changing a label, and no other beside it" (
  other: Steps,
  own: Steps,
  change: Conforming,
  comes_first: Bool,
) {
  first = instructions("A", other.filter(step => step.op is not :refer(_)))
  rest = instructions("B", own.filter(step => step.op is not :refer(_)))
  for (form, items) in forms {
    code = change.code(form)
    second = change.instructions(form) + rest
    supplied = previewed_section(code, "1", [])
    alone = previewed_section(code, "1", second, name: "B")
    comparison = compared(code, "1", first, second)
    paired =
      comparison.results[if comes_first { comparison.results.size - 1 } else { 0 }].shown.value

    for shown in [alone, paired] {
      if holder_of_references(shown) is none or holder_of_references(alone) is none { continue }
      var expected = List<(Text, Text?, Fault, Text?)>()
      for item in items + references {
        reference = item.replace("_", change.now.name)
        is_changed = item.has('_')
        writer: Text? = if is_changed { "B" } else { none }
        known = if is_changed { alone } else { supplied }
        for (problem, now_at) in report_for(reference, known, shown) {
          expected.push((reference, writer, problem, now_at))
        }
      }

      expect shown.broken_references.map(
        each => (each.reference, each.written_by, each.problem, each.now_at)
      ) == expected
    }

    // The bills are said to interfere if A costs B a reference that B has alone.
    if holder_of_references(alone) is none { continue }
    for broken in paired.broken_references {
      if broken.written_by == "B" and report_for(broken.reference, alone, alone).is_empty() {
        expect comparison.interference.any(
          each => each.bill == "B" and each.message.contains("to {broken.reference} in")
        )
      }
    }
  }
}

// ## References that a rewrite repeats

const supplied_spots: List<(Spot, Text)> = [
  (:whole, "old 1"),
  (:a, "old a"),
  (:a_a, "in old a"),
  (:b, "old b"),
  (:b_a, "in old b"),
]

test "a reference that's shown unmarked is reported if it misses what it was supplied to mean" (
  other: Steps,
  own: Steps,
  turn: u8,
  comes_first: Bool,
) {
  first = instructions("A", other.filter(step => step.op is not :refer(_)))
  text = "Pay $5. See {references.join("; ")}."
  for (spot, name) in supplied_spots {
    code = supplied_code(name, text)
    var second = instructions("B", own.filter(step => step.op is not :refer(_)))
    at = Int(turn) % (second.size + 1)
    raised = text.replace("$5", "$6")
    second.insert(at, rewrite(spot.cite, raised, [headed("a", "R")], numbering: "original"))

    supplied = previewed_section(code, "1", [])
    alone = previewed_section(code, "1", second, name: "B")
    results = compared(code, "1", first, second).results
    for shown in [alone, results[if comes_first { results.size - 1 } else { 0 }].shown.value] {
      if holder_of_references(alone) is none { continue }
      holder = holder_of_references(shown) else continue
      is_unmarked = holder.text.any(run => {
        run.text.contains("See") and run.inserted_by is none and run.struck_by is none
      })

      replaced = shown.provisions
        .filter(each => each.repealed_by == Source { bill: "B", instruction: at + 1 })
        .map(each => each.heading[0].text)
      was = holder_of_references(supplied) else panic("the text is supplied")
      var expected = List<(Text, Text?, Fault, Text?)>()
      for reference in references {
        meant = reached(supplied, readings(reference, was))
        is_excepted = meant is some(each) and replaced.has(each.heading[0].text)
        if report_for(reference, alone, shown) is [(problem, now_at)] {
          expected.push((reference, "B", problem, now_at))
        } else if is_unmarked
            and not is_excepted
            and report_for(reference, supplied, shown) is [(problem, now_at)] {
          expected.push((reference, none, problem, now_at))
        }
      }

      expect shown.broken_references.map(
        each => (each.reference, each.written_by, each.problem, each.now_at)
      ) == expected
      expect shown.broken_references.all(each => not each.already_broken)
    }
  }
}
