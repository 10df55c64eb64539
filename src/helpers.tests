// Runs the JSON that writing.tests writes, and turns the replies into lines that are easy to
// compare.
import json
import ./amend
import ./bill { Bill, Instruction }
import ./code { Code }
import ./enactment { Enactment }
import ./markup { Run, Source }
import ./pair { Comparison, Pair }
import ./section { Outline, Section, top }
import ./view { SectionView }

pub fn pick(choices: [Text], n: u8) -> Str { choices[Int(n) % choices.size] }

// ## Reading JSON

pub fn section_of(supplied: Str) -> Section { Section(json.decode_strict<Outline>(supplied)) }

pub fn code_of(outlines: [Text]) -> Frozen<Code> {
  Frozen.of(Code(outlines.map(each => json.decode_strict<Outline>(each))))
}

pub fn bill_of(name: Str, instructions: [Text]) -> Frozen<Bill> {
  Frozen.of(Bill(name, instructions.map(each => json.decode_strict<Instruction>(each))))
}

// ## Amending one section

// Fails at the first instruction that's refused.
pub fn amended(supplied: Str, instructions: [Text]) -> Section {
  var section = section_of(supplied)
  for at, instruction in instructions {
    by = Source { bill: "A", instruction: at + 1 }
    amend.carry_out(edit section, json.decode_strict<Instruction>(instruction), by, alone: none)
  }

  section
}

fn marked_lines(section: Section) -> List<Text> {
  section.descendants(top).map(id => {
    provision = section.provisions[id]
    heading = marked(provision.heading.runs)
    "{section.citation(id)} {heading}{if heading == "" { "" } else { ": " }}"
      + marked(provision.text.runs)
  })
}

// Returns the provisions that aren't shown as they were supplied.
pub fn changes(supplied: Str, instructions: [Text]) -> List<Text> {
  before = marked_lines(section_of(supplied))
  marked_lines(amended(supplied, instructions)).filter(line => not before.has(line))
}

// ## Previewing

// What `preview_bill` sends for a bill named A.
pub fn previewed(code: Frozen<Code>, instructions: [Text]) -> List<SectionView> {
  enactment = Enactment(code, bill_of("A", instructions))
  enactment.sections_in_reach().filter_map(number => view.if_affected(enactment, number))
}

// What `preview_section` sends for a bill.
pub fn previewed_section(
  code: Frozen<Code>,
  number: Str,
  instructions: [Text],
  name: Str = "A",
) -> SectionView {
  view.of_section(Enactment.around(code, bill_of(name, instructions), number), number)
    else panic("the code or the bill has the section")
}

// What `preview_pair` sends for bills named A and B. The first result of each has A first.
pub fn comparisons(code: Frozen<Code>, first: [Text], second: [Text]) -> List<Comparison> {
  both = Pair(code, [bill_of("A", first), bill_of("B", second)])
  both.sections_in_reach().filter_map(number => both.compare(number))
}

pub fn compared(code: Frozen<Code>, number: Str, first: [Text], second: [Text]) -> Comparison {
  comparisons(code, first, second).first_where(each => each.section == number)
    else panic("the bills affect the section")
}

// ## Reading replies

// Writes struck text as [-this-], and inserted text as [+this+].
pub fn marked(runs: [Run]) -> Text {
  runs
    .map(run => {
      inner = if run.inserted_by is none { copy run.text } else { "[+{run.text}+]" }
      if run.struck_by is none { inner } else { "[-{inner}-]" }
    })
    .join("")
}

// A line for each unapplied instruction, as in "B2 missing", and then for each broken reference, as
// in "8(a): B's section 7(b) renumbered to 7(c)".
pub fn problems(shown: SectionView) -> List<Text> {
  shown.unapplied.map(each => "{each.bill}{each.instruction} {each.problem}")
    + shown.broken_references.map(each => {
      writer = if each.written_by is some(bill) { "{bill}'s " } else { "" }
      moved = if each.now_at is some(cite) { " to {cite}" } else { "" }
      age = if each.already_broken { " already" } else { "" }
      "{each.cite}: {writer}{each.reference} {each.problem}{moved}{age}"
    })
}

// There's one list if both orders look the same.
pub fn problems_by_order(comparison: Comparison) -> List<List<Text>> {
  comparison.results.map(each => problems(each.shown.value))
}

// The subsections in force, and then the problems.
pub fn summary(result: pair.Result) -> List<Text> {
  shown = result.shown.value
  shown.law()[1..].map(each => "{each.cite} {each.text}") + problems(shown)
}

// Each interference, as in "order" or "instruction B2".
pub fn blamed(comparison: Comparison) -> List<Text> {
  comparison.interference.map(each => {
    number = if each.instruction is some(n) { "{n}" } else { "" }
    copy "{each.kind} {each.bill else ""}{number}".trim()
  })
}
