// Samples and helpers that several modules' tests share.
import json
import ./amend
import ./bill { Bill, Instruction }
import ./code { Code }
import ./enactment { Enactment }
import ./markup { Run, Source }
import ./pair { Comparison, Pair }
import ./section { Outline, Section, top }
import ./view { SectionView }
import ./writing { add, outline, repeal, replace_words }

pub const mooring: Str = `
  {"label":"7","heading":"Mooring fees","subsections":[
    {"label":"a","text":"The fee is $5. The fee is due in May. Late boats pay double."},
    {"label":"b","heading":"Exemptions","text":"Some boats are exempt. They are—","subsections":[
      {"label":"1","text":"ferries; and"},
      {"label":"2","text":"rescue boats."}]},
    {"label":"c","text":"Pay Acme Inc. The Board had had had enough. No refunds."}]}
  `

pub const permits: Str = `
  {"label":"7","subsections":[
    {"label":"a","text":"A permit needs all of these:","subsections":[
      {"label":"1","text":"a form;"},
      {"label":"2","text":"a plan and a map; and"},
      {"label":"3","text":"a fee of $5.50."}]},
    {"label":"b",
      "text":"It lasts a year, unless the Board, after a hearing, ends it. It is renewed in May."},
    {"label":"c","text":"A permit is void if:","subsections":[
      {"label":"1","text":"the permit is sold; or"},
      {"label":"2","heading":"Lapse","text":"it is unused for:","subsections":[
        {"label":"A","text":"a year; or"},
        {"label":"B","text":"a season."}]}]}]}
  `

pub fn section_of(supplied: Str) -> Section { Section(json.decode_strict<Outline>(supplied)) }

// Writes struck text as [-this-], and inserted text as [+this+].
pub fn marked(runs: [Run]) -> Text {
  runs
    .map(run => {
      inner = if run.inserted_by is none { copy run.text } else { "[+{run.text}+]" }
      if run.struck_by is none { inner } else { "[-{inner}-]" }
    })
    .join("")
}

pub fn code_of(outlines: [Text]) -> Frozen<Code> {
  Frozen.of(Code(outlines.map(each => json.decode_strict<Outline>(each))))
}

// Section 8 cites 7(b).
pub fn mooring_code() -> Frozen<Code> { code_of([mooring, outline("8", "See section 7(b).")]) }

// Section 8 has this text, and a (b) of its own. Sections 6 and 7 have (a) to (c), each with a (1)
// and a (2), and sections 4, 5 and 30 are empty.
pub fn code_citing(text: Str) -> Frozen<Code> {
  inner = ["a", "b", "c"].map(label => outline(label, subsections: [outline("1"), outline("2")]))
  code_of([
    outline("4"),
    outline("5"),
    outline("6", subsections: inner),
    outline("7", subsections: inner),
    outline("8", text, [outline("b")]),
    outline("30"),
  ])
}

pub fn bill_of(name: Str, instructions: [Text]) -> Frozen<Bill> {
  Frozen.of(Bill(name, instructions.map(each => json.decode_strict<Instruction>(each))))
}

// Fails at the first instruction that's refused.
pub fn amended(supplied: Str, instructions: [Text]) -> Section {
  var section = section_of(supplied)
  for at, instruction in instructions {
    by = Source { bill: "A", instruction: at + 1 }
    amend.carry_out(edit section, json.decode_strict<Instruction>(instruction), by, alone: none)
  }

  section
}

fn marked_lines(section: Section) -> List<Text> {
  section.descendants(top).map(id => {
    provision = section.provisions[id]
    heading = marked(provision.heading.runs)
    "{section.citation(id)} {heading}{if heading == "" { "" } else { ": " }}"
      + marked(provision.text.runs)
  })
}

// Returns the provisions that aren't shown as they were supplied.
pub fn changes(instructions: [Text], section: Str = mooring) -> List<Text> {
  supplied = marked_lines(section_of(section))
  marked_lines(amended(section, instructions)).filter(line => not supplied.has(line))
}

// What `preview_bill` sends for a bill named A.
pub fn previewed(code: Frozen<Code>, instructions: [Text]) -> List<SectionView> {
  enactment = Enactment(code, bill_of("A", instructions))
  enactment.sections_in_reach().filter_map(number => view.if_affected(enactment, number))
}

// What `preview_section` sends for a bill.
pub fn previewed_section(
  code: Frozen<Code>,
  number: Str,
  instructions: [Text],
  name: Str = "A",
) -> SectionView {
  view.of_section(Enactment.around(code, bill_of(name, instructions), number), number)
    else panic("the code or the bill has the section")
}

// What `preview_pair` sends for bills named A and B. The first result of each has A first.
pub fn comparisons(code: Frozen<Code>, first: [Text], second: [Text]) -> List<Comparison> {
  both = Pair(code, [bill_of("A", first), bill_of("B", second)])
  both.sections_in_reach().filter_map(number => both.compare(number))
}

pub fn compared(code: Frozen<Code>, number: Str, first: [Text], second: [Text]) -> Comparison {
  comparisons(code, first, second).first_where(each => each.section == number)
    else panic("the bills affect the section")
}

// A line for each unapplied instruction, as in "B2 missing", and then for each broken reference, as
// in "8(a): B's section 7(b) renumbered to 7(c)".
pub fn problems(shown: SectionView) -> List<Text> {
  shown.unapplied.map(each => "{each.bill}{each.instruction} {each.problem}")
    + shown.broken_references.map(each => {
      writer = if each.written_by is some(bill) { "{bill}'s " } else { "" }
      moved = if each.now_at is some(cite) { " to {cite}" } else { "" }
      age = if each.already_broken { " already" } else { "" }
      "{each.cite}: {writer}{each.reference} {each.problem}{moved}{age}"
    })
}

// There's one list if both orders look the same.
pub fn problems_by_order(comparison: Comparison) -> List<List<Text>> {
  comparison.results.map(each => problems(each.shown.value))
}

// The subsections in force, and then the problems.
pub fn summary(result: pair.Result) -> List<Text> {
  shown = result.shown.value
  shown.law()[1..].map(each => "{each.cite} {each.text}") + problems(shown)
}

// Each interference, as in "order" or "instruction B2".
pub fn blamed(comparison: Comparison) -> List<Text> {
  comparison.interference.map(each => {
    number = if each.instruction is some(n) { "{n}" } else { "" }
    copy "{each.kind} {each.bill else ""}{number}".trim()
  })
}

// Compares two bills in a section 7 that has three short subsections.
pub fn on_fees(first: [Text], second: [Text]) -> Comparison {
  inner = [outline("a", "Fee is $5."), outline("b", "Due in May."), outline("c", "Fine is $9.")]
  compared(code_of([outline("7", subsections: inner)]), "7", first, second)
}

// Compares two bills in section 8 of `code_citing`.
pub fn on_citer(text: Str, first: [Text], second: [Text]) -> Comparison {
  compared(code_citing(text), "8", first, second)
}

// The problems that one bill leaves there.
pub fn broken(text: Str, instructions: [Text]) -> List<Text> {
  problems(previewed_section(code_citing(text), "8", instructions))
}

pub const repeal_b = repeal("7(b)")
pub const add_b = add("after", "7(a)", outline("b", "Tugs are exempt."))
pub const add_bond = add("at_end", "7(a)", outline("4", "a bond."))
pub const add_dogs = add("at_end", "7", outline("d", "Dogs pay $1."))
pub const add_cats = add("at_end", "7", outline("d", "Cats pay $1."))
pub const raise_d = replace_words("7(d)", "$1", "$2")

pub fn pick(choices: [Text], n: u8) -> Str { choices[Int(n) % choices.size] }
