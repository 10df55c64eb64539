// Laws and instructions that several modules' tests share.
import ./code { Code }
import ./helpers { code_of, compared, previewed_section, problems }
import ./pair { Comparison }
import ./writing { add, outline, renumber, repeal, replace_words }

// ## Sections and codes

pub const mooring: Str = `
  {"label":"7","heading":"Mooring fees","subsections":[
    {"label":"a","text":"The fee is $5. The fee is due in May. Late boats pay double."},
    {"label":"b","heading":"Exemptions","text":"Some boats are exempt. They are—","subsections":[
      {"label":"1","text":"ferries; and"},
      {"label":"2","text":"rescue boats."}]},
    {"label":"c","text":"Pay Acme Inc. The Board had had had enough. No refunds."}]}
  `

pub const permits: Str = `
  {"label":"7","subsections":[
    {"label":"a","text":"A permit needs all of these:","subsections":[
      {"label":"1","text":"a form;"},
      {"label":"2","text":"a plan and a map; and"},
      {"label":"3","text":"a fee of $5.50."}]},
    {"label":"b",
      "text":"It lasts a year, unless the Board, after a hearing, ends it. It is renewed in May."},
    {"label":"c","text":"A permit is void if:","subsections":[
      {"label":"1","text":"the permit is sold; or"},
      {"label":"2","heading":"Lapse","text":"it is unused for:","subsections":[
        {"label":"A","text":"a year; or"},
        {"label":"B","text":"a season."}]}]}]}
  `

pub const boats = outline("7", "Boats pay. Tugs pay. Ferries pay.", heading: "Fees")

pub fn boat_laws(text_of_9: Str = "See sections 4 through 6 and section 8(b).") -> List<Text> {
  permit = outline("8", "A permit needs:", [outline("a", "a form; and"), outline("b", "a fee.")])
  [outline("4"), outline("5"), outline("6"), boats, permit, outline("9", text_of_9)]
}

// Section 8 cites 7(b).
pub fn mooring_code() -> Frozen<Code> { code_of([mooring, outline("8", "See section 7(b).")]) }

// Section 8 has this text, and a (b) of its own. Sections 6 and 7 have (a) to (c), each with a (1)
// and a (2), and sections 4, 5 and 30 are empty.
pub fn code_citing(text: Str) -> Frozen<Code> {
  inner = ["a", "b", "c"].map(label => outline(label, subsections: [outline("1"), outline("2")]))
  code_of([
    outline("4"),
    outline("5"),
    outline("6", subsections: inner),
    outline("7", subsections: inner),
    outline("8", text, [outline("b")]),
    outline("30"),
  ])
}

// ## Instructions

pub const repeal_b = repeal("7(b)")
pub const add_b = add("after", "7(a)", outline("b", "Tugs are exempt."))
pub const add_bond = add("at_end", "7(a)", outline("4", "a bond."))
pub const shift_down = renumber("7", "b>c c>d")
pub const add_dogs = add("at_end", "7", outline("d", "Dogs pay $1."))
pub const add_cats = add("at_end", "7", outline("d", "Cats pay $1."))
pub const raise_d = replace_words("7(d)", "$1", "$2")

// ## Running bills on the samples

// Compares two bills in a section 7 that has three short subsections.
pub fn on_fees(first: [Text], second: [Text]) -> Comparison {
  inner = [outline("a", "Fee is $5."), outline("b", "Due in May."), outline("c", "Fine is $9.")]
  compared(code_of([outline("7", subsections: inner)]), "7", first, second)
}

// Compares two bills in section 8 of `code_citing`.
pub fn on_citer(text: Str, first: [Text], second: [Text]) -> Comparison {
  compared(code_citing(text), "8", first, second)
}

// The problems that one bill leaves there.
pub fn broken(text: Str, instructions: [Text]) -> List<Text> {
  problems(previewed_section(code_citing(text), "8", instructions))
}
