import ./enactment { Enactment }
import ./helpers { add_bond, bill_of, code_of, marked, permits, renumber, strike_of }
import ./markup { Source }
import ./pair { Pair }
import ./view { SectionView }

const citing: Str = `{"label":"8","text":"See section 7(a)(3) and section 7(c)(2)(A) again."}`

fn lines(shown: SectionView) -> List<Text> {
  provisions = shown.provisions.map(each => {
    repeal = if each.repealed_by is some(by) { " repealed by {by.instruction}" } else { "" }
    "{each.cite} {marked(each.heading)}{marked(each.text)}{repeal}"
  })

  provisions
    + shown.unapplied.map(each => "{each.instruction} is {each.problem}")
    + shown.broken_references.map(each => "{each.cite}: {each.reference} is {each.problem}")
}

// The lines of a bill's preview that the code doesn't have without it.
fn changes(instructions: [Text]) -> List<Text> {
  code = code_of([permits, citing])
  unamended = Enactment(code, bill_of("A", []))
  supplied = ["7", "8"].filter_map(number => view.of_section(unamended, number)).flat_map(lines)
  amended = Enactment(code, bill_of("A", instructions))
  shown = amended.sections_in_reach().filter_map(number => view.if_affected(amended, number))
  shown.flat_map(lines).filter(line => not supplied.has(line))
}

const unless: Str = "'cite':'7(b)','words':', unless'"
const all_of: Str = "'cite':'7(a)','words':'all of','through':'end'"
const first_or: Str = "'cite':'7(c)','words':'; or','occurrence':1"

test "a span runs through its closing words, or to the end of its sentence" {
  struck = "7(b) It lasts a year[-, unless the Board, after a hearing, ends it"
  expect changes([strike_of("{unless},'through':<'words':'ends it'>")])
    == ["{struck}-]. It is renewed in May."]
  expect changes([
    strike_of("{unless},'sentence':1,'through':{each("'end'", "<'words':'.'>")}", "."),
  ]) == ["{struck}.-][+.+] It is renewed in May."]
}

test "closing words are whole words, and are counted only after the opening ones" {
  expect changes([strike_of("{unless},'through':<'words':'.'>")]) == ["1 is ambiguous"]
  expect changes([strike_of("{unless},'through':<'words':'{each("lasts", "unless", "hear")}'>")])
    == ["1 is missing"]
  expect changes([
    strike_of("'cite':'7(b)','words':'Board','through':<'words':',','occurrence':2>", "Director"),
  ])
    == [
      "7(b) It lasts a year, unless the [-Board, after a hearing,-][+Director+] ends it. "
        + "It is renewed in May.",
    ]
}

test "a span stays inside its provision, sentence, lead-in or heading" {
  (target, beyond, expected) = each(
    ("'cite':'7(a)(2)','words':'map'", "fee", "7(a)(2) a plan and a [-map; and-]"),
    ("'cite':'7(c)','words':'void','lead_in':true", "or", "7(c) A permit is [-void if:-]"),
    ("'cite':'7(c)(2)','words':'Lapse','heading':true", ".", "7(c)(2) [-Lapse-]it is unused for:"),
  )

  expect changes([strike_of("{target},'through':'end'")]) == [expected]
  expect changes([strike_of("{target},'through':<'words':'{beyond}'>")]) == ["1 is missing"]
  expect changes([strike_of("{unless},'sentence':1,'through':<'words':'May'>")]) == ["1 is missing"]
}

test "the subsections in a span are repealed, for later instructions and for references" {
  expect changes([strike_of(all_of, "a form."), strike_of("'cite':'7(a)(1)','words':'form'")]) == [
    "7(a) A permit needs [-all of these:-][+a form.+]",
    "7(a)(1) [-a form;-] repealed by 1",
    "7(a)(2) [-a plan and a map; and-] repealed by 1",
    "7(a)(3) [-a fee of $5.50.-] repealed by 1",
    "2 is missing",
    "8: section 7(a)(3) is repealed",
  ]
}

test "a span from one subsection repeals the later ones that it reaches, heading and all" {
  expect changes([strike_of("{first_or},'through':<'words':'.','at_end':true>", ".")]) == [
    "7(c)(1) the permit is sold[-; or-][+.+]",
    "7(c)(2) [-Lapse-][-it is unused for:-] repealed by 1",
    "7(c)(2)(A) [-a year; or-] repealed by 1",
    "7(c)(2)(B) [-a season.-] repealed by 1",
    "8: section 7(c)(2)(A) is repealed",
  ]
  expect changes([
    strike_of("'cite':'7(a)','words':';','occurrence':1,'through':<'words':'map; and'>", "; and"),
  ]) == ["7(a)(1) a form[-;-][+; and+]", "7(a)(2) [-a plan and a map; and-] repealed by 1"]
}

test "a span that would stop partway through a subsection is ambiguous" {
  closing = each("unused", "for:", "year; or", "season")
  expect changes([strike_of("{first_or},'through':<'words':'{closing}'>")]) == ["1 is ambiguous"]
}

test "a subsection that's already repealed neither stops a span nor is repealed again" {
  (label, closing, by_a, by_b) = each(("B", "year; or", 2, 1), ("A", "season.", 1, 2))
  repeal = `{"op":"repeal","target":{"cite":"7(c)(2)(L)"}}`.replace("L", label)
  expect changes([repeal, strike_of("{first_or},'through':<'words':'{closing}'>")])[2..4] == [
    "7(c)(2)(A) [-a year; or-] repealed by {by_a}",
    "7(c)(2)(B) [-a season.-] repealed by {by_b}",
  ]
}

test "the provision where a span begins stays in force, even with no text left" {
  expect changes([strike_of("'cite':'7','words':'a form','through':<'words':'; and'>")])
    == ["7(a)(1) [-a form;-]", "7(a)(2) [-a plan and a map; and-] repealed by 1"]
}

fn compared(first: Str, second: Str) -> pair.Comparison {
  Pair(code_of([permits, citing]), [bill_of("A", [first]), bill_of("B", [second])]).compare("7")
    else panic("the bills name section 7")
}

test "a span takes in what the other bill has put inside it" {
  comparison = compared(strike_of(all_of, "a form."), add_bond)
  (by_a, by_b) = (Source { bill: "A", instruction: 1 }, Source { bill: "B", instruction: 1 })
  bonds = comparison.results.map(each => each.shown.value.provisions[5])
  expect bonds.all(each => each.cite == "7(a)(4)" and each.added_by == by_b)
  expect bonds.map(each => each.repealed_by) == [none, by_a]
  expect comparison.interference.map(each => (each.kind, each.bill, each.instruction))
    == [(:order, none, none), (:instruction, "A", 1)]
}

test "a span follows a provision that the other bill renumbers" {
  comparison = compared(strike_of("{unless},'through':<'words':'ends it'>"), renumber("b>d"))
  expect comparison.results.size == 1 and comparison.interference == []
  expect comparison.results[0].shown.value.law()[5]
    == view.Printed { cite: "7(d)", heading: "", text: "It lasts a year. It is renewed in May." }
}

test "an end is found in the provision as the other bill leaves it" {
  comparison = compared(strike_of("'cite':'7(a)','words':'.','at_end':true", ";"), add_bond)
  expect comparison.results.map(each => each.shown.value.law()[4..6].map(line => line.text))
    == [["a fee of $5.50;", "a bond."], ["a fee of $5.50.", "a bond;"]]
  expect comparison.interference.map(each => each.kind) == [:order, :instruction]
}

test "a span breaks a reference that the other bill inserts" {
  comparison =
    compared(strike_of(all_of), strike_of("'cite':'7(b)','words':'in May'", "by section 7(a)(1)"))
  expect comparison.interference.map(each => (each.kind, each.bill)) == [(:reference, "B")]
}

test "a reference that's inserted at the end keeps its meaning when the other bill moves the end" {
  first = strike_of("'cite':'7(a)','words':'.','at_end':true", " under paragraph (1).")
  second = add_bond.replace(`"text":"a bond."`, `"subsections":[{"label":"1","text":"a bond."}]`)
  expect compared(first, add_bond).interference.all(each => each.kind is not :reference)
  expect compared(first, second).results.map(each => {
    each.shown.value.broken_references.map(broken => "{broken.cite} {broken.problem}")
  }) == [[], ["7(a)(4)(1) ambiguous"]]
}
