import json
import ./helpers { amended, changes, code_of, marked, pick, previewed }
import ./samples { add_b, boat_laws, boats, mooring, repeal_b }
import ./section { top }
import ./writing {
  add, add_section, append, insert, outline, passage, renumber, repeal, replace_words, rewrite,
  strike,
}

// ## Striking and inserting

test "strike the second sentence and insert the following" {
  expect changes(mooring, [strike(passage("7(a)", sentence: :nth(2)), "Pay in June.")])
    == ["7(a) The fee is $5. [-The fee is due in May.-][+Pay in June.+] Late boats pay double."]
}

test "a struck sentence takes one gap with it" {
  (sentence, expected) = each(
    (1, "1 [-A is. -]B is.\nC is. D is."),
    (2, "1 A is.[- B is.-]\nC is. D is."),
    (3, "1 A is. B is.\n[-C is. -]D is."),
    (4, "1 A is. B is.\nC is.[- D is.-]"),
  )

  section = outline("1", "A is. B is.\nC is. D is.")
  expect changes(section, [strike(passage("1", sentence: :nth(sentence)))]) == [expected]
}

test "words are replaced each place that they appear, and not in what replaces them" {
  expect changes(mooring, [strike(passage("7(a)", "fee", :each), "fee fee")]) == [
    "7(a) The [-fee-][+fee fee+] is $5. The [-fee-][+fee fee+] is due in May. Late boats pay double.",
  ]
}

test "text is inserted before or after its target" {
  expect changes(mooring, [
    insert("before", passage("7(b)", "ferries"), "public "),
    append("7(b)(2)", " So are tugs."),
    insert("after", passage("7", heading: true), " and fines"),
  ])
    == [
      "7 Mooring fees[+ and fines+]: ",
      "7(b)(1) [+public +]ferries; and",
      "7(b)(2) rescue boats.[+ So are tugs.+]",
    ]
}

test "text is inserted beside a sentence, with no space added" {
  expect changes(boats, [insert("after", passage("7", sentence: :nth(1)), " Barges pay.")])
    == ["7 Fees: Boats pay.[+ Barges pay.+] Tugs pay. Ferries pay."]
  expect changes(boats, [insert("before", passage("7", sentence: :last), "Barges pay. ")])
    == ["7 Fees: Boats pay. Tugs pay. [+Barges pay. +]Ferries pay."]
}

test "a strike with only a citation covers the provision's own text" {
  [shown] = previewed(code_of(boat_laws()), [strike(passage("8"), "A license needs:")])
    else panic("only one section is sent")
  expect shown.provisions.map(each => (each.cite, marked(each.text))) == [
    ("8", "[-A permit needs:-][+A license needs:+]"),
    ("8(a)", "a form; and"),
    ("8(b)", "a fee."),
  ]
}

test "sentences are counted afresh after one is struck" {
  strikes = [1, 2].map(n => strike(passage("7", sentence: :nth(n))))
  expect changes(boats, strikes) == ["7 Fees: [-Boats pay. -]Tugs pay.[- Ferries pay.-]"]
}

test "an instruction reads the text as earlier ones left it" {
  expect changes(mooring, [
    strike(passage("7(a)", sentence: :nth(1))),
    replace_words("7(a)", "fee", "boat toll"),
    strike(passage("7(a)", "toll is", sentence: :nth(1)), "tax falls"),
  ])
    == [
      "7(a) [-The fee is $5. -]The [-fee-][+boat +][-[+toll+]-][- is-][+tax falls+] due in May. "
        + "Late boats pay double.",
    ]
}

expect changes(mooring, [strike(passage("7"))]) fails Refusal { problem: :missing, .. }

test "in any text, a strike takes just the words that it quotes" (text: Text, from: u8, size: u8) {
  rest = text[text.first_bytes(from % 32).size..]
  words = bill.Phrase.of(rest.first_bytes(size % 8)) else return
  target = bill.Passage { cite: Citation { labels: ["1"] }, words, occurrence: :each }
  var section = Section(Outline { label: "1", text })
  by = Source { bill: "HB1", instruction: 1 }
  carry_out(edit section, :strike(Strike { target }), by, alone: none) catch _ {
    expect section.provisions[1].text.text() == text
    return
  }

  runs = section.provisions[1].text.runs
  expect runs.map(run => run.text).join("") == text
  expect runs.any(run => run.struck_by is not none)
  expect runs.all(run => run.struck_by is none or run.text == words)
}

const whole_sentences: List<Text> = [
  "A is.",
  "Él paga $2.50.",
  "“Ωs stay.”",
  "Is Mr. 法 at the café?",
]

const gaps: List<Text> = [" ", "  ", "\n", " \n\t", "\u{a0}", "\u{2003} "]

type Prose = List<(u8, u8)> where 1 <= it.size <= 5

test "a struck sentence takes one whole gap between sentences, and no more" (prose: Prose, n: u8) {
  // The text's sentences, with a gap before, between and after them.
  var pieces: List<Text> = [" "]
  for (sentence, gap) in prose {
    pieces.push(pick(whole_sentences, sentence))
    pieces.push(pick(gaps, gap))
  }

  number = Int(n) % prose.size + 1
  at = 2 * number - 1
  takes_before = number > 1 and (number == prose.size or pieces[at + 1].has('\n'))
  from = if takes_before { at - 1 } else { at }
  to = if takes_before or prose.size == 1 { at + 1 } else { at + 2 }
  section = outline("1", pieces.join(""))
  expect changes(section, [strike(passage("1", sentence: :nth(number)))])
    == ["1 {pieces[..from].join("")}[-{pieces[from..to].join("")}-]{pieces[to..].join("")}"]
}

// ## Repealing and adding

fn in_force(instructions: [Text]) -> Text {
  section = amended(mooring, instructions)
  section.descendants_in_force(top).map(id => "{section.citation(id)}").join(" ")
}

test "a repeal strikes a provision with all that's inside it" {
  expect in_force([repeal_b]) == "7 7(a) 7(c)"
  expect changes(mooring, [repeal_b]) == [
    "7(b) [-Exemptions-]: [-Some boats are exempt. They are—-]",
    "7(b)(1) [-ferries; and-]",
    "7(b)(2) [-rescue boats.-]",
  ]
}

test "what has been repealed is missing" {
  later = each(
    copy repeal_b,
    append("7(b)(1)", "x"),
    strike(passage("7", "ferries")),
    add("at_end", "7(b)", outline("3")),
  )

  expect changes(mooring, [repeal_b, later]) fails Refusal { problem: :missing, .. }
}

test "a subsection is added before, after or at the end of its target" {
  expect in_force([
    add("before", "7(b)(1)", outline("0")),
    add("after", "7(b)", outline("b-1")),
    add("at_end", "7", outline("d", subsections: [outline("1")])),
  ]) == "7 7(a) 7(b) 7(b)(0) 7(b)(1) 7(b)(2) 7(b-1) 7(c) 7(d) 7(d)(1)"
}

test "a label is free only once its provision is repealed" {
  add_7 = add_section(outline("7"))
  expect in_force([each(copy add_b, add_7)]) fails Refusal { problem: :label_taken, .. }
  expect in_force([repeal_b, add_b]) == "7 7(a) 7(b) 7(c)"
  expect in_force([repeal("7"), add_7]) == "7"
}

test "a label that was used again is ambiguous, unless the instruction gives its numbering" {
  plain = strike(passage("7(b)", "exempt"))
  original = strike(passage("7(b)", "exempt", numbering: "original"))
  current = strike(passage("7(b)", "exempt", numbering: "current"))
  expect changes(mooring, [repeal_b, add_b, plain]) fails Refusal { problem: :ambiguous, .. }
  expect changes(mooring, [repeal_b, add_b, original]) fails Refusal { problem: :missing, .. }
  expect changes(mooring, [repeal_b, add_b, current])[0] == "7(b) [+Tugs are +][-[+exempt+]-][+.+]"
}

expect changes(mooring, [add("after", "7", outline("8"))]) fails json.Error { .. }

// ## Rewriting

// rewrite.tests has the rules for a rewrite's marks.
test "a rewrite replaces a provision's text and subsections" {
  expect changes(mooring, [rewrite("7(b)", "These are exempt—", [outline("1", "tugs.")])]) == [
    "7(b) Exemptions: [-Some boats are exempt. They are-][+These are exempt+]—",
    "7(b)(1) [-ferries; and-]",
    "7(b)(2) [-rescue boats.-]",
    "7(b)(1) [+tugs.+]",
  ]
  expect changes(mooring, [rewrite("7(b)(2)", "", heading: "Tugs")])
    == ["7(b)(2) [+Tugs+]: [-rescue boats.-]"]
}

test "a rewrite's subsections keep their order" {
  nest = outline("3", subsections: [outline("A"), outline("B")])
  expect in_force([rewrite("7(b)", "", [nest, outline("4")])])
    == "7 7(a) 7(b) 7(b)(3) 7(b)(3)(A) 7(b)(3)(B) 7(b)(4) 7(c)"
}

// ## Renumbering

test "subsections shift or swap together" {
  expect in_force([renumber("7", "b>c c>d"), add_b]) == "7 7(a) 7(b) 7(c) 7(c)(1) 7(c)(2) 7(d)"
  expect in_force([renumber("7", "a>c c>a")]) == "7 7(c) 7(b) 7(b)(1) 7(b)(2) 7(a)"
  expect in_force([repeal_b, renumber("7", "c>b")]) == "7 7(a) 7(b)"
}

test "a renumbering that doesn't fit is refused" {
  expect in_force([renumber("7", each("b>c", "a>x b>x"))]) fails Refusal {
    problem: :label_taken,
    ..,
  }

  expect in_force([renumber("7", "a>x z>y")]) fails Refusal { problem: :missing, .. }
  expect in_force([renumber("7", "a>x a>y")]) fails Refusal { problem: :ambiguous, .. }
}

test "a renumbered subsection is followed under any label that it alone has had" {
  later = strike(passage("7({each("b", "x", "y")})(1)", "; and"))
  expect changes(mooring, [renumber("7", "b>x"), renumber("7", "x>y"), later])
    .has("7(y)(1) ferries[-; and-]")
}

test "a label that has named two subsections needs a numbering" {
  shift = renumber("7", "b>c c>d")
  expect in_force([shift, repeal("7(c)")]) fails Refusal { problem: :ambiguous, .. }
  expect in_force([shift, repeal("7(c)", numbering: "original")]) == "7 7(a) 7(c) 7(c)(1) 7(c)(2)"
  expect in_force([shift, repeal("7(c)", numbering: "current")]) == "7 7(a) 7(d)"
}
