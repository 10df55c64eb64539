import json
import ./helpers {
  add_b, add_bond, amended, changes, mooring, permits, pick, renumber, repeal_b, strike_of,
}
import ./section { top }

test "strike the second sentence and insert the following" {
  expect changes([`{"op":"strike","target":{"cite":"7(a)","sentence":2},"insert":"Pay in June."}`])
    == ["7(a) The fee is $5. [-The fee is due in May.-][+Pay in June.+] Late boats pay double."]
}

test "a struck sentence takes one gap with it" {
  (sentence, expected) = each(
    (1, "1 [-A is. -]B is.\nC is. D is."),
    (2, "1 A is.[- B is.-]\nC is. D is."),
    (3, "1 A is. B is.\n[-C is. -]D is."),
    (4, "1 A is. B is.\nC is.[- D is.-]"),
  )

  strike = `{"op":"strike","target":{"cite":"1","sentence":N}}`.replace("N", "{sentence}")
  expect changes([strike], `{"label":"1","text":"A is. B is.\nC is. D is."}`) == [expected]
}

test "words are replaced each place that they appear, and not in what replaces them" {
  expect changes([
    `{"op":"strike","target":{"cite":"7(a)","words":"fee","occurrence":"each"},"insert":"fee fee"}`,
  ])
    == [
      "7(a) The [-fee-][+fee fee+] is $5. The [-fee-][+fee fee+] is due in May. Late boats pay double.",
    ]
}

test "text is inserted before or after its target" {
  expect changes([
    `{"op":"insert","side":"before","target":{"cite":"7(b)","words":"ferries"},"text":"public "}`,
    `{"op":"insert","side":"after","target":{"cite":"7(b)(2)"},"text":" So are tugs."}`,
    `{"op":"insert","side":"after","target":{"cite":"7","heading":true},"text":" and fines"}`,
  ])
    == [
      "7 Mooring fees[+ and fines+]: ",
      "7(b)(1) [+public +]ferries; and",
      "7(b)(2) rescue boats.[+ So are tugs.+]",
    ]
}

test "an instruction reads the text as earlier ones left it" {
  expect changes([
    `{"op":"strike","target":{"cite":"7(a)","sentence":1}}`,
    `{"op":"strike","target":{"cite":"7(a)","words":"fee"},"insert":"boat toll"}`,
    `{"op":"strike","target":{"cite":"7(a)","sentence":1,"words":"toll is"},"insert":"tax falls"}`,
  ])
    == [
      "7(a) [-The fee is $5. -]The [-fee-][+boat +][-[+toll+]-][- is-][+tax falls+] due in May. "
        + "Late boats pay double.",
    ]
}

expect changes([`{"op":"strike","target":{"cite":"7"}}`]) fails Refusal { problem: :missing, .. }

fn in_force(instructions: [Text], outline: Str = mooring) -> Text {
  section = amended(outline, instructions)
  section.descendants_in_force(top).map(id => "{section.citation(id)}").join(" ")
}

test "a repeal strikes a provision with all that's inside it" {
  expect in_force([repeal_b]) == "7 7(a) 7(c)"
  expect changes([repeal_b]) == [
    "7(b) [-Exemptions-]: [-Some boats are exempt. They are—-]",
    "7(b)(1) [-ferries; and-]",
    "7(b)(2) [-rescue boats.-]",
  ]
}

test "what has been repealed is missing" {
  later = each(
    copy repeal_b,
    `{"op":"insert","side":"after","target":{"cite":"7(b)(1)"},"text":"x"}`,
    `{"op":"strike","target":{"cite":"7","words":"ferries"}}`,
    `{"op":"add","position":"at_end","target":{"cite":"7(b)"},"subsection":{"label":"3"}}`,
  )

  expect changes([repeal_b, later]) fails Refusal { problem: :missing, .. }
}

test "a subsection is added before, after or at the end of its target" {
  expect in_force([
    `{"op":"add","position":"before","target":{"cite":"7(b)(1)"},"subsection":{"label":"0"}}`,
    `{"op":"add","position":"after","target":{"cite":"7(b)"},"subsection":{"label":"b-1"}}`,
    `
      {"op":"add","position":"at_end","target":{"cite":"7"},
        "subsection":{"label":"d","subsections":[{"label":"1"}]}}
      `,
  ]) == "7 7(a) 7(b) 7(b)(0) 7(b)(1) 7(b)(2) 7(b-1) 7(c) 7(d) 7(d)(1)"
}

test "a label is free only once its provision is repealed" {
  add_7 = `{"op":"add_section","section":{"label":"7"}}`
  expect in_force([each(copy add_b, add_7)]) fails Refusal { problem: :label_taken, .. }
  expect in_force([repeal_b, add_b]) == "7 7(a) 7(b) 7(c)"
  expect in_force([`{"op":"repeal","target":{"cite":"7"}}`, add_7]) == "7"
}

test "a label that was used again is ambiguous, unless the instruction gives its numbering" {
  strike = `{"op":"strike","target":{"cite":"7(b)","words":"exempt"HOW}}`
  expect changes([repeal_b, add_b, strike.replace("HOW", "")]) fails Refusal {
    problem: :ambiguous,
    ..,
  }

  expect changes([
    repeal_b,
    add_b,
    strike.replace("HOW", `,"numbering":"original"`),
  ]) fails Refusal { problem: :missing, .. }
  expect changes([repeal_b, add_b, strike.replace("HOW", `,"numbering":"current"`)])[0]
    == "7(b) [+Tugs are +][-[+exempt+]-][+.+]"
}

expect changes([
  `{"op":"add","position":"after","target":{"cite":"7"},"subsection":{"label":"8"}}`,
]) fails json.Error { .. }

test "a rewrite replaces a provision's text and subsections" {
  rewrite = `
    {"op":"rewrite","target":{"cite":"7(b)"},"text":"These are exempt—",
      "subsections":[{"label":"1","text":"tugs."}]}
    `
  expect changes([rewrite]) == [
    "7(b) Exemptions: [-Some boats are exempt. They are-][+These are exempt+]—",
    "7(b)(1) [-ferries; and-]",
    "7(b)(2) [-rescue boats.-]",
    "7(b)(1) [+tugs.+]",
  ]
  expect changes([`{"op":"rewrite","target":{"cite":"7(b)(2)"},"heading":"Tugs","text":""}`])
    == ["7(b)(2) [+Tugs+]: [-rescue boats.-]"]
}

test "a rewrite's subsections keep their order" {
  expect in_force([
    `
      {"op":"rewrite","target":{"cite":"7(b)"},"text":"",
        "subsections":[{"label":"3","subsections":[{"label":"A"},{"label":"B"}]},{"label":"4"}]}
      `,
  ]) == "7 7(a) 7(b) 7(b)(3) 7(b)(3)(A) 7(b)(3)(B) 7(b)(4) 7(c)"
}

test "subsections shift or swap together" {
  expect in_force([renumber("b>c c>d"), add_b]) == "7 7(a) 7(b) 7(c) 7(c)(1) 7(c)(2) 7(d)"
  expect in_force([renumber("a>c c>a")]) == "7 7(c) 7(b) 7(b)(1) 7(b)(2) 7(a)"
  expect in_force([repeal_b, renumber("c>b")]) == "7 7(a) 7(b)"
}

test "a renumbering that doesn't fit is refused" {
  expect in_force([renumber(each("b>c", "a>x b>x"))]) fails Refusal { problem: :label_taken, .. }
  expect in_force([renumber("a>x z>y")]) fails Refusal { problem: :missing, .. }
  expect in_force([renumber("a>x a>y")]) fails Refusal { problem: :ambiguous, .. }
}

test "a renumbered subsection is followed under any label that it alone has had" {
  strike = `{"op":"strike","target":{"cite":"7(L)(1)","words":"; and"}}`
  expect changes([renumber("b>x"), renumber("x>y"), strike.replace("L", each("b", "x", "y"))])
    .has("7(y)(1) ferries[-; and-]")
}

test "a label that has named two subsections needs a numbering" {
  repeal = `{"op":"repeal","target":{"cite":"7(c)"HOW}}`
  shift = renumber("b>c c>d")
  expect in_force([shift, repeal.replace("HOW", "")]) fails Refusal { problem: :ambiguous, .. }
  expect in_force([shift, repeal.replace("HOW", `,"numbering":"original"`)])
    == "7 7(a) 7(c) 7(c)(1) 7(c)(2)"
  expect in_force([shift, repeal.replace("HOW", `,"numbering":"current"`)]) == "7 7(a) 7(d)"
}

test "in any text, a strike takes just the words that it quotes" (text: Text, from: u8, size: u8) {
  rest = text[text.first_bytes(from % 32).size..]
  words = bill.Phrase.of(rest.first_bytes(size % 8)) else return
  target = bill.Passage { cite: Citation { labels: ["1"] }, words, occurrence: :each }
  var section = Section(Outline { label: "1", text })
  by = Source { bill: "HB1", instruction: 1 }
  carry_out(edit section, :strike(Strike { target }), by, alone: none) catch _ {
    expect section.provisions[1].text.text() == text
    return
  }

  runs = section.provisions[1].text.runs
  expect runs.map(run => run.text).join("") == text
  expect runs.any(run => run.struck_by is not none)
  expect runs.all(run => run.struck_by is none or run.text == words)
}

const whole_sentences: List<Text> = [
  "A is.",
  "Él paga $2.50.",
  "“Ωs stay.”",
  "Is Mr. 法 at the café?",
]

const gaps: List<Text> = [" ", "  ", "\n", " \n\t", "\u{a0}", "\u{2003} "]

type Prose = List<(u8, u8)> where 1 <= it.size <= 5

test "a struck sentence takes one whole gap between sentences, and no more" (prose: Prose, n: u8) {
  // The text's sentences, with a gap before, between and after them.
  var pieces: List<Text> = [" "]
  for (sentence, gap) in prose {
    pieces.push(pick(whole_sentences, sentence))
    pieces.push(pick(gaps, gap))
  }

  number = Int(n) % prose.size + 1
  at = 2 * number - 1
  takes_before = number > 1 and (number == prose.size or pieces[at + 1].has('\n'))
  from = if takes_before { at - 1 } else { at }
  to = if takes_before or prose.size == 1 { at + 1 } else { at + 2 }
  expect changes(
    [`{"op":"strike","target":{"cite":"1","sentence":N}}`.replace("N", "{number}")],
    json.encode_deep(Outline { label: "1", text: pieces.join("") }),
  ) == ["1 {pieces[..from].join("")}[-{pieces[from..to].join("")}-]{pieces[to..].join("")}"]
}

// ## Placing words

test "words may be looked for in the lead-in alone, or taken where they last appear" {
  permit = "'cite':'7(c)','words':'permit'"
  expect changes([strike_of(permit, "license")], permits) fails Refusal { problem: :ambiguous, .. }
  expect changes([strike_of("{permit},'lead_in':true", "license")], permits)
    == ["7(c) A [-permit-][+license+] is void if:"]
  expect changes([strike_of("{permit},'occurrence':'last'", "license")], permits)
    == ["7(c)(1) the [-permit-][+license+] is sold; or"]
  expect changes(
    [strike_of("{permit},'lead_in':true,'occurrence':'{each("last", "each")}'")],
    permits,
  ) == ["7(c) A [-permit-] is void if:"]
}

test "a list gets a new last item" {
  expect changes(
    [
      strike_of("'cite':'7(a)(2)','words':'and','at_end':true"),
      strike_of("'cite':'7(a)','words':'.','at_end':true", "; and"),
      add_bond,
    ],
    permits,
  )
    == [
      "7(a)(2) a plan and a map; [-and-]",
      "7(a)(3) a fee of $5.50[-.-][+; and+]",
      "7(a)(4) [+a bond.+]",
    ]
}

test "words that aren't at the end are missing, wherever else they are" {
  target = each("'cite':'7(a)(1)','words':'form'", "'cite':'7(a)','words':'and'")
  expect changes([strike_of("{target},'at_end':true")], permits) fails Refusal {
    problem: :missing,
    ..,
  }
}

test "text is inserted at the end of a lead-in" {
  insert = `
    {"op":"insert","side":"before","text":" ever",
      "target":{"cite":"7(c)","words":":","lead_in":true,"at_end":true}}
    `
  expect changes([insert], permits) == ["7(c) A permit is void if[+ ever+]:"]
}

test "a provision ends in its last subsection in force, even if that has no text" {
  strike = strike_of("'cite':'7(a)','words':'and','at_end':true")
  expect changes([`{"op":"repeal","target":{"cite":"7(a)(3)"}}`, strike], permits)[0]
    == "7(a)(2) a plan and a map; [-and-]"
  expect changes([strike_of("'cite':'7(a)(3)'"), strike], permits) fails Refusal {
    problem: :missing,
    ..,
  }
}
