// What a client is shown of a provision that's amended "to read as follows".
import ./code { Code }
import ./enactment { Enactment }
import ./helpers {
  add_b, bill_of, code_citing, code_of, code_with_9a, marked, mooring, quoted, renumber, repeal_of,
  replace_words, rewrite_of, strike_of,
}
import ./markup { Run }
import ./pair { Comparison, Pair }
import ./view { SectionView }

fn previewed(code: Frozen<Code>, instructions: [Text]) -> List<SectionView> {
  enactment = Enactment(code, bill_of("A", instructions))
  enactment.sections_in_reach().filter_map(number => view.if_affected(enactment, number))
}

fn compared(code: Frozen<Code>, number: Str, first: [Text], second: [Text]) -> Comparison {
  Pair(code, [bill_of("A", first), bill_of("B", second)]).compare(number)
    else panic("the bills name the section")
}

const fee: Str = "The fee is $5,000 a year. It is due in May."
const raise_fee = rewrite_of("7", "The fee is $5,500 a year. It is due in May.")
const delay = replace_words("7", "May", "June")

fn harbor(text_of_7: Str = fee) -> Frozen<Code> {
  code_of([
    quoted("<'label':'7','heading':'Mooring fees','text':'{text_of_7}'>"),
    `
      {"label":"8","text":"A permit needs:","subsections":[
        {"label":"a","text":"a form; and"},{"label":"b","text":"a fee."}]}
      `,
    `{"label":"9","text":"See section 8(a) again."}`,
  ])
}

fn heading(shown: SectionView) -> Text { marked(shown.provisions[0].heading) }

fn own_text(shown: SectionView) -> Text { marked(shown.provisions[0].text) }

test "only what lies between the shared start and end is marked" {
  (text, expected) = each(
    (
      "The fee is $5,500 a year. It is due in May.",
      "The fee is $[-5,000-][+5,500+] a year. It is due in May.",
    ),
    (
      "The fee is $5,000 a year. It is due in early May.",
      "The fee is $5,000 a year. It is due in [+early +]May.",
    ),
    ("The fee is $5,000 a year.", "The fee is $5,000 a year.[- It is due in May.-]"),
    (
      "The toll is $5,000 a year. It is due in June.",
      "The [-fee is $5,000 a year. It is due in May-][+toll is $5,000 a year. It is due in June+].",
    ),
  )

  shown = previewed(harbor(), [rewrite_of("7", text)])[0]
  expect own_text(shown) == expected and heading(shown) == "Mooring fees"
}

test "the start is taken before the end, by whole words, with their case and spacing" {
  (was, now, expected) = each(
    ("A resident pays.", "A non-resident pays.", "A [-resident-][+non-resident+] pays."),
    ("Pay the fee fee now.", "Pay the fee now.", "Pay the fee [-fee -]now."),
    ("Pay the “dock” fee.", "Pay the ‘dock’ fee.", "Pay the [-“dock”-][+‘dock’+] fee."),
    ("Pay the fee.", "Pay the Fee.", "Pay the [-fee-][+Fee+]."),
    ("Pay  now.", "Pay now.", "Pay [- -]now."),
  )

  expect previewed(harbor(was), [rewrite_of("7", now)]).map(own_text) == [expected]
}

test "a heading is compared too, and a rewrite that changes nothing is still applied and sent" {
  (given, expected) =
    each(("Mooring fee", "Mooring [-fees-][+fee+]"), ("Mooring fees", "Mooring fees"))
  rewrite = quoted("<'op':'rewrite','target':<'cite':'7'>,'heading':'{given}','text':'{fee}'>")
  shown = previewed(harbor(), [rewrite])
  expect shown.map(each => each.section) == ["7"] and shown[0].unapplied == []
  expect heading(shown[0]) == expected
  expect shown[0].provisions[0].text == [Run { text: fee }]
}

test "subsections are repealed and added whole, even if they read the same" {
  shown = previewed(harbor(), [
    `
      {"op":"rewrite","target":{"cite":"8"},"text":"A license needs:","subsections":[
        {"label":"a","text":"a form; and"},{"label":"b","text":"a bond."}]}
      `,
  ])

  expect shown[0].provisions.map(each => {
    (each.cite, marked(each.text), each.repealed_by?.instruction, each.added_by?.instruction)
  })
    == [
      ("8", "A [-permit-][+license+] needs:", none, none),
      ("8(a)", "[-a form; and-]", 1, none),
      ("8(b)", "[-a fee.-]", 1, none),
      ("8(a)", "[+a form; and+]", none, 1),
      ("8(b)", "[+a bond.+]", none, 1),
    ]
  expect shown[1].section == "9" and broken(shown[1]) == ["-'s section 8(a) replaced"]
}

test "a rewrite is compared with the text as it then reads, whose marks stay" {
  expect previewed(harbor(), [delay, raise_fee.replace("May", "June")]).map(own_text)
    == ["The fee is $[-5,000-][+5,500+] a year. It is due in [-May-][+June+]."]
}

test "in a pair, only what a rewrite marks counts as struck" {
  comparison = compared(harbor(), "7", [raise_fee], [delay])
  expect comparison.results.map(each => own_text(each.shown.value)) == [
    "The fee is $[-5,000-][+5,500+] a year. It is due in [-May-][+June+].",
    "The fee is $[-5,000 a year. It is due in -][-May-][-[+June+]-][+5,500 a year. It is due in May+].",
  ]
  expect comparison.results[1].shown.value.provisions[0].text.filter_map(run => run.struck_by?.bill)
    == ["A", "B", "A"]
  expect comparison.interference.map(each => (each.kind, each.bill, each.instruction))
    == [(:order, none, none), (:instruction, "A", 1)]
}

// ## References that a rewrite repeats

fn broken(shown: SectionView) -> List<Text> {
  shown.broken_references.map(each => {
    age = if each.already_broken { " already" } else { "" }
    "{each.written_by else "-"}'s {each.reference} {each.problem}{age}"
  })
}

test "a rewritten lead-in or heading refers to the rewrite's own subsections" {
  old_8 = `
    {"label":"8","heading":"On subsection (a)","text":"Under subsection (a), pay $5.",
      "subsections":[{"label":"a"}]}
    `
  rewrite = old_8.replace(`"label":"8"`, `"op":"rewrite","target":{"cite":"8"}`)
  expect previewed(code_of([old_8]), [rewrite.replace("$5", each("$5", "$6"))]).map(broken) == [[]]
}

test "a repeated reference goes by the supplied labels too, and isn't already broken" {
  text = "See section 7(b) and (z)."
  shown = previewed(code_citing(text), [renumber("b>x"), add_b, rewrite_of("8", text)])
  expect shown.map(broken) == [[], ["-'s section 7(b) renumbered", "A's section 7(z) missing"]]
}

test "the other bill interferes with a repeated reference" {
  rewrite = rewrite_of("8", "{each("See", "Read")} section 7(b).")
  comparison = compared(code_citing("See section 7(b)."), "8", [rewrite], [renumber("b>x")])
  expect comparison.results.map(each => broken(each.shown.value))
    == [["A's section 7(b) renumbered"]]
  expect comparison.interference.map(each => each.kind) == [:reference]
}

test "a repeated reference keeps its meaning when the other bill changes the rewrite's target" {
  twins = `
    {"label":"7","subsections":[
      {"label":"a","subsections":[{"label":"1","text":"See paragraph (2)."},{"label":"2"}]},
      {"label":"b","subsections":[{"label":"1","text":"See paragraph (2)."},{"label":"2"}]}]}
    `
  rewrite = `
    {"op":"rewrite","target":{"cite":"7(a)(1)","numbering":"current"},"text":"See paragraph (2)."}
    `
  comparison = compared(code_of([twins]), "7", [renumber("a>b b>a")], [rewrite])
  expect broken(comparison.results[0].shown.value) == ["B's paragraph (2) renumbered"]
}

test "a rewrite's references are told apart, however much of it the other bill wrote first" {
  holder = `{"label":"8","subsections":[{"label":"a","text":"See § 6. Go"},{"label":"b"}]}`
  comparison = compared(
    code_of([`{"label":"6"}`, `{"label":"7"}`, holder]),
    "8",
    [replace_words("8", "6. Go", "7. See § 9"), rewrite_of("8(b)", "now")],
    [rewrite_of("8(a)", "See § 7. See § 6. See § 7 now"), replace_words("8", "now", "of title 5")],
  )

  shown = comparison.results[0].shown.value
  expect shown.unapplied.map(each => each.problem) == [:ambiguous]
  expect broken(shown) == []
}

test "a reference that one bill inserts becomes the other's when its rewrite repeats it" {
  comparison = compared(
    code_citing("See below."),
    "8",
    [replace_words("8", "below", "section 7(b)")],
    [renumber("b>x"), add_b, rewrite_of("8", "See section 7(b).")],
  )

  shown = comparison.results[0].shown.value
  expect own_text(shown) == "See [-below-][+section 7(b)+]."
  expect broken(shown) == []
  expect comparison.interference.any(each => each.kind is :instruction and each.bill == "A")
}

test "a shared start and end may join parts of the other bill's references, and that breaks none" {
  comparison = compared(
    code_citing(""),
    "8",
    [rewrite_of("8", "See section 7(b). See section 7(a).")],
    [rewrite_of("8", "See section 7(a).")],
  )

  expect comparison.results.map(each => broken(each.shown.value)) == [[], []]
}

test "of a rewrite and a strike, the later one alone writes a reference whose labels it replaces" {
  text = "See section 7(b)."
  comparison =
    compared(code_citing(text), "8", [rewrite_of("8", text)], [replace_words("8", "7(b)", "6(a)")])
  expect comparison.results.map(each => broken(each.shown.value)) == [[], []]
}

test "a label in a shared start isn't traced to the supplied reference that it was part of" {
  comparison = compared(
    code_citing("See section 7(a). See section 7(b)."),
    "8",
    [rewrite_of("8", "See section 7(b).")],
    [strike_of("'cite':'8','words':'7','occurrence':'each'", "7")],
  )

  expect comparison.results.map(each => broken(each.shown.value)) == [[], []]
}

// ## Supplied references that a rewrite leaves unmarked

const raise = rewrite_of("9(a)", "Pay $6 under section 8(a).")
const move_8a = renumber("a>c").replace("7", "8")

const add_8a: Str = `
  {"op":"add","position":"before","target":{"cite":"8(b)"},
    "subsection":{"label":"a","text":"New rule."}}
  `

fn tugs() -> Frozen<Code> { code_with_9a("Pay $5 under section 8(a).") }

test "a rewrite doesn't hide that an unmarked reference now reaches another provision" {
  shown = previewed(tugs(), [move_8a, add_8a, raise])[1]
  expect marked(shown.provisions[1].text) == "Pay $[-5-][+6+] under section 8(a)."
  expect broken(shown) == ["-'s section 8(a) renumbered"]
  expect shown.broken_references[0].now_at == "8(c)"

  (repeal, move_8b) = (repeal_of("8(a)"), renumber("b>a").replace("7", "8"))
  expect broken(previewed(tugs(), [repeal, move_8b, raise])[1]) == ["-'s section 8(a) replaced"]
}

test "what's found of an unmarked reference is no interference" {
  comparison = compared(tugs(), "9", [move_8a, add_8a, raise], [delay.replace("7", "7(b)")])
  expect comparison.results.map(each => broken(each.shown.value))
    == [["-'s section 8(a) renumbered"]]
  expect comparison.interference == []
}

test "a reference that a rewrite marks is only the bill's" {
  rewrite = rewrite_of("9(a)", "Pay $6 under section {each("8(c)", "8(a) now")}.")
  expect previewed(tugs(), [move_8a, add_8a, rewrite]).map(broken) == [[], []]
}

test "an unmarked reference is checked for the rewrite's bill first" {
  comparison = compared(tugs(), "9", [raise], [move_8a])
  expect comparison.results.map(each => broken(each.shown.value))
    == [["A's section 8(a) renumbered"]]
  expect comparison.interference.map(each => (each.kind, each.bill)) == [(:reference, "A")]
}

test "an unmarked reference may name a subsection that the same rewrite replaces" {
  inner = "'subsections':[<'label':'a'>,<'label':'b'>]"
  code = code_of([quoted("<'label':'8','text':'Pay $5 as subsection (a) says.',{inner}>")])
  rewrite =
    quoted("<'op':'rewrite','target':<'cite':'8'>,'text':'Pay $6 as subsection (a) says.',{inner}>")
  expect previewed(code, [rewrite]).map(broken) == [[]]
}

test "a reference is checked as supplied only if it was, and no part of it is marked" {
  (was, now, is_checked) = each(
    ("See section 8(a).", "See section 8(a).", true),
    ("See section 8(a).", "See section 8(a) again.", true),
    ("See section 8(a).", "Obey section 8(a).", true),
    ("See section 8(a).", "See sections 7 and 8(a).", true),
    ("See section 7 or 8(a).", "See section 8(a).", true),
    ("See sections 7(a) and 8(a).", "Obey sections 7(b) and 8(a).", true),
    ("See section 8(b) or (a).", "See section 8(c) or (a).", true),
    ("See section 8(b) or (a).", "Obey section 8(c) or (a).", false),
    ("See section 7(a).", "See section 8(a).", false),
    ("See section 8(b).", "See section 8(a).", false),
    ("See section 8(a)(1).", "See section 8(a).", false),
    ("See Sec. 8(a).", "See section 8(a).", false),
    ("See subsection (a) of § 8.", "See subsection (a) of section 8.", false),
    ("See § 8, subdivision (a).", "See § 8, subsection (a).", false),
    ("See subsection (a) of section 8.", "See subsection (a) of section 8 too.", true),
    ("See section 8(a) of title 5.", "See section 8(a).", false),
  )

  shown = previewed(code_with_9a(was), [move_8a, add_8a, rewrite_of("9(a)", now)])[1]
  expect broken(shown) == if is_checked { ["-'s section 8(a) renumbered"] } else { [] }
}

test "a heading that a rewrite repeats is checked as its text is" {
  rewrite = quoted("<'op':'rewrite','target':<'cite':'8'>,'heading':'On § 7(b)','text':'Pay.'>")
  code = code_of([mooring, `{"label":"8","heading":"On § 7(b)"}`])
  expect broken(previewed(code, [renumber("b>x"), add_b, rewrite])[1])
    == ["-'s section 7(b) renumbered"]
}

test "a subsection may be replaced by any rewrite that repeats the reference, but by no other" {
  old_8 = `{"label":"8","text":"Pay $5 under subsection (a).","subsections":[{"label":"a"}]}`
  code = code_of([old_8, `{"label":"9","text":"Pay $5 under section 8(a)."}`])
  rewrite = old_8.replace(`"label":"8"`, `"op":"rewrite","target":{"cite":"8"}`)
  (six, seven) = (rewrite.replace("$5", "$6"), rewrite.replace("$5", "$7"))
  expect previewed(code, [six, seven, raise.replace("9(a)", "9")]).map(broken)
    == [[], ["-'s section 8(a) replaced"]]
  expect compared(code, "8", [six], [seven]).results.map(each => broken(each.shown.value))
    == [[], []]
}
