import json
import ./helpers { marked, mooring, section_of }
import ./section { top }

fn amended(outline: Str, instructions: [Str]) -> Section {
  var section = section_of(outline)
  for at, instruction in instructions {
    by = Source { bill: "HB1", instruction: at + 1 }
    carry_out(edit section, json.decode_strict<Instruction>(instruction), by)
  }

  section
}

// Returns the provisions that differ from the supplied ones.
fn changes(instructions: [Str], outline: Str = mooring) -> List<Text> {
  supplied = section_of(outline)
  section = amended(outline, instructions)
  section.descendants(top)
    .filter(id => supplied.provisions.get(id) != section.provisions[id])
    .map(id => {
      provision = section.provisions[id]
      heading = if provision.heading.runs.is_empty() {
        ""
      } else {
        "{marked(provision.heading.runs)}: "
      }

      "{section.citation(id)} {heading}{marked(provision.text.runs)}"
    })
}

test "strike the second sentence and insert the following" {
  expect changes([`{"op":"strike","target":{"cite":"7(a)","sentence":2},"insert":"Pay in June."}`])
    == ["7(a) The fee is $5. [-The fee is due in May.-][+Pay in June.+] Late boats pay double."]
}

test "a struck sentence takes one gap with it" {
  (sentence, expected) = each(
    (1, "1 [-A is. -]B is.\nC is. D is."),
    (2, "1 A is.[- B is.-]\nC is. D is."),
    (3, "1 A is. B is.\n[-C is. -]D is."),
    (4, "1 A is. B is.\nC is.[- D is.-]"),
  )

  strike = `{"op":"strike","target":{"cite":"1","sentence":N}}`.replace("N", "{sentence}")
  expect changes([strike], `{"label":"1","text":"A is. B is.\nC is. D is."}`) == [expected]
}

test "words are replaced each place that they appear, and not in what replaces them" {
  expect changes([
    `{"op":"strike","target":{"cite":"7(a)","words":"fee","occurrence":"each"},"insert":"fee fee"}`,
  ])
    == [
      "7(a) The [-fee-][+fee fee+] is $5. The [-fee-][+fee fee+] is due in May. Late boats pay double.",
    ]
}

test "text is inserted before or after its target" {
  expect changes([
    `{"op":"insert","side":"before","target":{"cite":"7(b)","words":"ferries"},"text":"public "}`,
    `{"op":"insert","side":"after","target":{"cite":"7(b)(2)"},"text":" So are tugs."}`,
    `{"op":"insert","side":"after","target":{"cite":"7","heading":true},"text":" and fines"}`,
  ])
    == [
      "7 Mooring fees[+ and fines+]: ",
      "7(b)(1) [+public +]ferries; and",
      "7(b)(2) rescue boats.[+ So are tugs.+]",
    ]
}

test "an instruction reads the text as earlier ones left it" {
  expect changes([
    `{"op":"strike","target":{"cite":"7(a)","sentence":1}}`,
    `{"op":"strike","target":{"cite":"7(a)","words":"fee"},"insert":"boat toll"}`,
    `{"op":"strike","target":{"cite":"7(a)","sentence":1,"words":"toll is"},"insert":"tax falls"}`,
  ])
    == [
      "7(a) [-The fee is $5. -]The [-fee-][+boat +][-[+toll+]-][- is-][+tax falls+] due in May. "
        + "Late boats pay double.",
    ]
}

expect changes([`{"op":"strike","target":{"cite":"7"}}`]) fails Refusal { problem: :missing, .. }
