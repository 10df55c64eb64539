// Puts | after each sentence that surely ends, and ¿ after each that may.
fn marked(text: Str) -> Text {
  split(text)
    .map(
      sentence => sentence.span.of(text) + match sentence.ending {
        :yes | :unless_continued => "|"
        :unclear => "¿"
        :no => ""
      }
    )
    .join("")
}

expect marked("") == "" and marked("  ") == ""
expect marked(" One is due.  Two is not!\nIs three? ") == "One is due.|Two is not!|Is three?|"
expect marked("It is due. The Board shall—") == "It is due.|The Board shall—"

expect marked("It says “Yield.” (See the sign.) Él paga.")
  == "It says “Yield.”|(See the sign.)|Él paga.|"

expect marked("See section 4.02. See subsection (a). Pay $2.50.")
  == "See section 4.02.|See subsection (a).|Pay $2.50.|"

test "a period that plainly doesn't end a sentence is passed over" {
  text = each(
    "Ask Mr. Lee first.",
    "See Sec. 5 and 5 U.S.C. 552 by Jan. 1.",
    "Acme Inc. shall pay at 9 a.m. daily.",
    "Ms. Lee of Acme Inc., a U.S.-based firm, pays $.50 under 5 U.S.C. § 7 or Sec.5.",
    "Acme Inc.'s agent . . . files at harbor.gov from 9 a.m.–5 p.m. daily.",
  )

  expect marked(text) == "{text}|"
}

test "a period that may or may not end a sentence is unclear" {
  expect marked("Pay Acme Inc. The Board agrees.") == "Pay Acme Inc.¿The Board agrees.|"
  expect marked("Ask the U.S. Army.") == "Ask the U.S.¿Army.|"
  expect marked("See Schedule A. It is long.") == "See Schedule A.¿It is long.|"
  expect marked("It is due. 30 days may pass.") == "It is due.¿30 days may pass.|"
  expect marked("Pay Acme Inc. 30 days may pass.") == "Pay Acme Inc.¿30 days may pass.|"
  expect marked("It is misc. cargo.") == "It is misc.¿cargo.|"
  expect marked("It says “Stop.” (See the sign.)") == "It says “Stop.”¿(See the sign.)|"
  expect marked("1. Boats pay.") == "1.¿Boats pay.|"
}

// No sentence can follow a mark that ends the text.
expect marked("It is due. Pay now.[1]") == "It is due.|Pay now.[1]"
expect marked("It is due.Repealed.") == "It is due.Repealed.¿"

test "sentences are in order, with only space around them" (text: Text) {
  var done = 0
  for sentence in split(text) {
    expect text[done..sentence.span.from].chars.all(char => char.is_space())
    done = sentence.span.to
  }

  expect text[done..].chars.all(char => char.is_space())
}
