// Writes instructions and outlines, as the JSON that a client sends. The names are spelled out
// here, and not taken from the program's types, so every test checks them too. Only a test of the
// format itself needs to write JSON by hand.
import json
import ./bill { Occurrence, Ordinal }

pub fn outline(
  label: Str,
  text: Str? = none,
  subsections: [Text] = [],
  heading: Str? = none,
) -> Text {
  object([
    member("label", label),
    member("heading", heading),
    member("text", text),
    nested("subsections", array_if_any(subsections)),
  ])
}

// ## Targets

// `through` is `to_end` or a `to_words`.
pub fn passage(
  cite: Str,
  words: Str? = none,
  occurrence: Occurrence? = none,
  sentence: Ordinal? = none,
  heading: Bool? = none,
  lead_in: Bool? = none,
  at_end: Bool? = none,
  through: Str? = none,
  numbering: Str? = none,
) -> Text {
  object([
    member("cite", cite),
    member("numbering", numbering),
    flag("heading", heading),
    nested("sentence", sentence.map(ordinal)),
    flag("lead_in", lead_in),
    member("words", words),
    nested("occurrence", occurrence.map(place)),
    flag("at_end", at_end),
    nested("through", through),
  ])
}

pub const to_end: Str = `"end"`

pub fn to_words(words: Str, occurrence: Occurrence? = none, at_end: Bool? = none) -> Text {
  object([
    member("words", words),
    nested("occurrence", occurrence.map(place)),
    flag("at_end", at_end),
  ])
}

table ordinal(which: Ordinal) -> Text {
  :nth(n) => "{n}"
  :last   => `"last"`
}

table place(which: Occurrence) -> Text {
  :nth(n) => "{n}"
  :last   => `"last"`
  :each   => `"each"`
}

// ## Instructions

pub fn strike(target: Str, insertion: Str? = none) -> Text {
  instruction("strike", target, [member("insert", insertion)])
}

pub fn insert(side: Str, target: Str, text: Str) -> Text {
  instruction("insert", target, [member("side", side), member("text", text)])
}

pub fn replace_words(cite: Str, words: Str, insertion: Str) -> Text {
  strike(passage(cite, words), insertion)
}

pub fn append(cite: Str, text: Str, numbering: Str? = none) -> Text {
  insert("after", passage(cite, numbering: numbering), text)
}

pub fn repeal(cite: Str, numbering: Str? = none) -> Text {
  instruction("repeal", passage(cite, numbering: numbering), [])
}

pub fn rewrite(
  cite: Str,
  text: Str,
  subsections: [Text] = [],
  heading: Str? = none,
  numbering: Str? = none,
) -> Text {
  instruction("rewrite", passage(cite, numbering: numbering), [
    member("heading", heading),
    member("text", text),
    nested("subsections", array_if_any(subsections)),
  ])
}

// "b>c c>d" makes (b) into (c), and (c) into (d).
pub fn renumber(cite: Str, moves: Str, numbering: Str? = none) -> Text {
  labels = moves.words().map(move => {
    (from, to) = move.cut('>')
    object([member("from", from), member("to", to)])
  })

  instruction("renumber", passage(cite, numbering: numbering), [nested("labels", array(labels))])
}

pub fn add(position: Str, cite: Str, subsection: Str, numbering: Str? = none) -> Text {
  instruction("add", passage(cite, numbering: numbering), [
    member("position", position),
    nested("subsection", subsection),
  ])
}

pub fn add_section(section: Str) -> Text {
  object([member("op", "add_section"), nested("section", section)])
}

fn instruction(op: Str, target: Str, rest: [Text?]) -> Text {
  object([member("op", op), nested("target", target)] + rest)
}

// ## JSON

// Leaves out each member that has no value.
pub fn object(members: [Text?]) -> Text { "\{{members.filter_map(each => copy each).join(",")}}" }

pub fn array(items: [Text]) -> Text { "[{items.join(",")}]" }

fn array_if_any(items: [Text]) -> Text? {
  if items.is_empty() { none } else { array(items) }
}

pub fn member(name: Str, text: Str?) -> Text? { nested(name, json.encode(try text)) }

fn flag(name: Str, value: Bool?) -> Text? { nested(name, "{try value}") }

// The value is already JSON.
pub fn nested(name: Str, value: Str?) -> Text? { "\"{name}\":{try value}" }

expect strike(passage("7", "a \"b\"", :nth(2), through: to_words("c", at_end: true)), "d")
  == `{"op":"strike","target":{"cite":"7","words":"a \"b\"","occurrence":2,`
    + `"through":{"words":"c","at_end":true}},"insert":"d"}`
