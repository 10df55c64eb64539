// How provisions are named. In "12A(b)(3)", the labels are 12A, b and 3.

pub const max_label_size = 24
pub const max_levels = 16

pub const label_bytes = ascii_set_where(c => c.is_letter() or c.is_digit() or c is '-' | '.')

// A section's number, or what a subsection has between its parentheses.
pub type Label = Text where is_label(it), "must be 1 to 24 letters or digits, with - or . between"

pub fn is_label(text: Str) -> Bool {
  1 <= text.size <= max_label_size
    and text.bytes.all(byte => label_bytes.has(byte))
    and text.trim_chars(ascii_set("-.")).size == text.size
}

// The section's number, and then a label for each level of subsection.
pub data Citation { labels: List<Text> } where labels.size >= 1

pub fn Citation.section(self) -> Str { @labels[0] }

pub Citation is Shown {
  fn text(self) -> Text { @section() + @labels[1..].map(label => "({label})").join("") }
}

pub Citation is FromText {
  misfit = "must be a citation such as 12(b)(3), of at most 16 levels"

  fn read(text: Str) -> Citation? {
    parts = text.split('(').list()
    var labels: List<Text> = [parts[0]]
    for part in parts[1..] { labels.push(try part.strip_suffix(")")) }
    if labels.size > max_levels or not labels.all(label => is_label(label)) { return none }
    Citation { labels }
  }
}

expect "{Citation { labels: ["12A", "b", "3"] }}" == "12A(b)(3)"
expect Citation.read("12A(b)(3)") == Citation { labels: ["12A", "b", "3"] }
expect Citation.read(each("", "(a)", "1(a", "1()", "1(a)b", "1 (a)", "1((a))")) is none
expect Citation.read("1" + "(a)".repeat(15)) is not none
expect Citation.read("1" + "(a)".repeat(16)) is none

expect is_label(each("a", "12A", "300gg-11", "4.02"))
expect not is_label(each("", "(a)", "4.", "-", "a b", "é"))
expect is_label("a".repeat(24)) and not is_label("a".repeat(25))
