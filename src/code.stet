// A code of laws, as a client supplied it.
import ./section { Outline, Section }

pub type Code {
  pub readonly sections: Map<Text, Section>,
  citers: Map<Text, List<Text>>,  // for each section's number, the sections that refer to it
}

pub data RepeatedSection { number: Text }

pub fn Code.new(outlines: [Outline]) -> Code {
  var sections = Map<Text, Section>()
  for outline in outlines {
    if sections.has(outline.label) { fail RepeatedSection { number: outline.label } }
    sections[outline.label] = Section(outline)
  }

  var citers = Map<Text, List<Text>>()
  for number, section in sections {
    for cited in section.cited_sections() { citers.get_or_insert(cited, []).push(number) }
  }

  Code { sections, citers }
}

pub fn Code.citers_of(self, number: Str) -> [Text] {
  if @citers.get(number) is some(numbers) { numbers } else { [] }
}
