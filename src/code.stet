// A code of laws, as a client supplied it.
import ./section { Outline, Section }

pub type Code { pub readonly sections: Map<Text, Section> }

pub data RepeatedSection { number: Text }

pub fn Code.new(outlines: [Outline]) -> Code {
  var sections = Map<Text, Section>()
  for outline in outlines {
    if sections.has(outline.label) { fail RepeatedSection { number: outline.label } }
    sections[outline.label] = Section(outline)
  }

  Code { sections }
}
