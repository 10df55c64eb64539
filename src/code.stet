// A code of laws, as a client supplies it.
import json { Json }
import ./citation { Label }

// A section or a subsection at any level, with the subsections that follow its own text.
pub data Outline is Json {
  label: Label,
  heading: Text = "",
  text: Text = "",
  subsections: List<Outline> = [],
}

pub type Code { pub readonly sections: Map<Text, Outline> }

pub data RepeatedSection { number: Text }

pub fn Code.new(outlines: [Outline]) -> Code {
  var sections = Map<Text, Outline>()
  for outline in outlines {
    if sections.has(outline.label) { fail RepeatedSection { number: outline.label } }
    sections[outline.label] = outline
  }

  Code { sections }
}
