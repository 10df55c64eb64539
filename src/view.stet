// A section as a client is shown it.
import json { Json }
import ./markup { Run }
import ./section { Id, Section, top }

pub data ProvisionView is Json { cite: Text, heading: List<Run>, text: List<Run> }

pub data SectionView is Json { section: Text, provisions: List<ProvisionView> }

pub fn of_section(number: Str, section: Section) -> SectionView {
  SectionView {
    section: number,
    provisions: section.descendants(top).map(id => of_provision(section, id)),
  }
}

fn of_provision(section: Section, id: Id) -> ProvisionView {
  provision = section.provisions[id]
  ProvisionView {
    cite: "{section.citation(id)}",
    heading: provision.heading.runs,
    text: provision.text.runs,
  }
}
