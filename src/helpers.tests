// A sample section that several modules' tests share.
import json
import ./markup { Run }
import ./section { Outline, Section }

pub const mooring: Str = `
  {"label":"7","heading":"Mooring fees","subsections":[
    {"label":"a","text":"The fee is $5. The fee is due in May. Late boats pay double."},
    {"label":"b","heading":"Exemptions","text":"Some boats are exempt. They are—","subsections":[
      {"label":"1","text":"ferries; and"},
      {"label":"2","text":"rescue boats."}]},
    {"label":"c","text":"Pay Acme Inc. The Board had had had enough. No refunds."}]}
  `

pub fn section_of(outline: Str) -> Section { Section(json.decode_strict<Outline>(outline)) }

// Writes struck text as [-this-], and inserted text as [+this+].
pub fn marked(runs: [Run]) -> Text {
  runs
    .map(run => {
      inner = if run.inserted_by is none { copy run.text } else { "[+{run.text}+]" }
      if run.struck_by is none { inner } else { "[-{inner}-]" }
    })
    .join("")
}
