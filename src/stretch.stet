// What a strike with `through` covers. README.md calls it a span, but unlike a `Span` it may run
// through several provisions.
import ./bill { Closing, Passage, Through }
import ./locate { Alone, Place, Refusal, Scope }
import ./markup { Span }
import ./section { Id, Section }
import ./words

pub data Stretch {
  head: Place,         // what's struck in the provision where it begins
  repealed: List<Id>,  // the later subsections that it reaches
}

pub fn find(section: Section, passage: Passage, through: Through, alone: Alone?) -> Stretch {
  opening = locate.places(section, passage, alone)[0]
  later = locate.scope_of(section, passage, alone).after(section, opening)
  match through {
    :end(_) => Stretch { head: extended(opening, later.first.span.to), repealed: later.rest }
    :words(closing) => through_words(section, opening, later, closing)
  }
}

fn through_words(section: Section, opening: Place, later: Scope, closing: Closing) -> Stretch {
  found = later.pick(section, closing.words, closing.occurrence, closing.at_end) catch refusal {
    fail Refusal { ..refusal, message: "the span can't be closed: {refusal.message}" }
  }

  close = found[0]
  if close.id == opening.id {
    return Stretch { head: extended(opening, close.span.to), repealed: [] }
  }

  last = later.rest.find(close.id) else panic("a place is in its scope")
  reached = later.rest[..last + 1]
  if close.span.to < words.end_of(section.provisions[close.id].text.text())
      or leaves_a_subsection(section, reached) {
    fail Refusal {
      problem: :ambiguous,
      message: "the span would stop partway through a subsection, in {section.citation(close.id)}",
    }
  }

  Stretch { head: extended(opening, later.first.span.to), repealed: copy reached }
}

fn extended(place: Place, to: Size) -> Place {
  Place { ..place, span: Span { from: place.span.from, to } }
}

// True if one of these provisions has a subsection in force that isn't among them.
fn leaves_a_subsection(section: Section, ids: [Id]) -> Bool {
  among = Set.of(ids)
  ids.any(id => {
    section.provisions[id].subsections.any(inner => {
      section.provisions[inner].is_in_force() and not among.has(inner)
    })
  })
}
