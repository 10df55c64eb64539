// A span is what a strike with `through` covers. It may run through several provisions.
import ./bill { Closing, Passage, Through }
import ./locate { Alone, Place, Refusal, Scope }
import ./markup { Extent }
import ./section { Id, Section }
import ./words

pub data Span {
  head: Place,         // what's struck in the provision where it begins
  repealed: List<Id>,  // the later subsections that it reaches
}

// The span begins with the opening words, and passes over nothing on its way through the scope.
spec fn Span.runs_from(self, section: Section, scope: Scope, opening: Place) -> Bool {
  @head == Place { ..opening, extent: @head.extent }
    and @head.extent.from == opening.extent.from
    and opening.extent.to <= @head.extent.to <= scope.end_in(section, opening.id)
    and @repealed.is_prefix_of(scope.following(opening.id))
    and (@repealed.size == 0 or @head.extent.to == scope.end_in(section, opening.id))
}

// The span takes in the closing words, and nothing that's printed after them.
spec fn Span.stops_at(self, section: Section, close: Place) -> Bool {
  last = @repealed.last() else return close.id == @head.id and close.extent.to == @head.extent.to
  close.id == last
    and section.provisions.get(last) is some(provision)
    and words.prints_nothing(provision.reads(:text), close.extent.to, provision.reads(:text).size)
}

// No subsection stays in force under one that loses its label.
spec fn Span.leaves_no_orphan(self, section: Section) -> Bool {
  every id in 1..section.provisions.size {
    provision = section.provisions[id]
    if provision.repealed_by is none and @repealed.has(provision.parent) { @repealed.has(id) }
  }
}

pub spec fn Span.is_of(self, section: Section) -> Bool {
  section.provisions.get(@head.id) is some(first)
    and @head.extent.to <= first.reads(@head.field).size
    and every id in @repealed {
      id != @head.id and id < section.provisions.size and section.provisions[id].repealed_by is none
    }
}

pub fn find(section: Section, passage: Passage, through: Through, alone: Alone?) -> Span {
  claim if succeeds { result.is_of(section) }
  claim if succeeds { result.leaves_no_orphan(section) }
  claim if succeeds {
    scope = locate.scope_of(section, passage, alone)
    result.runs_from(section, scope, locate.places(section, passage, alone)[0])
  }

  claim if through is :end(_) and locate.places(section, passage, alone) returns _ {
    scope = locate.scope_of(section, passage, alone)
    succeeds
      and result.head.extent.to == scope.end_in(section, result.head.id)
      and result.repealed == scope.following(result.head.id)
  }

  // The closing words are picked from just what follows the opening ones.
  claim if succeeds and through is :words(closing) {
    rest = locate.scope_of(section, passage, alone)
      .after(section, locate.places(section, passage, alone)[0])
    result.stops_at(
      section,
      rest.pick(section, closing.words, closing.occurrence, closing.at_end)[0],
    )
  }

  opening = locate.places(section, passage, alone)[0]
  later = locate.scope_of(section, passage, alone).after(section, opening)
  match through {
    :end(_) => Span { head: extended(opening, later.first.extent.to), repealed: later.rest }
    :words(closing) => through_words(section, opening, later, closing)
  }
}

fn through_words(section: Section, opening: Place, later: Scope, closing: Closing) -> Span {
  proved require later.is_of(section)
  claim if succeeds { result.leaves_no_orphan(section) }

  found = later.pick(section, closing.words, closing.occurrence, closing.at_end) catch refusal {
    fail Refusal { ..refusal, message: "the span can't be closed: {refusal.message}" }
  }

  close = found[0]
  if close.id == opening.id {
    return Span { head: extended(opening, close.extent.to), repealed: [] }
  }

  last = later.rest.find(close.id) else panic("a place is in its scope")
  reached = later.rest[..last + 1]
  if close.extent.to < words.end_of(section.provisions[close.id].text.text())
      or leaves_a_subsection(section, reached) {
    fail Refusal {
      problem: :ambiguous,
      message: "the span would stop partway through a subsection, in {section.citation(close.id)}",
    }
  }

  Span { head: extended(opening, later.first.extent.to), repealed: copy reached }
}

fn extended(place: Place, to: Size) -> Place {
  Place { ..place, extent: Extent { from: place.extent.from, to } }
}

// True if one of these provisions has a subsection in force that isn't among them.
fn leaves_a_subsection(section: Section, ids: [Id]) -> Bool {
  among = Set.of(ids)
  ids.any(id => {
    section.provisions[id].subsections.any(inner => {
      section.provisions[inner].is_in_force() and not among.has(inner)
    })
  })
}
