// What each kind of instruction is meant to do to a section, for the claims in amend.stet. None of
// this runs, and it knows nothing of edits.
import ./bill { Side, Strike }
import ./locate { Place }
import ./markup { Span }
import ./section { Field, Id, Provision, Section }
import ./sentences

// The text from `from` on, with the insertion in place of each of the places that are in it.
pub spec fn spliced(text: [u8], from: Int, places: [Place], insertion: [u8]) -> [u8] {
  decreases places.size

  first = places.first() else return between(text, from, text.size)
  between(text, from, first.span.from)
    + insertion
    + spliced(text, first.span.to, places[1..], insertion)
}

pub spec fn between(text: [u8], from: Int, to: Int) -> [u8] {
  if 0 <= from <= to <= text.size { text[from..to] } else { [] }
}

// Each place now has the insertion, and all that's before, between and after them is as it was.
pub spec fn is_reworded(now: Section, was: Section, places: [Place], insertion: [u8]) -> Bool {
  now.provisions.size == was.provisions.size and every id, before in was.provisions {
    after = now.provisions[id]
    after == Provision { ..before, heading: after.heading, text: after.text }
      and (after == before or places.any(place => place.id == id))
      and every field: Field {
        own = within(places, id, field)
        after.reads(field) == spliced(before.reads(field), 0, own, insertion)
      }
  }
}

pub spec fn within(places: [Place], id: Int, field: Field) -> [Place] {
  places.filter(place => place.id == id and place.field == field)
}

// The empty places just before or after these.
pub spec fn beside(places: [Place], side: Side) -> [Place] {
  places.map(place => {
    at = if side is :before { place.span.from } else { place.span.to }
    Place { ..place, span: Span { from: at, to: at } }
  })
}

pub spec fn takes_gap(strike: Strike) -> Bool {
  strike.target.sentence is not none and strike.target.words is none and strike.insert == ""
}

// True if `wider` is the sentence, with at most some space on one side.
pub spec fn adds_only_a_gap(text: [u8], wider: Span, sentence: Span) -> Bool {
  wider.covers(sentence)
    and wider.to <= text.size
    and (wider.from == sentence.from or wider.to == sentence.to)
    and every at in wider.from..wider.to {
      sentence.from <= at < sentence.to or not sentences.is_printed(text, at)
    }
}
