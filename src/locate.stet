// Finds what an instruction targets, or says why it can't. Nothing here picks a likely one.
import json { Json }
import ./bill { Occurrence, Ordinal, Passage, Phrase, Reading, Target }
import ./citation { Citation }
import ./markup { Extent, Source, as_amended }
import ./section { Field, Id, Lookup, Numbering, Section, top }
import ./sentences
import ./words

pub type Problem = missing | ambiguous | label_taken

// Why an instruction can't be applied.
pub data Refusal is Json { problem: Problem, message: Text }

pub data Place { id: Id, field: Field, extent: Extent }

// For an instruction that comes after another bill: which one it is, and the section as its own
// bill would leave it.
pub data Alone { by: read Source, section: read Section }

// What a citation names at this instruction's turn.
fn Alone.find(self, cite: Citation) -> Lookup { @section.find(top, cite.labels, :known_to(@by)) }

// What a target means, by README.md's rules and in their order. It may have been repealed.
pub spec fn meaning(section: Section, labels: [Text], reading: Reading?, alone: Alone?) -> Lookup {
  if reading is some(:original) { return section.meaning(top, labels, :original) }
  if reading is some(:current) { return section.meaning(top, labels, :current) }
  own = alone else return section.meaning(top, labels, :any_ever)
  if section.meaning(top, labels, :known_to(own.by)) is :ambiguous { return :ambiguous }
  match own.section.meaning(top, labels, :known_to(own.by)) {
    :ambiguous => :ambiguous
    :missing => section.meaning(top, labels, :any_ever)
    :found(meant) => if section.same_as(own.section, meant) is some(id) {
      :found(id)
    } else {
      :missing
    }
  }
}

pub spec fn in_force(section: Section, labels: [Text], reading: Reading?, alone: Alone?) -> Id? {
  :found(id) = meaning(section, labels, reading, alone) else return none
  if (try section.provisions.get(id)).repealed_by is none { id } else { none }
}

// Returns a provision that's in force.
pub fn provision(section: Section, target: Target, alone: Alone?) -> Id {
  // Nothing is refused without cause, and the problem that's given is the real one.
  claim match meaning(section, target.cite.labels, target.numbering, alone) {
    :found(id) if section.provisions.get(id) is some(found) and found.repealed_by is none =>
      succeeds and result == id
    :ambiguous => fails Refusal { problem: :ambiguous, .. }
    else => fails Refusal { problem: :missing, .. }
  }

  claim if succeeds {
    if target.numbering is none and alone is some(own) and own.find(target.cite) is not :missing {
      own.section.could_mean(top, target.cite.labels, :known_to(own.by)) is [meant]
        and section.counterpart(own.section, meant) == result
    } else {
      section.could_mean(top, target.cite.labels, numbering_of(target)) == [result]
    }
  }

  proof if alone is some(own)
      and section.meaning(top, target.cite.labels, :any_ever) is not :ambiguous {
    section.stays_ambiguous(target.cite.labels, :known_to(own.by))
  }

  id = match look_up(section, target, alone) {
    :found(id) => id
    :missing => fail Refusal { problem: :missing, message: "there's no {target.cite}" }
    :ambiguous => fail Refusal {
      problem: :ambiguous,
      message: "more than one provision is or was {target.cite}",
    }
  }

  if not section.provisions[id].is_in_force() {
    fail Refusal { problem: :missing, message: "{target.cite} has been repealed" }
  }

  id
}

// A bill is drafted without knowing of the other, so a citation with no numbering keeps the meaning
// that it has with its bill alone, if it has one.
fn look_up(section: Section, target: Target, alone: Alone?) -> Lookup {
  if target.numbering is none and alone is some(own) {
    match own.find(target.cite) {
      :found(meant) => return follow(section, target.cite, own, meant)
      :ambiguous => return :ambiguous
      :missing => {}
    }
  }

  section.find(top, target.cite.labels, numbering_of(target))
}

fn follow(section: Section, cite: Citation, alone: Alone, meant: Id) -> Lookup {
  // An instruction that's refused alone may have applied here, and used the label again.
  if section.find(top, cite.labels, :known_to(alone.by)) is :ambiguous { return :ambiguous }

  id = section.counterpart(alone.section, meant)
    else fail Refusal { problem: :missing, message: "this bill's {cite} couldn't be added" }
  :found(id)
}

fn numbering_of(target: Target) -> Numbering {
  match target.numbering {
    some(:original) => :original
    some(:current) => :current
    none => :any_ever
  }
}

// True if a passage that cites the provision `cited` may lie in the provision `id`.
pub spec fn is_in_scope(section: Section, passage: Passage, cited: Id, id: Id) -> Bool {
  id < section.provisions.size
    and section.provisions[id].repealed_by is none
    and (id == cited
      or (passage.words is not none
        and passage.sentence is none
        and not passage.heading
        and not passage.lead_in
        and section.is_inside(id, cited)))
}

// True if the place is in the passage's scope, and holds what the passage says that it does.
pub spec fn fits(section: Section, passage: Passage, cited: Id, place: Place) -> Bool {
  if not is_in_scope(section, passage, cited, place.id) { return false }
  if (place.field is :heading) != passage.heading { return false }
  text = section.provisions[place.id].reads(place.field)
  if passage.words is some(phrase) { return words.holds(text, place.extent, phrase.bytes) }
  if passage.sentence is not none { return place.extent.to <= text.size }
  place.extent.from == 0 and place.extent.to == text.size
}

// Of two places in one provision, the earlier ends before the later begins.
pub spec fn are_apart(places: [Place]) -> Bool {
  every j in 0..places.size {
    every i in 0..j {
      places[i].id != places[j].id or places[i].extent.to <= places[j].extent.from
    }
  }
}

// Each provision's places come together, from first to last.
spec fn are_in_order(places: [Place]) -> Bool {
  every j in 0..places.size {
    every i in 0..j {
      if places[i].id == places[j].id {
        places[i + 1].id == places[i].id and places[i].extent.from < places[j].extent.from
      }
    }
  }
}

spec fn includes_all(
  places: [Place],
  section: Section,
  id: Id,
  field: Field,
  phrase: Phrase,
) -> Bool {
  if id < section.provisions.size
      and words.find_all(section.provisions[id].markup(field).text(), phrase) returns extents {
    every extent in extents { places.has(Place { id, field, extent }) }
  }
}

// The places that a passage names, in reading order. For a span, that's just its opening words.
pub fn places(section: Section, passage: Passage, alone: Alone?) -> List<Place> {
  spec cited = meaning(section, passage.cite.labels, passage.numbering, alone)
  claim if succeeds {
    cited is :found(id) and every place in result { fits(section, passage, id, place) }
  }

  claim if succeeds {
    every place in result { scope_of(section, passage, alone).covers(place) }
  }

  claim if succeeds { result.size > 0 and are_apart(result) }
  claim if succeeds and passage.occurrence is not some(:each) { result.size == 1 }

  // Unless the passage picks an occurrence, a sentence or the end, no place with its words is
  // passed over.
  claim if succeeds
      and cited is :found(id)
      and passage.words is some(phrase)
      and passage.sentence is none
      and not passage.at_end
      and passage.occurrence is not some(:nth(_) | :last) {
    every other in 0..section.provisions.size {
      if is_in_scope(section, passage, id, other) {
        field: Field = if passage.heading { :heading } else { :text }
        includes_all(result, section, other, field, phrase)
      }
    }
  }

  // A sentence's places lie within it, and nobody counts past an ending that's in doubt.
  claim if succeeds and cited is :found(id) and passage.sentence is some(which) {
    markup = section.provisions[id].markup(if passage.heading { :heading } else { :text })
    if sentences.split(markup.text()) returns all {
      number = if which is :nth(n) { n } else { all.size }
      1 <= number <= all.size
        and (which is :last or every counted in all[..number] { counted.ending is not :unclear })
        and every place in result {
          whole = all[number - 1].extent
          if passage.words is none { place.extent == whole } else { whole.covers(place.extent) }
        }
    }
  }

  // Nor is a sentence taken if it may go on into a subsection that's in force.
  claim if succeeds and cited is :found(id) and passage.sentence is some(which) {
    if not passage.heading
        and section.descendants_in_force(id).size > 0
        and sentences.split(section.provisions[id].text.text()) returns all {
      which is :nth(n) and all.get(n - 1)?.ending is some(:yes)
    }
  }

  // Words that are asked for at the end are never taken from anywhere else.
  claim if succeeds and passage.at_end {
    scope_of(section, passage, alone).ends_with(section, result[0])
  }

  // Words are only refused if they aren't there, or are there twice. Sentences, occurrences and
  // ends have other reasons too.
  claim if fails Refusal(refusal)
      and cited is :found(id)
      and is_in_scope(section, passage, id, id)
      and passage.sentence is none
      and not passage.at_end
      and passage.occurrence is none {
    field: Field = if passage.heading { :heading } else { :text }
    passage.words is some(phrase)
      and if refusal.problem is :missing {
        every other in 0..section.provisions.size {
          if is_in_scope(section, passage, id, other) {
            includes_all([], section, other, field, phrase)
          }
        }
      } else {
        any one: Place {
          any other: Place {
            one != other and fits(section, passage, id, one) and fits(section, passage, id, other)
          }
        }
      }
  }

  scope = scope_of(section, passage, alone)
  phrase = passage.words else return [scope.first]
  prove if scope.find_all(section, phrase) returns matches and matches.size > 1 {
    matches[0] != matches[1]
      and fits(section, passage, scope.first.id, matches[0])
      and fits(section, passage, scope.first.id, matches[1])
  }

  scope.pick(section, phrase, passage.occurrence, passage.at_end)
}

// Where words are looked for: a part of one heading or text, and then some subsections' text.
pub data Scope {
  first: Place,
  text: Text,      // the whole heading or text that `first` is in
  rest: List<Id>,  // in reading order
}

pub spec fn Scope.is_of(self, section: Section) -> Bool {
  @first.id < section.provisions.size
    and @text.bytes == section.provisions[@first.id].reads(@first.field)
    and @first.extent.to <= @text.size
    and every id in @rest {
      id < section.provisions.size and id != @first.id and @rest.count_of(id) == 1
    }
}

// Each of the later provisions is followed by all of its subsections that are in force.
pub spec fn Scope.keeps_subsections(self, section: Section) -> Bool {
  section.lists_parents_first(@rest) and every id in 1..section.provisions.size {
    inner = section.provisions[id]
    if inner.repealed_by is none and @rest.has(inner.parent) { @rest.has(id) }
  }
}

spec fn Scope.starts_whole(self) -> Bool {
  @first.extent.from == 0 and @first.extent.to == @text.size
}

pub spec fn Scope.covers(self, place: Place) -> Bool {
  if place.id == @first.id {
    place.field == @first.field and @first.extent.covers(place.extent)
  } else {
    place.field is :text and @rest.has(place.id)
  }
}

// Where the scope's part of one of its provisions ends.
pub spec fn Scope.end_in(self, section: Section, id: Id) -> Int {
  if id == @first.id { return @first.extent.to }
  if id < section.provisions.size { section.provisions[id].reads(:text).size } else { 0 }
}

// The scope's provisions that begin after this one does.
pub spec fn Scope.following(self, id: Id) -> [Id] {
  if @rest.find(id) is some(at) { @rest[at + 1..] } else { @rest }
}

pub spec fn Scope.ends_with(self, section: Section, place: Place) -> Bool {
  place.id == (@rest.last() else @first.id)
    and section.provisions.get(place.id) is some(last)
    and words.prints_nothing(last.reads(place.field), place.extent.to, @end_in(section, place.id))
}

pub spec fn Place.holds(self, section: Section, phrase: Phrase) -> Bool {
  section.provisions.get(@id) is some(found)
    and words.holds(found.reads(@field), @extent, phrase.bytes)
}

// All that a passage covers, before any words narrow it.
pub fn scope_of(section: Section, passage: Passage, alone: Alone?) -> Scope {
  claim if succeeds { result.is_of(section) }
  claim if succeeds {
    in_force(section, passage.cite.labels, passage.numbering, alone) == result.first.id
      and (result.first.field is :heading) == passage.heading
      and (passage.sentence is not none
        or result.first.extent == Extent { from: 0, to: result.text.size })
  }

  claim if succeeds {
    every id: Id {
      (id == result.first.id or result.rest.has(id))
        == is_in_scope(section, passage, result.first.id, id)
    }
  }

  claim if succeeds and passage.sentence is some(which) {
    if sentences.split(result.text) returns all {
      all.get(if which is :nth(n) { n - 1 } else { all.size - 1 })?.extent == result.first.extent
    }
  }

  claim if succeeds { result.keeps_subsections(section) }
  claim if succeeds and result.rest.size > 0 {
    result.rest == section.descendants_in_force(result.first.id)
  }

  id = provision(section, passage.target(), alone)
  field: Field = if passage.heading { :heading } else { :text }
  text = section.provisions[id].markup(field).text()
  inside = if passage.heading or passage.lead_in { [] } else { section.descendants_in_force(id) }
  extent = match passage.sentence {
    some(which) => sentence(text, which, has_subsections: not inside.is_empty())
    none => Extent { from: 0, to: text.size }
  }

  // Words in a subsection are also in the provision that holds it.
  rest = if passage.words is not none and passage.sentence is none { inside } else { [] }
  Scope { first: Place { id, field, extent }, text, rest }
}

// The places in this scope that some quoted words mean.
pub fn Scope.pick(
  self,
  section: Section,
  phrase: Phrase,
  occurrence: Occurrence?,
  at_end: Bool,
) -> List<Place> {
  proved require @is_of(section)
  claim if succeeds {
    result.size > 0 and every place in result {
      @covers(place) and place.holds(section, phrase) and (not at_end or @ends_with(section, place))
    }
  }

  claim if fails Refusal { problem: :missing, .. } and not at_end and occurrence is none {
    (every id in @rest { includes_all([], section, id, :text, phrase) })
      and if @starts_whole() { includes_all([], section, @first.id, @first.field, phrase) }
  }

  claim if fails Refusal(refusal) and refusal.problem is not :missing and not at_end {
    @find_all(section, phrase).size > 1
  }

  if not at_end { return choose(@find_all(section, phrase), occurrence) }

  matches = @last_part(section).find_at_end(phrase)
  if matches.is_empty() {
    fail Refusal { problem: :missing, message: "the words aren't at the end" }
  }

  choose(matches, occurrence)
}

fn Scope.find_all(self, section: Section, phrase: Phrase) -> List<Place> {
  proved require @is_of(section)
  claim are_in_order(result)
  claim every place in result { @covers(place) and place.holds(section, phrase) }
  claim every id in @rest { includes_all(result, section, id, :text, phrase) }
  claim if @starts_whole() {
    includes_all(result, section, @first.id, @first.field, phrase)
  }

  var matches = @find_in_first(phrase)
  prove if @starts_whole() { @first.extent.of(@text) == @text }
  for at, id in @rest {
    invariant if @starts_whole() {
      includes_all(matches, section, @first.id, @first.field, phrase)
    }

    invariant every done in @rest[..at] { includes_all(matches, section, done, :text, phrase) }
    invariant are_in_order(matches)
    invariant every place in matches { place.id == @first.id or @rest[..at].has(place.id) }
    invariant every place in matches { @covers(place) and place.holds(section, phrase) }

    extents = words.find_all(section.provisions[id].text.text(), phrase)
    matches.append(extents.map(extent => Place { id, field: :text, extent }))
  }

  matches
}

fn Scope.find_in_first(self, phrase: Phrase) -> List<Place> {
  start = @first.extent.from
  words.find_all(@first.extent.of(@text), phrase).map(found => Place {
    ..@first,
    extent: Extent { from: start + found.from, to: start + found.to },
  })
}

// What's left of the scope after a place that's in it.
pub fn Scope.after(take self, section: Section, place: Place) -> Scope {
  proved require @is_of(section)
    and @covers(place)
    and place.extent.to <= @end_in(section, place.id)
  claim result.is_of(section) and result.rest == (old self).following(place.id)
  claim result.first.id == place.id and result.first.field == place.field
  claim result.first.extent.from == place.extent.to
    and result.first.extent.to == (old self).end_in(section, place.id)

  var later = if @rest.find(place.id) is some(at) { whole_of(section, @rest[at..]) } else { self }
  later.first.extent = Extent { from: place.extent.to, to: later.first.extent.to }
  later
}

// The scope ends in its last subsection, even if that has no text.
fn Scope.last_part(self, section: Section) -> Scope {
  if @rest.is_empty() { self } else { whole_of(section, @rest.last_items(1)) }
}

fn whole_of(section: Section, ids: [Id]) -> Scope {
  text = section.provisions[ids[0]].text.text()
  first = Place { id: ids[0], field: :text, extent: Extent { from: 0, to: text.size } }
  Scope { first, text, rest: copy ids[1..] }
}

// The places that have nothing but space between them and the end of `first`.
fn Scope.find_at_end(self, phrase: Phrase) -> List<Place> {
  end = words.end_of(@text[..@first.extent.to])
  @find_in_first(phrase).filter(place => place.extent.to >= end)
}

fn choose(matches: [Place], occurrence: Occurrence?) -> List<Place> {
  proved require are_in_order(matches)
  claim match occurrence {
    none => succeeds == (matches.size == 1) and if succeeds { result == matches }
    some(:nth(n)) => succeeds == (n <= matches.size) and if succeeds { result == [matches[n - 1]] }
    some(:last) => succeeds == (matches.size > 0)
      and if succeeds { result == [matches[matches.size - 1]] }
    some(:each) => succeeds == (matches.size > 0 and are_apart(matches))
      and if succeeds { result == matches }
  }

  claim if fails Refusal(refusal) {
    is_missing = matches.size == 0 or occurrence is some(:nth(_))
    refusal.problem == if is_missing { :missing } else { :ambiguous }
  }

  appear = "the words appear {matches.size.with_noun("time", "times")}"
  if matches.is_empty() {
    fail Refusal { problem: :missing, message: "the words aren't there" }
  }

  match occurrence {
    none => if matches.size > 1 { fail Refusal { problem: :ambiguous, message: appear } }
    some(:nth(n)) => {
      return [matches.get(n - 1) else fail Refusal { problem: :missing, message: appear }]
    }
    some(:last) => return [matches[matches.size - 1]]
    some(:each) => if has_overlap(matches) {
      fail Refusal { problem: :ambiguous, message: "the places where the words appear overlap" }
    }
  }

  copy matches
}

fn has_overlap(matches: [Place]) -> Bool {
  any i in 1..matches.size {
    matches[i - 1].id == matches[i].id and matches[i - 1].extent.to > matches[i].extent.from
  }
}

// Only a provision's own text is counted, so its subsections may hold the end of a sentence that
// begins there, or the last sentence.
fn sentence(text: Str, which: Ordinal, has_subsections: Bool) -> Extent {
  all = sentences.split(text)
  number = if which is :nth(n) { Int(n) } else { all.size }
  found = all.get(number - 1) else fail Refusal {
    problem: :missing,
    message: "the provision's own text has {all.size.with_noun("sentence", "sentences")} at most",
  }

  counted = if which is :last { all.last_items(2) } else { all[..number] }
  if counted.first_where(each => each.ending is :unclear) is some(unclear) {
    ending = unclear.extent.of(text).last_bytes(30)
    fail Refusal { problem: :ambiguous, message: "a sentence may or may not end at “{ending}”" }
  }

  if has_subsections and (which is :last or found.ending is not :yes) {
    fail Refusal { problem: :ambiguous, message: "that sentence may be in the subsections" }
  }

  found.extent
}
