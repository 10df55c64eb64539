// One section of the code, with its subsections at every level. Each of those is a provision.
import json { Json }
import ./citation { Citation, Label, max_levels }
import ./markup { Extent, Markup, Source, as_amended, as_supplied }
import ./references { Reference }

// A provision as a client writes it. Its subsections follow its own text. Two of them may have the
// same label, as happens in real codes.
pub data Outline is Json {
  label: Label,
  heading: Text = "",
  text: Text = "",
  subsections: List<Outline> = [],
} where subsections.all(inner => inner.fits_in(max_levels - 1)), "may have at most 16 levels"

fn Outline.fits_in(self, levels: Int) -> Bool {
  levels >= 1 and @subsections.all(inner => inner.fits_in(levels - 1))
}

// This outline and all that are inside it, in reading order.
pub spec fn Outline.flattened(self) -> [Outline] {
  [self] + @subsections.flat_map(inner => inner.flattened())
}

// A position in `Section.provisions`. Nothing is removed from that list, so it never changes.
pub type Id = Size

// A blank provision that holds the section itself, so that a section's number is looked up in the
// same way as any other label.
pub const top: Id = 0

pub data Renumbering { label: Text, by: Source }

pub data Provision {
  parent: Id,
  first_label: Text,
  renumberings: List<Renumbering> = [],
  heading: Markup,
  text: Markup,
  subsections: List<Id> = [],  // includes the repealed ones
  added_by: Source? = none,
  repealed_by: Source? = none,
}

pub fn Provision.label(self) -> Str { @renumberings.last()?.label else @first_label }

pub fn Provision.is_in_force(self) -> Bool { @repealed_by is none }

pub type Field = heading | text

pub fn Provision.markup(self, field: Field) -> edit Markup {
  if field is :heading { @heading } else { @text }
}

// The provision's own heading or text, as amended.
pub spec fn Provision.reads(self, field: Field) -> [u8] {
  as_amended(if field is :heading { @heading.runs } else { @text.runs })
}

// True if the provisions are in force, and have just the outlines' labels and words.
pub spec fn spell_out(provisions: [Provision], outlines: [Outline]) -> Bool {
  provisions.size == outlines.size and every at, provision in provisions {
    provision.first_label == outlines[at].label
      and provision.reads(:heading) == outlines[at].heading.bytes
      and provision.reads(:text) == outlines[at].text.bytes
      and provision.renumberings.size == 0
      and provision.repealed_by is none
  }
}

pub type Section {
  pub readonly provisions: List<Provision>,
  additions: Map<Source, List<Id>> = Map(),  // what each instruction added, in order
}
  // The provisions make a tree. Each is listed once, by the one that it calls its parent.
  claim @provisions.size > 0
  claim every id in 1..@provisions.size {
    parent = @provisions[id].parent
    parent < id and @provisions[parent].subsections.count_of(id) == 1
  }
  claim every id, provision in @provisions {
    every inner in provision.subsections {
      id < inner < @provisions.size and @provisions[inner].parent == id
    }
  }

  // The lists of additions agree with the provisions' own marks.
  claim every by: Source {
    (@additions.get(by) else []) == additions_of(@provisions, by)
  }

// The provisions that an instruction added, in the order of its outlines.
pub spec fn additions_of(provisions: [Provision], by: Source) -> [Int] {
  positions_of(provisions.map(provision => provision.added_by), by)
}

spec fn positions_of(adders: [Source?], by: Source) -> [Int] {
  claim every at in result { 0 <= at < adders.size and adders[at] == by }
  claim every at, adder in adders { adder != by or result.has(at) }
  claim every j in 0..result.size {
    every i in 0..j { result[i] < result[j] }
  }

  last = adders.size - 1
  if last < 0 { return [] }
  positions_of(adders[..last], by) + if adders[last] == by { [last] } else { [] }
}

// Stands for a section that the code doesn't have.
pub fn Section.absent() -> Section {
  Section {
    provisions: [Provision { parent: top, first_label: "", heading: Markup(""), text: Markup("") }],
  }
}

pub fn Section.new(outline: Outline) -> Section {
  claim spell_out(result.provisions[1..], outline.flattened())

  var section = Section.absent()
  section.grow(top, 0, outline, none)
  section
}

// Stores the outline's provisions, with the first of them at `position` in `parent`.
fn Section.grow(edit self, parent: Id, position: Size, outline: Outline, added_by: Source?) {
  require parent < @provisions.size
  spec was = old @provisions
  claim was.size < @provisions.size
  claim every earlier in 0..was.size { earlier == parent or @provisions[earlier] == was[earlier] }
  claim @provisions[parent]
    == Provision { ..was[parent], subsections: @provisions[parent].subsections }

  claim position <= was[parent].subsections.size
  claim @provisions[parent].subsections
    == was[parent].subsections[..position] + [was.size] + was[parent].subsections[position..]
  claim spell_out(@provisions[was.size..], outline.flattened())
  claim if added_by is not none {
    every later in was.size..@provisions.size { @provisions[later].is_all_new() }
  }

  id = @provisions.size
  @provisions.push(Provision {
    parent,
    first_label: outline.label,
    heading: Markup(outline.heading, added_by),
    text: Markup(outline.text, added_by),
    added_by,
  })

  @provisions[parent].subsections.insert(position, id)
  if added_by is some(by) { @additions.get_or_insert(by, []).push(id) }
  for at, inner in outline.subsections {
    invariant id < @provisions.size
    invariant spell_out(
      @provisions[id..],
      [outline] + outline.subsections[..at].flat_map(each => each.flattened()),
    )

    @grow(id, at, inner, added_by)
  }
}

// The subsection of `outer` that is `id`, or has it somewhere inside.
pub spec fn Section.branch_to(self, id: Int, outer: Int) -> Id? {
  decreases id
  claim if result is some(branch) {
    0 <= outer < branch <= id < @provisions.size and @provisions[branch].parent == outer
  }

  if not 0 < id < @provisions.size { return none }
  parent = @provisions[id].parent
  if parent == outer { Id(id) } else { @branch_to(parent, outer) }
}

pub spec fn Section.is_inside(self, id: Int, outer: Int) -> Bool {
  @branch_to(id, outer) is not none
}

proof fn Section.branches_nest(self, id: Int, inner: Id) {
  require 0 < inner < @provisions.size
  decreases id
  claim (@branch_to(id, @provisions[inner].parent) == inner)
    == (id == inner or @is_inside(id, inner))

  if 0 < id < @provisions.size { @branches_nest(@provisions[id].parent, inner) }
}

pub proof fn Section.is_all_inside(self, id: Int) {
  require 0 < id < @provisions.size
  decreases id
  claim @is_inside(id, top)

  if @provisions[id].parent != top { @is_all_inside(@provisions[id].parent) }
}

pub spec fn Section.lists_parents_first(self, ids: [Id]) -> Bool {
  every j in 0..ids.size {
    every i in 0..j {
      ids[i] < @provisions.size and @provisions[ids[i]].parent != ids[j]
    }
  }
}

// All the provisions inside this one, in reading order.
pub fn Section.descendants(self, id: Id) -> List<Id> {
  decreases @provisions.size - id
  claim terminates
  claim every other: Id { result.count_of(other) == Int(@is_inside(other, id)) }
  claim @lists_parents_first(result)

  var found = List<Id>()
  subsections = @provisions[id].subsections
  for at, inner in subsections {
    invariant @lists_parents_first(found)
    invariant every other: Id {
      found.count_of(other)
        == if @branch_to(other, id) is some(branch) {
          subsections[..at].count_of(branch)
        } else {
          0
        }
    }

    prove every other: Id {
      (@branch_to(other, id) == inner) == (other == inner or @is_inside(other, inner))
    } by {
      @branches_nest(other, inner)
    }

    found.push(inner)

    // allow(deep-input): 16 levels can be added below at most 16.
    found.append(@descendants(inner))
  }

  found
}

pub fn Section.descendants_in_force(self, id: Id) -> List<Id> {
  claim every other: Id {
    result.count_of(other) == Int(@is_inside(other, id) and @provisions[other].repealed_by is none)
  }

  claim @lists_parents_first(result)

  @descendants(id).filter(inner => @provisions[inner].is_in_force())
}

pub data Mention { id: Id, field: Field, reference: Reference }

// The cross-references in the section as it now reads.
pub fn Section.mentions(self, with_other_laws: Bool = false) -> List<Mention> {
  var mentions = List<Mention>()
  for id in @descendants_in_force(top) {
    for field in Field.all {
      text = @provisions[id].markup(field).text()
      for reference in take references.find_all(text, with_other_laws) {
        mentions.push(Mention { id, field, reference })
      }
    }
  }

  mentions
}

// The numbers of the sections that this one refers to.
pub fn Section.cited_sections(self) -> Set<Text> {
  cited = @mentions().filter(mention => mention.reference.level is :section)
  Set.of(cited.map(mention => mention.reference.labels[0]))
}

// This provision, and then each that it's inside, ending with the section.
pub fn Section.lineage(self, id: Id) -> List<Id> {
  var ids = List<Id>(), next = id
  while next != top {
    ids.push(next)
    next = @provisions[next].parent
  }

  ids
}

pub fn Section.citation(self, id: Id) -> Citation {
  Citation { labels: @lineage(id).reversed().map(each => copy @provisions[each].label()) }
}

// How the supplied code cites a provision. Returns none for one that a bill added.
pub fn Section.original_citation(self, id: Id) -> Citation? {
  if @provisions[id].added_by is not none { return none }
  Citation { labels: @lineage(id).reversed().map(each => @provisions[each].first_label) }
}

// ## Finding a provision

// Which labels a citation goes by: those in the supplied code, those in force now, any that a
// provision has ever had, or any that it had from the code or from an instruction's own bill before
// that instruction.
pub type Numbering = original | current | any_ever | known_to(Source)

// A label that a provision has had, and the instruction that gave it, unless the code did.
spec data Naming { label: Text, by: Source? }

pub spec fn Provision.goes_by(self, label: Str, numbering: Numbering) -> Bool {
  namings = [Naming { label: @first_label, by: @added_by }]
    + @renumberings.map(each => Naming { label: each.label, by: each.by })
  any at, naming in namings {
    naming.label == label and match numbering {
      :original => naming.by is none
      :current => at == namings.size - 1 and @repealed_by is none
      :any_ever => true
      :known_to(reader) => naming.by is none
        or (naming.by is some(by)
          and by.bill == reader.bill
          and by.instruction < reader.instruction)
    }
  }
}

fn Provision.answers_to(self, label: Str, numbering: Numbering) -> Bool {
  claim result == @goes_by(label, numbering)

  match numbering {
    :original => @added_by is none and @first_label == label
    :current => @is_in_force() and @label() == label
    :any_ever => @first_label == label or @renumberings.any(each => each.label == label)
    :known_to(reader) => (@first_label == label
        and (@added_by.map(by => by.precedes(reader)) else true))
      or @renumberings.any(each => each.label == label and each.by.precedes(reader))
  }
}

pub type Lookup = found(Id) | missing | ambiguous

// Every provision that the labels could mean, by any path down from the provision `from`.
pub spec fn Section.could_mean(self, from: Id, labels: [Text], numbering: Numbering) -> [Id] {
  last = labels.last() else return [from]
  @could_mean(from, labels[..labels.size - 1], numbering)
    .flat_map(id => if id < @provisions.size { @provisions[id].subsections } else { [] })
    .filter(id => id < @provisions.size and @provisions[id].goes_by(last, numbering))
}

// A citation is ambiguous if any of its levels is, even where the later ones would settle it.
pub spec fn Section.meaning(self, from: Id, labels: [Text], numbering: Numbering) -> Lookup {
  if any n in 1..=labels.size { @could_mean(from, labels[..n], numbering).size > 1 } {
    return :ambiguous
  }

  if @could_mean(from, labels, numbering) is [id] { :found(id) } else { :missing }
}

proof fn Section.stays_missing(self, from: Id, labels: [Text], numbering: Numbering, levels: Int) {
  require 0 <= levels <= labels.size and @could_mean(from, labels[..levels], numbering) == []
  decreases labels.size - levels
  claim every n in levels..=labels.size { @could_mean(from, labels[..n], numbering) == [] }

  if levels < labels.size { @stays_missing(from, labels, numbering, levels + 1) }
}

// What's ambiguous by some of the labels that have been given is ambiguous by all of them.
pub proof fn Section.stays_ambiguous(self, labels: [Text], numbering: Numbering) {
  require @meaning(top, labels, :any_ever) is not :ambiguous
  claim @meaning(top, labels, numbering) is not :ambiguous

  prove every n in 0..=labels.size { @could_mean(top, labels[..n], numbering).size <= 1 } by {
    @means_no_more(labels, numbering, n)
  }
}

proof fn Section.means_no_more(self, labels: [Text], numbering: Numbering, levels: Int) {
  require 0 <= levels <= labels.size
  require every n in 1..=labels.size { @could_mean(top, labels[..n], :any_ever).size <= 1 }

  spec some_labels = @could_mean(top, labels[..levels], numbering)
  claim some_labels == [] or some_labels == @could_mean(top, labels[..levels], :any_ever)

  if levels > 0 { @means_no_more(labels, numbering, levels - 1) }
}

// Follows the labels down from the provision `from`. Each has to name exactly one subsection.
pub fn Section.find(self, from: Id, labels: [Text], numbering: Numbering) -> Lookup {
  claim result == @meaning(from, labels, numbering)

  var id = from
  for at, label in labels {
    invariant @could_mean(from, labels[..at], numbering) == [id]
    invariant every n in 1..=at { @could_mean(from, labels[..n], numbering).size == 1 }

    match @subsections_named(id, label, numbering) {
      [] => {
        proof @stays_missing(from, labels, numbering, at + 1)
        return :missing
      }
      [only] => id = only
      else => return :ambiguous
    }
  }

  :found(id)
}

pub fn Section.subsections_named(self, id: Id, label: Str, numbering: Numbering) -> List<Id> {
  @provisions[id].subsections.filter(inner => @provisions[inner].answers_to(label, numbering))
}

// A supplied provision has the same id in every draft. An added one is known by the instruction
// that added it, and by how many that instruction added before it.
pub spec fn Section.same_as(self, other: Section, id: Id) -> Id? {
  by = (try other.provisions.get(id)).added_by else return id
  nth = try additions_of(other.provisions, by).find(id)
  Id.of(try additions_of(@provisions, by).get(nth))
}

// Finds here the provision that has this id in `other`, a draft of the same supplied section.
// Returns none if the instruction that added it there wasn't applied here.
pub fn Section.counterpart(self, other: Section, id: Id) -> Id? {
  require id < other.provisions.size
  claim result == @same_as(other, id)

  // It's never what another instruction added, whatever its label.
  claim if other.provisions[id].added_by is some(by) and result is some(found) {
    found < @provisions.size and @provisions[found].added_by == by
  }

  by = other.provisions[id].added_by else return id
  nth = other.additions[by].partition_point(each => each < id)
  try (try @additions.get(by)).get(nth)
}

// ## Changing a provision

pub type Action =
  | replace(field: Field, extent: Extent, insertion: Text)
  | rewrite(field: Field, text: Text)
  | repeal
  | renumber(label: Text)
  | add_subsection(position: Size, outline: Outline)

// Every change to a section is made of these, and each affects just the one provision.
pub data Edit { id: Id, action: Action }

// Without what's marked as inserted or added, this section has the same words as `earlier`.
pub spec fn Section.hides_nothing_of(self, earlier: Section) -> Bool {
  earlier.provisions.size <= @provisions.size and every id in 0..@provisions.size {
    if id < earlier.provisions.size {
      @provisions[id].is_supplied_as(earlier.provisions[id])
    } else {
      @provisions[id].is_all_new()
    }
  }
}

spec fn Provision.is_supplied_as(self, earlier: Provision) -> Bool {
  @first_label == earlier.first_label
    and @added_by == earlier.added_by
    and as_supplied(@heading.runs) == as_supplied(earlier.heading.runs)
    and as_supplied(@text.runs) == as_supplied(earlier.text.runs)
}

spec fn Provision.is_all_new(self) -> Bool {
  @added_by is not none and as_supplied(@heading.runs) == [] and as_supplied(@text.runs) == []
}

pub fn Section.apply(edit self, change: Edit, by: Source) {
  require change.id < @provisions.size
  claim @hides_nothing_of(old self)
  claim every other in 0..(old @provisions).size {
    if other != change.id { identical(@provisions[other], (old @provisions)[other]) }
  }

  // Within the provision, only the extent changes.
  spec was = (old @provisions)[change.id]
  claim if change.action is :replace(field, extent, insertion) {
    before = as_amended(was.markup(field).runs)
    as_amended(@provisions[change.id].markup(field).runs)
      == before[..extent.from] + insertion.bytes + before[extent.to..]
  }

  claim if change.action is :rewrite(field, text) {
    @provisions[change.id].reads(field) == text.bytes
  }

  claim every field: Field {
    if change.action is not :repeal
        and not (change.action is :replace(changed, _, _) | :rewrite(changed, _)
          and changed == field) {
      identical(@provisions[change.id].markup(field), was.markup(field))
    }
  }

  match change.action {
    :replace(field, extent, insertion) => {
      @provisions[change.id].markup(field).replace(extent, insertion, by)
    }
    :rewrite(field, text) => @provisions[change.id].markup(field).rewrite(text, by)
    :repeal => {
      edit provision = @provisions[change.id]
      provision.heading.strike_all(by)
      provision.text.strike_all(by)
      provision.repealed_by = by
    }
    :renumber(label) => @provisions[change.id].renumberings.push(Renumbering { label, by })
    :add_subsection(position, outline) => @grow(change.id, position, outline, by)
  }
}
