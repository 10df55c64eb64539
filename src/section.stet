// One section of the code, with its subsections at every level. Each of those is a provision.
import json { Json }
import ./citation { Citation, Label, max_levels }
import ./markup { Markup, Source, Span }

// A provision as a client writes it. Its subsections follow its own text. Two of them may have the
// same label, as happens in real codes.
pub data Outline is Json {
  label: Label,
  heading: Text = "",
  text: Text = "",
  subsections: List<Outline> = [],
} where subsections.all(inner => inner.fits_in(max_levels - 1)), "may have at most 16 levels"

fn Outline.fits_in(self, levels: Int) -> Bool {
  levels >= 1 and @subsections.all(inner => inner.fits_in(levels - 1))
}

// A position in `Section.provisions`. Nothing is removed from that list, so it never changes.
pub type Id = Size

// A blank provision that holds the section itself, so that a section's number is looked up in the
// same way as any other label.
pub const top: Id = 0

pub data Provision {
  parent: Id,
  label: Text,
  heading: Markup,
  text: Markup,
  subsections: List<Id> = [],
}

pub type Field = heading | text

pub fn Provision.markup(self, field: Field) -> edit Markup {
  if field is :heading { @heading } else { @text }
}

pub type Section { pub readonly provisions: List<Provision> }

// Stands for a section that the code doesn't have.
pub fn Section.absent() -> Section {
  Section {
    provisions: [Provision { parent: top, label: "", heading: Markup(""), text: Markup("") }],
  }
}

pub fn Section.new(outline: Outline) -> Section {
  var section = Section.absent()
  id = section.grow(top, outline)
  section.provisions[top].subsections.push(id)
  section
}

// Stores the outline's provisions. The caller gives the first of them its place in `parent`.
fn Section.grow(edit self, parent: Id, outline: Outline) -> Id {
  id = @provisions.size
  @provisions.push(Provision {
    parent,
    label: outline.label,
    heading: Markup(outline.heading),
    text: Markup(outline.text),
  })

  for inner in outline.subsections {
    inner_id = @grow(id, inner)
    @provisions[id].subsections.push(inner_id)
  }

  id
}

// All the provisions inside this one, in reading order.
pub fn Section.descendants(self, id: Id) -> List<Id> {
  @provisions[id].subsections.flat_map(inner => [inner] + @descendants(inner))
}

// This provision, and then each that it's inside, ending with the section.
pub fn Section.lineage(self, id: Id) -> List<Id> {
  var ids = List<Id>(), next = id
  while next != top {
    ids.push(next)
    next = @provisions[next].parent
  }

  ids
}

pub fn Section.citation(self, id: Id) -> Citation {
  Citation { labels: @lineage(id).reversed().map(each => @provisions[each].label) }
}

// ## Finding a provision

pub type Lookup = found(Id) | missing | ambiguous

// Follows the labels down from the provision `from`. Each has to name exactly one subsection.
pub fn Section.find(self, from: Id, labels: [Text]) -> Lookup {
  var id = from
  for label in labels {
    match @subsections_named(id, label) {
      [] => return :missing
      [only] => id = only
      else => return :ambiguous
    }
  }

  :found(id)
}

pub fn Section.subsections_named(self, id: Id, label: Str) -> List<Id> {
  @provisions[id].subsections.filter(inner => @provisions[inner].label == label)
}

// ## Changing a provision

pub type Action = replace(field: Field, span: Span, insertion: Text)

// Every change to a section is made of these, and each affects just the one provision.
pub data Edit { id: Id, action: Action }

pub fn Section.apply(edit self, change: Edit, by: Source) {
  match change.action {
    :replace(field, span, insertion) => {
      @provisions[change.id].markup(field).replace(span, insertion, by)
    }
  }
}
