// A section as a client is shown it.
import json { Json }
import ./breakage { BrokenReference }
import ./draft { Attempt }
import ./enactment { Enactment }
import ./locate { Problem, Refusal }
import ./markup { Run, Source, as_amended }
import ./section { Id, Provision, Section, top }

pub data ProvisionView is Json {
  cite: Text,
  was: Text?,  // its citation in the supplied code, if that was different
  renumbered_by: Source?,
  added_by: Source?,
  repealed_by: Source?,
  heading: List<Run>,
  text: List<Run>,
}

// An instruction that couldn't be applied.
pub data Unapplied is Json { bill: Text, instruction: Int, problem: Problem, message: Text }

pub data SectionView is Json {
  section: Text,
  provisions: List<ProvisionView>,
  unapplied: List<Unapplied>,  // by the bills' names, so that their order makes no difference
  broken_references: List<BrokenReference>,
}

// The instructions that are shown as unapplied are just those that were refused, with the reasons.
pub spec fn reports(shown: SectionView, attempts: [Attempt]) -> Bool {
  every entry: Unapplied {
    shown.unapplied.has(entry) == attempts.has(Attempt {
      source: Source { bill: entry.bill, instruction: entry.instruction },
      outcome: :refused(Refusal { problem: entry.problem, message: entry.message }),
    })
  }
}

spec fn shows(shown: ProvisionView, provision: Provision) -> Bool {
  shown.heading == provision.heading.runs
    and shown.text == provision.text.runs
    and shown.added_by == provision.added_by
    and shown.repealed_by == provision.repealed_by
}

// Returns none for a section that's in neither the code nor the bills.
pub fn of_section(enactment: Enactment, number: Str) -> SectionView? {
  claim if result is some(shown) { shown.section == number }
  claim if enactment.drafts.get(number) is some(draft) and draft.attempts.size > 0 {
    result is some(shown) and reports(shown, draft.attempts)
  }

  // Every provision is shown, once, with all of its markup.
  claim if result is some(shown) {
    latest = enactment.drafts.get(number)?.section else enactment.code.sections.get(number)
    latest is some(section)
      and (every id in 1..section.provisions.size {
        shown.provisions.any(each => shows(each, section.provisions[id]))
      })
      and if section.descendants(top) returns ids {
        shown.provisions.size == ids.size and every at, id in ids {
          id < section.provisions.size and shows(shown.provisions[at], section.provisions[id])
        }
      }
  }

  section = try enactment.section(number)
  provisions = section.descendants(top).map(id => of_provision(section, id))
  prove every id in 1..section.provisions.size { section.is_inside(id, top) } by {
    section.is_all_inside(id)
  }

  attempts = enactment.attempts(number)
  if provisions.is_empty() and attempts.is_empty() { return none }
  SectionView {
    section: number,
    provisions,
    unapplied: attempts.filter_map(unapplied).sorted_by(each => each.bill[..]),
    broken_references: breakage.in_section(enactment, number),
  }
}

// True if a bill has an instruction for this section, or breaks one of its references.
pub fn SectionView.is_affected_by(self, enactment: Enactment) -> Bool {
  not enactment.attempts(@section).is_empty()
    or @broken_references.any(broken => not broken.already_broken)
}

pub fn if_affected(enactment: Enactment, number: Str) -> SectionView? {
  claim if enactment.drafts.get(number) is some(draft) and draft.attempts.size > 0 {
    result is some(shown) and reports(shown, draft.attempts)
  }

  shown = try of_section(enactment, number)
  if shown.is_affected_by(enactment) { shown } else { none }
}

// A provision as it would be printed in the code.
pub data Printed { cite: Text, heading: Text, text: Text }

// Someone who skips all that's struck or repealed reads the same in both, under the same citations.
pub spec fn have_same_law(one: SectionView, other: SectionView) -> Bool {
  ones = one.provisions.filter(each => each.repealed_by is none)
  others = other.provisions.filter(each => each.repealed_by is none)
  ones.size == others.size and every at, each in ones {
    each.cite == others[at].cite
      and as_amended(each.heading) == as_amended(others[at].heading)
      and as_amended(each.text) == as_amended(others[at].text)
  }
}

// The section without its markup.
pub fn SectionView.law(self) -> List<Printed> {
  spec in_force = @provisions.filter(each => each.repealed_by is none)
  claim result.size == in_force.size and every at, each in in_force {
    result[at].cite == each.cite
      and result[at].heading.bytes == as_amended(each.heading)
      and result[at].text.bytes == as_amended(each.text)
  }

  @provisions.filter(provision => provision.repealed_by is none).map(provision => Printed {
    cite: provision.cite,
    heading: markup.text_of(provision.heading),
    text: markup.text_of(provision.text),
  })
}

// The instruction behind each piece of inserted text, in reading order.
pub fn SectionView.insertions(self) -> List<Source> {
  @provisions.flat_map(each => (each.heading + each.text).filter_map(run => run.inserted_by))
}

fn unapplied(attempt: Attempt) -> Unapplied? {
  :refused(refusal) = attempt.outcome else return none
  Unapplied {
    bill: attempt.source.bill,
    instruction: attempt.source.instruction,
    problem: refusal.problem,
    message: refusal.message,
  }
}

fn of_provision(section: Section, id: Id) -> ProvisionView {
  provision = section.provisions[id]
  cite = section.citation(id)
  ProvisionView {
    cite: "{cite}",
    was: if section.original_citation(id) is some(was) and was != cite { "{was}" } else { none },
    renumbered_by: provision.renumberings.last()?.by,
    added_by: provision.added_by,
    repealed_by: provision.repealed_by,
    heading: provision.heading.runs,
    text: provision.text.runs,
  }
}
