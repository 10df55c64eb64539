// The code as it would be if some bills passed, in order.
import ./bill { Bill }
import ./code { Code }
import ./draft { Draft }
import ./section { Section }

pub type Enactment { code: Frozen<Code>, drafts: Map<Text, Draft> }

// Only amends one section and those that it refers to, which is all that its preview reads.
pub fn Enactment.around(take code: Frozen<Code>, bills: [Frozen<Bill>], number: Str) -> Enactment {
  var drafts = Map<Text, Draft>()
  drafts[number] = Draft(code, bills, number)
  for cited in drafts[number].section.cited_sections() {
    if not drafts.has(cited) and bills.any(bill => bill.by_section.has(cited)) {
      drafts[cited] = Draft(code, bills, cited)
    }
  }

  Enactment { code, drafts }
}

pub fn Enactment.section(self, number: Str) -> read Section? {
  if @drafts.get(number) is some(draft) { draft.section } else { @code.sections.get(number) }
}

// What became of each instruction for this section.
pub fn Enactment.attempts(self, number: Str) -> [draft.Attempt] {
  if @drafts.get(number) is some(found) { found.attempts } else { [] }
}
