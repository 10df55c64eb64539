// The code as it would be if some bills passed, in order.
import ./bill { Bill }
import ./code { Code }
import ./draft { Attempt, Draft, account_for }
import ./section { Section }

// The sections that some bills name, by their numbers.
type Drafts = Map<Text, Frozen<Draft>>

pub type Enactment {
  pub readonly code: Frozen<Code>,
  pub readonly drafts: Drafts,
  pub readonly alone: Map<Text, Frozen<Drafts>> = Map(),  // for each bill of a pair, by its name
}

// Each of the bill's instructions has been tried in its section.
pub spec fn Enactment.accounts_for(self, bill: Bill) -> Bool {
  every instruction in bill.instructions {
    @drafts.get(instruction.section()) is some(draft)
      and account_for(draft.attempts, bill, instruction.section())
  }
}

pub fn Enactment.new(take code: Frozen<Code>, bill: Bill) -> Enactment {
  claim result.accounts_for(bill) and are_drafts_of(result.drafts, old code, bill)

  drafts = drafts_of(code, bill)
  Enactment { code, drafts }
}

spec fn is_alone(draft: Draft, code: Code, bill: Bill, number: Str) -> Bool {
  if Draft(code, bill, number) returns alone { identical(draft, alone) }
}

// Each section is as `first` and then `second` leave it, and `second` goes by its own draft.
pub spec fn Enactment.is_of(self, code: Code, first: Bill, second: Bill) -> Bool {
  firsts = @alone.get(first.name) else return false
  seconds = @alone.get(second.name) else return false
  are_drafts_of(firsts, code, first)
    and are_drafts_of(seconds, code, second)
    and combines(@drafts, firsts, seconds, second)
}

spec fn are_drafts_of(drafts: Drafts, code: Code, bill: Bill) -> Bool {
  (every number: Text { drafts.has(number) == bill.by_section.has(number) })
    and every number, draft in drafts { is_alone(draft, code, bill, number) }
}

spec fn combines(drafts: Drafts, firsts: Drafts, seconds: Drafts, second: Bill) -> Bool {
  every number: Text {
    is_combined(drafts.get(number), firsts.get(number), seconds.get(number), second)
  }
}

spec fn is_combined(
  found: Frozen<Draft>?,
  earlier: Frozen<Draft>?,
  own: Frozen<Draft>?,
  second: Bill,
) -> Bool {
  base = earlier else return identical(found, own)
  guide = own else return identical(found, earlier)
  found is some(draft)
    and if base.then(second, guide.section) returns later { identical(draft, later) }
}

fn drafts_of(code: Code, bill: Bill) -> Drafts {
  claim are_drafts_of(result, code, bill)
  claim every number, draft in result {
    draft.number == number and account_for(draft.attempts, bill, number)
  }

  var drafts = Drafts()
  for number, _ in bill.by_section { drafts[number] = Frozen.of(Draft(code, bill, number)) }
  drafts
}

// Returns the order given, and then the other.
pub fn in_both_orders(code: Frozen<Code>, first: Bill, second: Bill) -> (Enactment, Enactment) {
  claim if first.name != second.name {
    result.0.accounts_for(first)
      and result.0.accounts_for(second)
      and result.1.accounts_for(first)
      and result.1.accounts_for(second)
  }

  claim if first.name != second.name {
    result.0.is_of(code, first, second) and result.1.is_of(code, second, first)
  }

  var alone = Map<Text, Frozen<Drafts>>()
  alone[first.name] = Frozen.of(drafts_of(code, first))
  alone[second.name] = Frozen.of(drafts_of(code, second))
  (in_order(code, alone, first, second), in_order(code, alone, second, first))
}

fn in_order(
  take code: Frozen<Code>,
  take alone: Map<Text, Frozen<Drafts>>,
  first: Bill,
  second: Bill,
) -> Enactment {
  require alone.has(first.name) and alone.has(second.name)
  spec firsts = (old alone)[first.name]
  spec seconds = (old alone)[second.name]
  claim identical(result.alone, old alone) and combines(result.drafts, firsts, seconds, second)
  claim every number, earlier in firsts {
    result.drafts.get(number) is some(draft) and earlier.attempts.is_prefix_of(draft.attempts)
  }

  claim every number, own in seconds {
    if account_for(own.attempts, second, number)
        and (firsts.get(number)?.number else number) == number {
      result.drafts.get(number) is some(draft) and account_for(draft.attempts, second, number)
    }
  }

  var drafts: Drafts = copy alone[first.name]
  own_drafts: read Drafts = alone[second.name]
  for number, own in own_drafts {
    invariant every each: Text {
      done = if _rest.has(each) { none } else { seconds.get(each) }
      is_combined(drafts.get(each), firsts.get(each), done, second)
    }

    drafts[number] = match alone[first.name].get(number) {
      some(earlier) => Frozen.of(earlier.then(second, own.section))
      none => own
    }
  }

  Enactment { code, drafts, alone }
}

// Only amends one section and those that it refers to, which is all that its preview reads.
pub fn Enactment.around(take code: Frozen<Code>, bill: Frozen<Bill>?, number: Str) -> Enactment {
  claim if bill is some(given) {
    result.drafts.get(number) is some(draft) and account_for(draft.attempts, given, number)
  }

  claim identical(result.code, old code)
  claim every each, draft in result.drafts {
    bill is some(given) and is_alone(draft, old code, given, each)
  }

  var drafts = Drafts()
  passed = bill else return Enactment { code, drafts }
  drafts[number] = Frozen.of(Draft(code, passed, number))
  for cited in drafts[number].section.cited_sections() {
    if not drafts.has(cited) and passed.by_section.has(cited) {
      drafts[cited] = Frozen.of(Draft(code, passed, cited))
    }
  }

  Enactment { code, drafts }
}

pub fn Enactment.section(self, number: Str) -> read Section? {
  if @drafts.get(number) is some(draft) { draft.section } else { @code.sections.get(number) }
}

// A section as one of the bills would leave it if there were no other.
pub fn Enactment.section_alone(self, bill: Str, number: Str) -> read Section? {
  drafts = @alone.get(bill) else return @section(number)
  if drafts.get(number) is some(draft) { draft.section } else { @code.sections.get(number) }
}

// What became of each instruction for this section.
pub fn Enactment.attempts(self, number: Str) -> [Attempt] {
  if @drafts.get(number) is some(found) { found.attempts } else { [] }
}

// The sections that the bills name, and those that refer to them. They're in the code's order,
// followed by any that the code doesn't have.
pub fn Enactment.sections_in_reach(self) -> List<Text> {
  claim every number, _ in @drafts { result.has(number) }

  named = @drafts.keys()
  var reached = Set.of(named)
  for number in named { reached.extend(@code.citers_of(number)) }
  supplied: List<Text> =
    @code.sections.filter_map((number, _) => if reached.has(number) { number } else { none })
  supplied + named.filter(number => not @code.sections.has(number))
}
