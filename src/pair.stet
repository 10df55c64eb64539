// Two bills, applied in both orders.
import format
import json { Json }
import ./bill { Bill }
import ./code { Code }
import ./enactment { Enactment }
import ./interference { Interference }
import ./view { SectionView }

pub type Pair { bills: List<Frozen<Bill>>, forward: Enactment, backward: Enactment }

// It has no order if both orders give it.
pub data Result is Json { order: List<Text>?, shown: format.Flat<SectionView> }

pub data Comparison is Json {
  section: Text,
  order_matters: Bool,
  interference: List<Interference>,
  results: List<Result>,
}

// What a pair's comparisons add up to.
pub data Verdict is Json { order_matters: Bool = false, interfere: Bool = false }

// The verdict says just what these sections' comparisons do.
pub spec fn Verdict.sums_up(self, pair: Pair, numbers: [Text]) -> Bool {
  comparisons = numbers.filter_map(number => pair.compare(number))
  @order_matters == (any each in comparisons { each.order_matters })
    and @interfere == any each in comparisons { each.interference.size > 0 }
}

pub fn Verdict.after(self, comparisons: [Comparison]) -> Verdict {
  Verdict {
    order_matters: @order_matters or comparisons.any(each => each.order_matters),
    interfere: @interfere or comparisons.any(each => not each.interference.is_empty()),
  }
}

pub fn Pair.new(code: Frozen<Code>, bills: [Frozen<Bill>]) -> Pair {
  claim result.bills == bills
  claim if bills is [first, second] and first.name != second.name {
    result.forward.is_of(code, first, second) and result.backward.is_of(code, second, first)
  }

  (forward, backward) = enactment.in_both_orders(code, bills[0], bills[1])
  Pair { bills: copy bills, forward, backward }
}

pub fn Pair.sections_in_reach(self) -> List<Text> {
  claim every number, _ in @forward.drafts { result.has(number) }

  @forward.sections_in_reach()
}

// Returns none for a section that the bills don't affect.
pub fn Pair.compare(self, number: Str) -> Comparison? {
  claim if view.of_section(@forward, number) is some(one)
      and view.of_section(@backward, number) is some(other) {
    if one != other {
      result is some(both) and both.results.map(each => each.shown.value) == [one, other]
    }
  }

  // Nobody is told that two bills are compatible when their order changes the law.
  claim if view.of_section(@forward, number) is some(one)
      and view.of_section(@backward, number) is some(other) {
    if view.have_same_law(one, other) {
      result is none or (result is some(both) and not both.order_matters)
    } else {
      result is some(both) and both.order_matters and not both.interference.is_empty()
    }
  }

  // Each of two results says which order gives it.
  claim if result is some(both) and both.results is [one, other] and @bills is [first, second] {
    one.order == some([first.name, second.name]) and other.order == some([second.name, first.name])
  }

  // A section that a bill names is always compared, with what was refused in each order.
  claim if @forward.drafts.get(number) is some(one)
      and @backward.drafts.get(number) is some(other)
      and one.attempts.size > 0
      and other.attempts.size > 0 {
    result is some(both)
      and both.results.size > 0
      and view.reports(both.results[0].shown.value, one.attempts)
      and view.reports(both.results[both.results.size - 1].shown.value, other.attempts)
  }

  forward = try view.of_section(@forward, number)
  backward = view.of_section(@backward, number) else panic("both orders have the same sections")
  if forward == backward and not forward.is_affected_by(@forward) { return none }

  order_matters = forward.law() != backward.law()
  var found = @changed_instructions(number)
  found.append(
    Set.of(interference.with_references(forward) + interference.with_references(backward)).keys()
  )
  if order_matters {
    found.insert(0, Interference { kind: :order, message: "the law depends on the bills' order" })
  } else if found.is_empty() and forward.insertions() != backward.insertions() {
    found.push(Interference { kind: :overlap, message: "both bills insert at the same place" })
  }

  Comparison {
    section: number,
    order_matters,
    interference: found,
    results: results(@bills.map(bill => bill.name), forward, backward),
  }
}

fn Pair.changed_instructions(self, number: Str) -> List<Interference> {
  if not @bills.all(bill => bill.by_section.has(number)) { return [] }
  first = @forward.alone[@bills[0].name][number]
  second = @forward.alone[@bills[1].name][number]
  interference.with_instructions(first, @backward.drafts[number], @bills[1].name)
    + interference.with_instructions(second, @forward.drafts[number], @bills[0].name)
}

fn results(names: [Text], take forward: SectionView, take backward: SectionView) -> List<Result> {
  if forward == backward { return [Result { order: none, shown: format.Flat(forward) }] }
  [
    Result { order: copy names, shown: format.Flat(forward) },
    Result { order: names.reversed(), shown: format.Flat(backward) },
  ]
}
