// Text that remembers what was struck from it and inserted in it, and by which instruction.
import json { Json }
import ./words

// An instruction of a bill. The first is number 1.
pub data Source is Json { bill: Text, instruction: Int }

// True if this is an earlier instruction of the same bill.
pub fn Source.precedes(self, other: Source) -> Bool {
  @bill == other.bill and @instruction < other.instruction
}

// Text that one instruction inserted and a later one struck has both marks.
pub data Run is Json { text: Text, inserted_by: Source? = none, struck_by: Source? = none }

// Byte offsets in the text as it now reads. An empty extent is a place to insert at.
pub data Extent { from: Size, to: Size } where from <= to

pub fn Extent.of(self, text: Str) -> Str { text[@from..@to] }

pub spec fn Extent.covers(self, inner: Extent) -> Bool { @from <= inner.from and inner.to <= @to }

pub type Markup { pub readonly runs: List<Run>, last_rewrite: Box<Rewriting>? = none }

// A rewrite writes all of a text but marks only what it changes, so the runs can't say that it was
// there. Each bill is applied whole, so their names are enough to tell which marks came after it.
data Rewriting {
  by: Source,
  earlier: List<Source> = [],  // the text's other rewrites
  later_bills: List<Text> = [],
}

fn Rewriting.precedes(self, mark: Source?) -> Bool {
  mark is some(other) and (@by.precedes(other) or @later_bills.has(other.bill))
}

// What a reader gets by leaving out the insertions.
pub spec fn as_supplied(runs: [Run]) -> [u8] {
  runs.flat_map(run => if run.inserted_by is none { run.text.bytes } else { [] })
}

// What a reader gets by leaving out what's struck.
pub spec fn as_amended(runs: [Run]) -> [u8] {
  runs.flat_map(run => if run.struck_by is none { run.text.bytes } else { [] })
}

pub fn Markup.new(text: Str, inserted_by: Source? = none) -> Markup {
  claim as_amended(result.runs) == text.bytes
  claim as_supplied(result.runs) == if inserted_by is none { text.bytes } else { [] }

  Markup { runs: if text.is_empty() { [] } else { [Run { text, inserted_by }] } }
}

// The text as it now reads.
pub fn Markup.text(self) -> Text { text_of(@runs) }

pub fn text_of(runs: [Run]) -> Text {
  claim result.bytes == as_amended(runs)

  var text = ""
  for run in runs {
    if run.struck_by is none { text.add(run.text) }
  }

  text
}

// The instruction that last gave the whole text.
pub fn Markup.rewritten_by(self) -> Source? { @last_rewrite?.by }

// True if this instruction gave the whole text, whether or not it was the last to.
pub fn Markup.has_rewrite(self, by: Source) -> Bool {
  @last_rewrite is some(last) and (last.by == by or last.earlier.has(by))
}

// A rewrite wrote all that it left in force, however that's marked.
fn Markup.writer(self, run: Run) -> Source? {
  rewrite = @last_rewrite else return run.inserted_by
  if rewrite.precedes(run.inserted_by) { run.inserted_by } else { rewrite.by }
}

// True if the last rewrite struck this run, or found it struck.
fn Markup.is_rewritten_away(self, run: Run) -> Bool {
  rewrite = @last_rewrite else return false
  run.struck_by is not none and not rewrite.precedes(run.struck_by)
}

// The instructions that wrote any of this extent.
pub fn Markup.writers(self, extent: Extent) -> List<Source> {
  @credits(extent, run => @writer(run))
}

// True if none of this extent is marked as inserted.
pub fn Markup.is_unmarked(self, extent: Extent) -> Bool {
  @credits(extent, run => run.inserted_by).is_empty()
}

fn Markup.credits(self, extent: Extent, credit: fn(Run) -> Source?) -> List<Source> {
  var sources = List<Source>(), end = 0
  for run in @runs {
    if end >= extent.to { break }
    if run.struck_by is not none { continue }
    end += run.text.size
    if extent.from < end and credit(run) is some(source) { sources.push(source) }
  }

  sources
}

// How many supplied bytes, struck or not, come before the byte that's now at `offset`.
pub fn Markup.supplied_before(self, offset: Size) -> Int {
  var supplied = 0, left = Int(offset)
  for run in @runs {
    is_here = run.struck_by is none and left < run.text.size
    if run.inserted_by is none {
      supplied += if is_here { left } else { run.text.size }
    }

    if is_here { break }
    if run.struck_by is none { left -= run.text.size }
  }

  supplied
}

// Tells a byte from the others in its text, even after more amendments. Struck bytes count too.
pub data Origin {
  supplied_before: Int,
  inserted_by: Source? = none,
  inserted_before: Int = 0,  // by that instruction, since the last supplied byte
}

// For each run that isn't struck, its offset as the text now reads and its first byte's origin.
pub type Origins { starts: List<(Int, Origin)> }

pub fn Markup.origins(self) -> Origins {
  var starts = List<(Int, Origin)>(), offset = 0, supplied = 0
  var inserted = Map<(Source, Int), Int>()

  // All of a rewrite's text counts as inserted after the supplied text. Its shared start and end
  // may be halves of different references, so they don't show where a label came from.
  if @last_rewrite is not none {
    supplied = @runs.sum(run => if run.inserted_by is none { run.text.size } else { 0 })
  }

  // A replacement counts from what it replaced, though it may be shown after more struck text.
  var replaced = Map<(Source, Int), Int>()
  for run in @runs {
    if @is_rewritten_away(run) { continue }
    var origin = Origin { supplied_before: supplied }
    if @writer(run) is some(by) {
      edit size = inserted.get_or_insert((by, supplied), 0)
      origin = Origin {
        supplied_before: replaced.get((by, offset)) else supplied,
        inserted_by: by,
        inserted_before: size,
      }

      size += run.text.size
    } else {
      supplied += run.text.size
    }

    if run.struck_by is some(by) {
      replaced[(by, offset)] = supplied
    } else {
      starts.push((offset, origin))
      offset += run.text.size
    }
  }

  Origins { starts }
}

// Where the byte that's now at `offset` came from.
pub fn Origins.at(self, offset: Size) -> Origin {
  (start, first) = @starts[@starts.partition_point(each => each.0 <= offset) - 1]
  if first.inserted_by is none {
    Origin { ..first, supplied_before: first.supplied_before + offset - start }
  } else {
    Origin { ..first, inserted_before: first.inserted_before + offset - start }
  }
}

// Strikes the extent, and inserts `insertion` after it.
pub fn Markup.replace(edit self, extent: Extent, insertion: Str, by: Source) {
  claim extent.to <= as_amended(old @runs).size
  claim as_amended(@runs)
    == as_amended(old @runs)[..extent.from] + insertion.bytes + as_amended(old @runs)[extent.to..]
  claim as_supplied(@runs) == as_supplied(old @runs)

  after = split_off(edit @runs, extent.to)
  var target = Markup { runs: split_off(edit @runs, extent.from) }
  target.strike_all(by)
  @runs.append(target.runs)
  @runs.append(Markup(insertion, by).runs)
  @runs.append(after)
  if edit @last_rewrite is some(rewrite) and rewrite.by.bill != by.bill {
    _ = rewrite.later_bills.push_unique(by.bill)
  }
}

// Makes the whole text read as given, and marks only the part that differs.
pub fn Markup.rewrite(edit self, text: Str, by: Source) {
  claim as_amended(@runs) == text.bytes
  claim as_supplied(@runs) == as_supplied(old @runs)

  // It strikes whole words of the old text, and inserts whole words of the new.
  claim before Markup.replace(markup, extent, insertion, _) {
    words.is_whole(markup.text(), extent)
      and words.is_whole(text, Extent { from: extent.from, to: extent.from + insertion.size })
  }

  changed = words.difference(@text(), text)
  @replace(changed.struck, changed.inserted.of(text), by)
  if edit @last_rewrite is some(last) {
    last.earlier.push(replace(edit last.by, by))
    last.later_bills.clear()
  } else {
    @last_rewrite = Box.of(Rewriting { by })
  }
}

pub fn Markup.strike_all(edit self, by: Source) {
  claim as_amended(@runs) == []
  claim as_supplied(@runs) == as_supplied(old @runs)

  for edit run in @runs {
    if run.struck_by is none { run.struck_by = by }
  }
}

// Removes and returns the runs from `offset` on, cutting one in two if need be. Struck text that
// lies just at `offset` stays behind, so that an insertion is shown after what it replaces.
fn split_off(edit runs: List<Run>, offset: Size) -> List<Run> {
  claim as_amended(runs).size == offset
  claim as_amended(runs) + as_amended(result) == as_amended(old runs)
  claim as_supplied(runs) + as_supplied(result) == as_supplied(old runs)

  var start = 0
  for at in 0..runs.size {
    invariant start == as_amended(runs[..at]).size and start <= offset

    if runs[at].struck_by is not none { continue }
    size = runs[at].text.size
    if offset < start + size { return split_run(edit runs, at, offset - start) }
    start += size
  }

  if offset != start { panic("an extent is inside its text") }
  []
}

// Removes and returns the runs from `at` on, but leaves that one's first `size` bytes behind.
fn split_run(edit runs: List<Run>, at: Size, size: Size) -> List<Run> {
  var rest = runs.split_off(at)
  if size > 0 {
    runs.push(Run { ..rest[0], text: rest[0].text[..size] })
    rest[0].text = copy rest[0].text[size..]
  }

  rest
}
