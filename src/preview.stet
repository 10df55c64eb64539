// Works out a preview a few sections at a time, and sends each batch as soon as it's ready.
import ./enactment { Enactment }
import ./library { Papers }
import ./pair { Pair, Verdict }
import ./protocol { CallError, reply_line }
import ./view
import ./work

const batch_size = 32

// What a client has asked to see.
pub type Subject = section(number: Text) | bill | pair

pub data Preview { id: Int, papers: Papers, subject: Subject }

pub fn Preview.stream(self, send: fn(Str) fails CallError) {
  // It can't change the library, or see a later version of it.
  claim never uses library.Shared

  match @subject {
    :section(number) => send(work.compute(() => @section_line(number)))
    :bill => @stream_bill(send)
    :pair => @stream_pair(send)
  }
}

fn Preview.section_line(self, number: Str) -> Text {
  enactment = Enactment.around(@papers.code, @papers.bills.first(), number)
  shown = view.of_section(enactment, number)
    else fail CallError { error: :not_found, message: "there's no section {number}" }
  reply_line(@id, :section(shown))
}

fn Preview.stream_bill(self, send: fn(Str) fails CallError) {
  enactment = work.compute(() => Frozen.of(Enactment(@papers.code, @papers.bills[0])))
  numbers = work.compute(() => enactment.sections_in_reach())
  for batch in numbers.chunks(batch_size) {
    send(work.compute(() => {
      sections = batch.filter_map(number => view.if_affected(enactment, number))
      sections.map(shown => reply_line(@id, :section(shown))).join("")
    }))
  }
}

fn Preview.stream_pair(self, send: fn(Str) fails CallError) {
  claim before Preview.stream_comparisons(_, pair, numbers, _) {
    numbers == pair.sections_in_reach()
  }

  pair = work.compute(() => Frozen.of(Pair(@papers.code, @papers.bills)))
  @stream_comparisons(pair, work.compute(() => pair.sections_in_reach()), send)
}

fn Preview.stream_comparisons(
  self,
  pair: Frozen<Pair>,
  numbers: [Text],
  send: fn(Str) fails CallError,
) {
  claim before reply_line(_, event) {
    if event is :verdict(verdict) { verdict.sums_up(pair, numbers) }
  }

  var verdict = Verdict {}
  spec var done = 0
  for batch in numbers.chunks(batch_size) {
    invariant 0 <= done <= numbers.size
      and _rest.remaining().flat_map(each => each) == numbers[done..]
    invariant verdict.sums_up(pair, numbers[..done])

    (lines, so_far) = work.compute(() => {
      comparisons = batch.filter_map(number => pair.compare(number))
      (
        comparisons.map(each => reply_line(@id, :comparison(each))).join(""),
        verdict.after(comparisons),
      )
    })

    verdict = so_far
    spec done += batch.size
    send(lines)
  }

  send(reply_line(@id, :verdict(verdict)))
}
