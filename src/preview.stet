// Works out a preview a few sections at a time, and sends each batch as soon as it's ready.
import ./enactment { Enactment }
import ./library { Papers }
import ./pair { Pair, Verdict }
import ./protocol { CallError, reply_line }
import ./view
import ./work

const batch_size = 32

pub type Scope = section(number: Text) | bill | pair

pub data Preview { id: Int, papers: Papers, scope: Scope }

pub fn Preview.stream(self, send: fn(Str) fails CallError) {
  match @scope {
    :section(number) => send(work.compute(() => @section_line(number)))
    :bill => @stream_bill(send)
    :pair => @stream_pair(send)
  }
}

fn Preview.section_line(self, number: Str) -> Text {
  enactment = Enactment.around(@papers.code, @papers.bills.first(), number)
  shown = view.of_section(enactment, number)
    else fail CallError { error: :not_found, message: "there's no section {number}" }
  reply_line(@id, :section(shown))
}

fn Preview.stream_bill(self, send: fn(Str) fails CallError) {
  enactment = work.compute(() => Frozen.of(Enactment(@papers.code, @papers.bills[0])))
  numbers = work.compute(() => enactment.sections_in_reach())
  for batch in numbers.chunks(batch_size) {
    send(work.compute(() => {
      sections = batch.filter_map(number => view.if_affected(enactment, number))
      sections.map(shown => reply_line(@id, :section(shown))).join("")
    }))
  }
}

fn Preview.stream_pair(self, send: fn(Str) fails CallError) {
  pair = work.compute(() => Frozen.of(Pair(@papers.code, @papers.bills)))
  numbers = work.compute(() => pair.sections_in_reach())
  var verdict = Verdict {}
  for batch in numbers.chunks(batch_size) {
    (lines, so_far) = work.compute(() => {
      comparisons = batch.filter_map(number => pair.compare(number))
      (
        comparisons.map(each => reply_line(@id, :comparison(each))).join(""),
        verdict.after(comparisons),
      )
    })

    verdict = so_far
    send(lines)
  }

  send(reply_line(@id, :verdict(verdict)))
}
