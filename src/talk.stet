// Handles one connection: it reads each request, and sends the reply.
import net
import shared_state
import server/listener
import ./bill { Bill }
import ./code { Code }
import ./enactment { Enactment }
import ./library { Shared }
import ./pair { Pair, Verdict }
import ./protocol { CallError, Event, Name, max_request_size }
import ./view

pub const options: listener.Options = listener.Options {
  files_per_connection: 0,
  shutdown_timeout: 4s,
}

pub fn handle_connection(edit connection: listener.Connection) {
  loop {
    connection.mark_idle()
    line = connection.read_line(max_request_size)

    // This closes the connection, since the client may be speaking some other protocol.
    id = protocol.read_id(line) else {
      message = "a request is a JSON object with a whole number for its id"
      return connection.send(protocol.error_line(none, :bad_request, message))
    }

    events = run_call(line) catch e { [Event.error(e)] }
    for event in take events { connection.send(protocol.reply_line(id, event)) }
  }
}

fn run_call(line: [u8]) -> List<Event> {
  match protocol.read_call(line) {
    :put_code(put) => {
      code = Frozen.of(Code(put.sections)) catch e {
        fail CallError { error: :bad_request, message: "section {e.number} appears twice" }
      }

      shared_state.change(Shared, (library, _) => library.put_code(put.name, code))
      [:done]
    }
    :put_bill(put) => {
      bill = Frozen.of(Bill(put.name, put.instructions))
      shared_state.change(Shared, (library, _) => library.put_bill(bill))
      [:done]
    }
    :preview_section(call) => {
      bills: List<Name> = if call.bill is some(name) { [name] } else { [] }
      papers = shared_state.read(Shared, library => library.fetch(call.code, bills))
      enactment = Enactment.around(papers.code, papers.bills, call.section)
      shown = view.of_section(enactment, call.section)
        else fail CallError { error: :not_found, message: "there's no section {call.section}" }
      [:section(shown), :done]
    }
    :preview_bill(call) => {
      papers = shared_state.read(Shared, library => library.fetch(call.code, [call.bill]))
      enactment = Enactment(papers.code, papers.bills)
      shown =
        enactment.sections_in_reach().filter_map(number => view.if_affected(enactment, number))
      shown.map(section => Event.section(section)) + [:done]
    }
    :preview_pair(call) => {
      papers = shared_state.read(Shared, library => library.fetch(call.code, call.bills))
      pair = Pair(papers.code, papers.bills)
      comparisons = pair.sections_in_reach().filter_map(number => pair.compare(number))
      var verdict = Verdict {}
      for comparison in comparisons { verdict.add(comparison) }
      comparisons.map(comparison => Event.comparison(comparison)) + [:verdict(verdict), :done]
    }
  }
}

// The listener calls this whenever a connection ends, unless handle_connection returned normally.
pub fn send_goodbye(socket: net.Conn, reason: listener.EndReason) {
  line = match reason {
    :full => protocol.error_line(none, :busy, "the server is full")
    :too_long => protocol.error_line(none, :too_long, "a request may have {max_request_size} bytes")
    :draining | :idle | :stopped(_) | :closed | :aborted => return
  }

  _ = Net.write(socket, line)
}
