// The messages on the wire. Each is one line of JSON, and a reply carries its request's id.
import format
import json { Json }
import ./bill { Instruction }
import ./citation { Label }
import ./pair { Comparison, Verdict }
import ./section { Outline }
import ./view { SectionView }

pub const max_request_size = 16 << 20

pub type Name = Text where 1 <= it.size <= 200

pub data PutCode { name: Name, sections: List<Outline> }
pub data PutBill { name: Name, instructions: List<Instruction> }
pub data Remove { name: Name }
pub data PreviewSection { code: Name, section: Label, bill: Name? = none }
pub data PreviewBill { code: Name, bill: Name }

pub data PreviewPair { code: Name, bills: List<Name> }
  where bills.size == 2 and bills[0] != bills[1], "needs two different bills"

pub type Call =
  | put_code(PutCode)
  | put_bill(PutBill)
  | remove_code(Remove)
  | remove_bill(Remove)
  | preview_section(PreviewSection)
  | preview_bill(PreviewBill)
  | preview_pair(PreviewPair)

pub Call is Json { tag = :member("call") }

data Request is Json { id: Int, call: format.Flat<Call> }

pub type ErrorKind = bad_request | not_found | too_long | too_costly | full | busy | internal

// Why a call as a whole failed.
pub data CallError { error: ErrorKind, message: Text }

pub type Event =
  | section(SectionView)
  | comparison(Comparison)
  | verdict(Verdict)
  | done
  | error(CallError)

pub Event is Json { tag = :member("event") }

data Reply is Json { id: Int?, event: format.Flat<Event> }

pub fn read_id(line: [u8]) -> Int {
  json.parse_object(line)?.at("id").as_int() else fail CallError {
    error: :bad_request,
    message: "a request is a JSON object with a whole number for its id",
  }
}

// Unknown fields are refused, since a misspelled one could change what an instruction targets.
pub fn read_call(line: [u8]) -> Call {
  request = json.decode_strict<Request>(line) catch e {
    fail CallError { error: :bad_request, message: e.public_message() }
  }

  request.call.value
}

// An error that belongs to no call has no id.
pub fn reply_line(id: Int?, take event: Event) -> Text {
  json.encode(Reply { id, event: format.Flat(event) }) + "\n"
}

pub fn error_line(id: Int?, error: ErrorKind, message: Str) -> Text {
  reply_line(id, :error(CallError { error, message }))
}
