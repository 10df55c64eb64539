// These tests run the real main on a simulated network and clock.
import tasks
import server/scenarios { checkpoint, send_sigterm, write_bytes }
import ./samples { boat_laws }
import ./writing {
  add_section, array, insert, member, nested, object, outline, passage, repeal, replace_words,
  strike, to_end,
}

fn with_server(scenario: fn()) {
  scenarios.run(main, settings: ["--listen", "127.0.0.1:8090"], scenario)
}

// Sends requests on the named connection, which stays open, and returns the lines that come back.
fn send(connection: Str, requests: [Text]) -> List<Text> {
  lines = requests.map(request => request.replace("\n", "") + "\n").join("")
  write_bytes(connection, lines, 1s).bytes().utf8_lossy().lines().map(line => copy line)
}

fn request_of(id: Int, call: Str, fields: [Text?]) -> Text {
  object([nested("id", "{id}"), member("call", call)] + fields)
}

fn put_code(name: Str, sections: [Text]) -> Text {
  request_of(1, "put_code", [member("name", name), nested("sections", array(sections))])
}

fn put_bill(name: Str, instructions: [Text]) -> Text {
  request_of(2, "put_bill", [member("name", name), nested("instructions", array(instructions))])
}

const put_harbor: Str = `
  {"id":1,"call":"put_code","name":"harbor","sections":[
  {"label":"1","heading":"Fees","subsections":[
    {"label":"a","text":"The fee is $5. It is due in May."},
    {"label":"b","text":"Ferries are exempt."}]},
  {"label":"2","text":"A ferry under section 1(b) flies a flag."}]}
  `

test "a code is accepted" with scenarios {
  with_server(() => {
    expect send("a", [put_harbor]) == [`{"event":"done","id":1}`]
  })
}

test "another client previews a section of the code" with scenarios {
  with_server(() => {
    _ = send("a", [put_harbor])
    expect send("b", [`{"id":2,"call":"preview_section","code":"harbor","section":"2"}`]) == [
      `{"event":"section","id":2,"section":"2","provisions":[{"cite":"2","heading":[],`
        + `"text":[{"text":"A ferry under section 1(b) flies a flag."}]}],"unapplied":[],`
        + `"broken_references":[]}`,
      `{"event":"done","id":2}`,
    ]
  })
}

fn put_fees(name: Str = "HB1", fee: Str = "$8") -> Text {
  put_bill(name, [
    strike(passage("2", "barge")),
    replace_words("1(a)", "$5", fee),
    replace_words("2", "flag", "pennant"),
  ])
}

test "a section comes back marked up, with the instructions that failed" with scenarios {
  with_server(() => {
    plain = `{"id":4,"call":"preview_section","code":"harbor","section":"2"}`
    before = send("a", [put_harbor, put_fees(), plain])[2..]
    expect send("a", [
      `{"id":3,"call":"preview_section","code":"harbor","section":"2","bill":"HB1"}`,
    ])
      == [
        `{"event":"section","id":3,"section":"2","provisions":[{"cite":"2","heading":[],"text":[`
          + `{"text":"A ferry under section 1(b) flies a "},`
          + `{"text":"flag","struck_by":{"bill":"HB1","instruction":3}},`
          + `{"text":"pennant","inserted_by":{"bill":"HB1","instruction":3}},{"text":"."}]}],`
          + `"unapplied":[{"bill":"HB1","instruction":1,"problem":"missing",`
          + `"message":"the words aren't there"}],"broken_references":[]}`,
        `{"event":"done","id":3}`,
      ]
    expect send("a", [plain]) == before
  })
}

test "a bill's preview has each section that it affects" with scenarios {
  with_server(() => {
    _ = send("a", [put_harbor, put_bill("HB2", [repeal("1(b)")])])
    replies = send("a", [`{"id":3,"call":"preview_bill","code":"harbor","bill":"HB2"}`])
    expect replies.size == 3
    expect replies[0].starts_with(`{"event":"section","id":3,"section":"1"`)
    expect replies[1].ends_with(
      `"broken_references":[{"cite":"2","reference":"section 1(b)","problem":"repealed",`
        + `"already_broken":false}]}`
    )
    expect replies[2] == `{"event":"done","id":3}`
  })
}

test "a pair's preview has both results, and ends with a verdict" with scenarios {
  with_server(() => {
    _ = send("a", [put_harbor, put_fees(), put_fees("SB2", "$9")])
    replies = send("a", [`{"id":3,"call":"preview_pair","code":"harbor","bills":["HB1","SB2"]}`])
    expect replies[0].starts_with(
      `{"event":"comparison","id":3,"section":"1","order_matters":true,`
    )
    expect replies[0].contains(`{"order":["HB1","SB2"],"section":"1","provisions":`)
    expect replies[0].contains(`{"order":["SB2","HB1"],"section":"1","provisions":`)
    expect replies[1].starts_with(
      `{"event":"comparison","id":3,"section":"2","order_matters":false,`
    )
    expect replies[2..] == [
      `{"event":"verdict","id":3,"order_matters":true,"interfere":true}`,
      `{"event":"done","id":3}`,
    ]
  })
}

test "a pair of empty bills gives only a verdict" with scenarios {
  with_server(() => {
    _ = send("a", [put_code("boats", boat_laws()), put_bill("A", []), put_bill("B", [])])
    expect send("a", [`{"id":3,"call":"preview_pair","code":"boats","bills":["A","B"]}`])
      == [`{"event":"verdict","id":3,"order_matters":false,"interfere":false}`, done(3)]
  })
}

test "a section that a bill adds can be previewed, but only with that bill" with scenarios {
  with_server(() => {
    dogs = put_bill("A", [add_section(outline("10", "Dogs pay."))])
    _ = send("a", [put_code("boats", boat_laws()), dogs])
    expect send("a", [`{"id":3,"call":"preview_section","code":"boats","section":"10","bill":"A"}`])
      == [
        `{"event":"section","id":3,"section":"10","provisions":[{"cite":"10",`
          + `"added_by":{"bill":"A","instruction":1},"heading":[],`
          + `"text":[{"text":"Dogs pay.","inserted_by":{"bill":"A","instruction":1}}]}],`
          + `"unapplied":[],"broken_references":[]}`,
        done(3),
      ]

    replies = send("a", [`{"id":4,"call":"preview_section","code":"boats","section":"10"}`])
    expect replies.size == 1
    expect replies[0].starts_with(`{"event":"error","id":4,"error":"not_found"`)
  })
}

test "a bill with an end or a span that makes no sense is refused" with scenarios {
  fields = [
    `"at_end":true`,
    `"through":"end"`,
    `"words":"a","at_end":true,"occurrence":1`,
    `"words":"a","at_end":true,"through":"end"`,
    `"words":"a","lead_in":true,"sentence":1`,
    `"words":"a","occurrence":"each","through":"end"`,
    `"words":"all","through":{"words":"a","occurrence":"each"}`,
    `"words":"all","through":{"words":"a","occurrence":1,"at_end":true}`,
    `"words":"all","through":{"words":"a","lead_in":true}`,
    `"words":"all","through":{"at_end":true}`,
    `"words":"all","through":{"words":""}`,
    `"words":"all","through":"form"`,
    `"words":"all","through":true`,
  ]

  strikes = fields.map(each => strike(`{"cite":"7(a)",` + each + "}"))
  with_server(() => {
    for instruction in strikes + [insert("after", passage("7(a)", "a", through: to_end), "x")] {
      replies = send("a", [put_bill("A", [instruction])])
      expect replies.size == 1
      expect replies[0].starts_with(`{"event":"error","id":2,"error":"bad_request"`)
    }
  })
}

test "a preview of something unknown is an error" with scenarios {
  request = each(
    `{"id":2,"call":"preview_section","code":"harbor","section":"3"}`,
    `{"id":2,"call":"preview_section","code":"roads","section":"1"}`,
    `{"id":2,"call":"preview_section","code":"harbor","section":"1","bill":"HB9"}`,
    `{"id":2,"call":"preview_bill","code":"harbor","bill":"HB9"}`,
  )

  with_server(() => {
    replies = send("a", [put_harbor, request])
    expect replies.size == 2
    expect replies[1].starts_with(`{"event":"error","id":2,"error":"not_found"`)
  })
}

test "what has been removed can't be previewed" with scenarios {
  remove = each(
    `{"id":3,"call":"remove_code","name":"harbor"}`,
    `{"id":3,"call":"remove_bill","name":"HB1"}`,
  )

  with_server(() => {
    preview = `{"id":4,"call":"preview_bill","code":"harbor","bill":"HB1"}`
    replies = send("a", [put_harbor, put_fees(), remove, preview])
    expect replies[2] == done(3)
    expect replies[3].starts_with(`{"event":"error","id":4,"error":"not_found"`)
  })
}

test "a bad request says what is wrong, and the connection carries on" with scenarios {
  (request, problem) = each(
    (`{"id":7,"call":"sing"}`, "call"),
    (`{"id":7,"call":"preview_pair","code":"c","bills":["HB1","HB1"]}`, "two different"),
    (`{"id":7,"call":"put_code","name":"c","sections":[{"label":"(1)"}]}`, "sections[0].label"),
    (`{"id":7,"call":"put_code","name":"c","sections":[{"label":"1","txet":""}]}`, "txet"),
    (`{"id":7,"call":"put_code","name":"c","sections":[{"label":"1"},{"label":"1"}]}`, "twice"),
  )

  with_server(() => {
    replies = send("a", [request, put_harbor])
    expect replies[0].starts_with(`{"event":"error","id":7,"error":"bad_request"`)
    expect replies[0].contains(problem)
    expect replies[1..] == [`{"event":"done","id":1}`]
  })
}

test "a name has 1 to 200 bytes" with scenarios {
  size = each(0, 1, 200, 201)
  with_server(() => {
    replies = send("a", [put_code("n".repeat(size), [outline("1")])])
    expect replies.size == 1
    expect replies[0].contains(if 1 <= size <= 200 { "done" } else { "bad_request" })
  })
}

test "a minute's silence closes a connection, even after a preview" with scenarios {
  with_server(() => {
    _ = send("a", [put_long_code(100, "old"), put_long_bill(100), preview_long])
    expect not write_bytes("a", "", 55s).is_closed()
    expect write_bytes("a", "", 10s).is_closed()
  })
}

test "a line that isn't a request closes the connection" with scenarios {
  line = each("hello", "[1]", `{"call":"put_code"}`, `{"id":"one"}`)
  with_server(() => {
    reply = write_bytes("a", "{line}\n\{\"id\":2}\n", 1s)
    expect reply.bytes().starts_with(`{"event":"error","error":"bad_request"`)
    expect reply.bytes().count(byte => byte == '\n') == 1
    expect reply.is_closed()
  })
}

// ## Calls at the same time

// A code whose every section has the same text, and a bill that repeals them all.
fn put_long_code(sections: Int, text: Str) -> Text {
  put_code("long", List.filled_by(sections, n => outline("{n}", text)))
}

fn put_long_bill(sections: Int) -> Text {
  put_bill("HB1", List.filled_by(sections, n => repeal("{n}")))
}

fn preview_all(id: Int) -> Text {
  request_of(id, "preview_bill", [member("code", "long"), member("bill", "HB1")])
}

const preview_long = preview_all(3)

fn preview_first(id: Int) -> Text {
  request_of(id, "preview_section", [member("code", "long"), member("section", "0")])
}

fn done(id: Int) -> Text { "\{\"event\":\"done\",\"id\":{id}}" }

test "a short preview overtakes a long one on the same connection" with scenarios {
  with_server(() => {
    _ = send("a", [put_long_code(300, "old ".repeat(100)), put_long_bill(300)])
    replies = send("a", [preview_long, preview_first(4)])
    expect replies.size == 303
    expect replies.filter(line => line.contains("done")) == [done(4), done(3)]
  })
}

test "calls beyond those that may be open wait their turn" with scenarios {
  with_server(() => {
    _ = send("a", [put_long_code(1, "old")])
    requests = List.filled_by(50, preview_first)
    replies = send("a", requests)
    expect replies.size == 100
    for id in 0..50 { expect replies.has(done(id)) }
  })
}

test "16 previews run at once, and a request after them waits for one to end" with scenarios {
  with_server(() => {
    // A request is read between batches, so each preview needs more than 17 of those.
    _ = send("a", [put_long_code(640, "old"), put_long_bill(640)])
    previews = List.filled_by(16, n => preview_all(100 + n))
    replies = send("a", (previews + [put_harbor]))
    expect replies.size == 16 * 641 + 1
    early = replies[..replies.find_where(line => line.contains("done")) else panic("none ended")]
    for n in 0..16 { expect early.any(line => line.contains("\"id\":{100 + n},")) }
    expect replies[early.size] != done(1) and replies.has(done(1))
  })
}

test "a preview sees the uploads before it on its connection, and none after it" with scenarios {
  with_server(() => {
    replies = send("a", [
      put_long_code(100, "old"),
      put_long_bill(100),
      preview_long,
      put_long_code(100, "new"),
    ])
    expect replies.count(line => line.contains("old")) == 100
    expect replies.count(line => line.contains("new")) == 0
  })
}

test "each preview sees one version, while other clients replace the code" with scenarios {
  with_server(() => {
    _ = send("a", [put_long_code(70, "v0"), put_long_bill(70)])
    simulate(only: [], () => {
      _ = tasks.map_index(4, client => {
        if client < 2 {
          expect send("writer {client}", [put_long_code(70, "v{client + 1}")]) == [done(1)]
        } else {
          replies = send("reader {client}", [preview_long])
          expect replies.size == 71 and replies[70] == done(3)
          expect ["v0", "v1", "v2"].any(text => replies[..70].all(line => line.contains(text)))
        }
      })
    })
  })
}

test "a preview that's open is finished before a bad line closes the connection" with scenarios {
  with_server(() => {
    _ = send("a", [put_long_code(100, "old"), put_long_bill(100)])
    replies = send("a", [preview_long, "hello"])
    expect replies.size == 102 and replies[100] == done(3)
    expect replies[101].contains("bad_request")
  })
}

test "a shutdown doesn't wait for an idle client" with scenarios {
  with_server(() => {
    _ = send("a", [put_harbor])
    since = checkpoint()
    send_sigterm()
    expect since.exit_codes() == [0]
    expect checkpoint().at - since.at < 1000
  })
}

// ## Previews of several batches

// A bill for `put_long_code`, which replaces its own name in each section, but `odd` in one.
fn put_strikes(name: Str, sections: Int, at: Int, odd: Str) -> Text {
  strikes =
    List.filled_by(sections, n => replace_words("{n}", if n == at { odd } else { name }, "x"))
  put_bill(name, strikes)
}

test "each section is sent once, in order, and a refusal is sent in any batch" with scenarios {
  (sections, at) = each((1, 0), (32, 31), (33, 32), (65, 0), (65, 40), (65, 64))
  with_server(() => {
    _ = send("a", [put_long_code(sections, "HB1"), put_strikes("HB1", sections, at, "absent")])
    replies = send("a", [preview_long])
    expect replies.size == sections + 1 and replies[sections] == done(3)
    for n, line in replies[..sections] {
      expect line.contains("\"section\":\"{n}\"")
      refusal = `"unapplied":[{"bill":"HB1","instruction":` + "{n + 1}" + `,"problem":"missing"`
      expect line.contains(if n == at { refusal[..] } else { `"unapplied":[]` })
    }
  })
}

test "one section in any batch decides a pair's verdict" with scenarios {
  at = each(0, 31, 32, 63, 64)
  (odd, verdict) = each(
    ("SB2", `"order_matters":false,"interfere":false`),
    ("HB1", `"order_matters":false,"interfere":true`),
    ("HB1 SB2", `"order_matters":true,"interfere":true`),
  )

  with_server(() => {
    _ = send("a", [
      put_long_code(65, "HB1 SB2"),
      put_strikes("HB1", 65, at, "HB1"),
      put_strikes("SB2", 65, at, odd),
    ])

    replies = send("a", [`{"id":3,"call":"preview_pair","code":"long","bills":["HB1","SB2"]}`])
    expect replies.size == 67
    for n, line in replies[..65] {
      expect line.starts_with(`{"event":"comparison","id":3,` + "\"section\":\"{n}\"")
      expect line.contains(`"interference":[]`) == (n != at or odd == "SB2")
    }

    expect replies[65..] == [`{"event":"verdict","id":3,` + verdict + "}", done(3)]
  })
}
