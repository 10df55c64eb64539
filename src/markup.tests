import ./helpers { pick }

fn by(instruction: Int) -> Source { Source { bill: "HB1", instruction } }

test "a replacement is shown after what it strikes" {
  var markup = Markup("The fee is $5.")
  markup.replace(Extent { from: 11, to: 13 }, "$10", by(1))
  expect markup.text() == "The fee is $10."
  expect markup.runs == [
    Run { text: "The fee is " },
    Run { text: "$5", struck_by: by(1) },
    Run { text: "$10", inserted_by: by(1) },
    Run { text: "." },
  ]
}

test "text that is inserted and then struck keeps both marks, and is struck only once" {
  var markup = Markup("ab")
  markup.replace(Extent { from: 0, to: 1 }, "xy", by(1))
  markup.replace(Extent { from: 1, to: 3 }, "", by(2))
  markup.strike_all(by(3))
  expect markup.runs == [
    Run { text: "a", struck_by: by(1) },
    Run { text: "x", inserted_by: by(1), struck_by: by(3) },
    Run { text: "y", inserted_by: by(1), struck_by: by(2) },
    Run { text: "b", struck_by: by(2) },
  ]
}

test "markup agrees with plain text" (supplied: Text, edits: List<(u8, u8, Text)>) {
  var markup = Markup(supplied), plain = copy supplied
  for (a, b, insertion) in edits {
    from = plain.first_bytes(min(a, b)).size
    to = plain.first_bytes(max(a, b)).size
    markup.replace(Extent { from, to }, insertion, by(1))
    plain = "{plain[..from]}{insertion}{plain[to..]}"
    expect markup.text() == plain
  }

  expect markup.runs.filter(run => run.inserted_by is none).map(run => run.text).join("")
    == supplied
  expect markup.runs.all(run => not run.text.is_empty())
}

// These make words that overlap, and that run from one instruction's text into another's.
const pieces: List<Text> = ["a", "5", ",", "-", " ", "é", "è"]

type Pieces = List<u8> where it.size <= 6

fn spelled(chosen: [u8]) -> Text { chosen.map(n => pick(pieces, n)).join("") }

// A run for each character.
fn characters(markup: Markup) -> List<Run> {
  markup.runs.flat_map(run => run.text.char_list().map(char => Run { ..run, text: "{char}" }))
}

// True if the runs that pass the test are just those in this extent of all of their text.
fn fill(runs: [Run], extent: Extent, is_marked: fn(Run) -> Bool) -> Bool {
  bytes = runs.flat_map(run => List.filled(run.text.size, is_marked(run)))
  bytes == List.filled_by(bytes.size, at => extent.from <= at < extent.to)
}

test "a rewrite marks just the difference, and leaves all other marks alone" (
  supplied: Pieces,
  edits: List<(u8, u8, Pieces, Bool)>,
) {
  var markup = Markup(spelled(supplied))
  for at, (start, size, insertion, is_rewrite) in edits {
    (was, source) = (markup.text(), by(at + 1))
    from = was.first_bytes(Int(start) % (was.size + 1)).size
    to = was.first_bytes(from + size % 8).size
    if not is_rewrite {
      markup.replace(Extent { from, to }, spelled(insertion), source)
      continue
    }

    now = "{was[..from]}{spelled(insertion)}{was[to..]}"
    before = characters(markup)
    markup.rewrite(now, source)
    expect markup.text() == now and markup.runs.all(run => not run.text.is_empty())

    earlier = characters(markup).filter(run => run.inserted_by != source)
    expect before == earlier.map(run => {
      Run { ..run, struck_by: if run.struck_by == source { none } else { run.struck_by } }
    })

    changed = words.difference(was, now)
    old_text = earlier.filter(run => run.struck_by is none or run.struck_by == source)
    new_text = markup.runs.filter(run => run.struck_by is none)
    expect fill(old_text, changed.struck, run => run.struck_by == source)
    expect fill(new_text, changed.inserted, run => run.inserted_by == source)
  }
}
