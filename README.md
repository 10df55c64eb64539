# What the Bill Changes

A bill seldom shows the law that it would make. It's a list of instructions, such as "strike the second
sentence and insert the following". This server is for legislative librarians, whose tools send it a code
of laws and some bills over TCP. It sends back each affected section with the changes marked, along with
the cross-references that a bill breaks and the instructions that can't be applied. It never guesses at a
target that's missing or ambiguous. Given two bills, it tries both orders, and says whether they interfere.

This page shows how to [run it](#running-it), and says [what's proved](#whats-proved-and-whats-only-tested).
Then it gives [the protocol](#the-protocol) and [the limits](#limits). NOTES.md has the finer rules.

## Running it
Build the server and start it:

    stet build
    tmp/main --listen 127.0.0.1:7700

In another terminal, use bash to upload a code with one section, and a bill that replaces that section's
second sentence. The third request previews the bill.

```bash
exec 3<>/dev/tcp/127.0.0.1/7700
cat >&3 <<'END'
{"id":1,"call":"put_code","name":"harbor","sections":[{"label":"7","text":"The fee is $5. It is due in May."}]}
{"id":2,"call":"put_bill","name":"HB1","instructions":[{"op":"strike","target":{"cite":"7","sentence":2},"insert":"Pay in June."}]}
{"id":3,"call":"preview_bill","code":"harbor","bill":"HB1"}
END
head -n 4 <&3
```

The section comes back in pieces, and each changed piece says which instruction struck or inserted it.

```json
{"event":"done","id":1}
{"event":"done","id":2}
{"event":"section","id":3,"section":"7","provisions":[{"cite":"7","heading":[],"text":[{"text":"The fee is $5. "},{"text":"It is due in May.","struck_by":{"bill":"HB1","instruction":1}},{"text":"Pay in June.","inserted_by":{"bill":"HB1","instruction":1}}]}],"unapplied":[],"broken_references":[]}
{"event":"done","id":3}
```

Now add a second bill, which strikes the first sentence, and preview the two as a pair. The server keeps
what you've uploaded, but closes a connection after a minute's silence, so this opens a new one.

```bash
exec 3<>/dev/tcp/127.0.0.1/7700
cat >&3 <<'END'
{"id":4,"call":"put_bill","name":"SB2","instructions":[{"op":"strike","target":{"cite":"7","sentence":1}}]}
{"id":5,"call":"preview_pair","code":"harbor","bills":["HB1","SB2"]}
END
head -n 4 <&3
```

These bills interfere. If HB1 passes first, the section ends up as "Pay in June." If SB2 does, there's no
second sentence left for HB1 to strike, and it ends up as "It is due in May." The comparison has both
results, and the verdict sums up the pair.

```json
{"event":"done","id":4}
{"event":"comparison","id":5,"section":"7","order_matters":true,"interference":[{"kind":"order","message":"the law depends on the bills' order"},{"kind":"instruction","bill":"HB1","instruction":1,"message":"it can't be applied after SB2"}],"results":[{"order":["HB1","SB2"],"section":"7","provisions":[{"cite":"7","heading":[],"text":[{"text":"The fee is $5. ","struck_by":{"bill":"SB2","instruction":1}},{"text":"It is due in May.","struck_by":{"bill":"HB1","instruction":1}},{"text":"Pay in June.","inserted_by":{"bill":"HB1","instruction":1}}]}],"unapplied":[],"broken_references":[]},{"order":["SB2","HB1"],"section":"7","provisions":[{"cite":"7","heading":[],"text":[{"text":"The fee is $5. ","struck_by":{"bill":"SB2","instruction":1}},{"text":"It is due in May."}]}],"unapplied":[{"bill":"HB1","instruction":1,"problem":"missing","message":"the provision's own text has 1 sentence at most"}],"broken_references":[]}]}
{"event":"verdict","id":5,"order_matters":true,"interfere":true}
{"event":"done","id":5}
```

## What's proved, and what's only tested
These things are proved, for every code and bill, of the calls that return:
- A citation is accepted just when it means one provision that's in force. Otherwise the instruction is
  reported as missing or ambiguous.
- Every instruction is either carried out or reported, and one that's reported changes nothing.
- An instruction changes only what it targets, though a struck sentence may take a gap beside it.
- Leaving out what's marked as inserted gives back the words that you supplied.
- A pair is applied in both orders. If a section's two results differ, its comparison has both, and if
  the law in them differs, the bills are said to interfere.

The compiler also checks that a preview, once begun, can't reach what clients have stored.

The rest is only tested. That includes everything about cross-references, where a sentence ends, most of
the rule on whole words, where the marks go, and the other kinds of interference. It also includes reading
requests, storing uploads and sending replies, which all of the proofs rest on.
[The last part of this page](#where-the-proofs-stop) says exactly where each proof stops. To check it all, run:

    stet prove --thorough
    stet test --thorough --scripts

## The protocol

### Calls
Each message is one line of JSON. A request has a whole number `id` and a `call`. Each reply has
that `id` and an `event`, and a call's last reply is `done` or `error`. Send requests without
waiting, and keep reading: up to 16 previews run at once on a connection, and their replies are
interleaved. A preview sees the uploads that came before it on its connection, and none after it.
Below, `?` marks a field that may be left out.

| `call` | Fields | Replies before `done` |
|-|-|-|
| `put_code` | `name`, `sections` | |
| `put_bill` | `name`, `instructions` | |
| `remove_code`, `remove_bill` | `name` | |
| `preview_section` | `code`, `section`, `bill?` | One `section` |
| `preview_bill` | `code`, `bill` | A `section` for each that the bill names or breaks a reference in |
| `preview_pair` | `code`, `bills` (two names) | A `comparison` for each such section, then a `verdict` |

A section or a subsection is `{label, heading?, text?, subsections?}`, and either is a *provision*.
Putting a name again replaces what it named.

An `error` event has a `message`, and one of these as its `error`:

| `error` | Meaning |
|-|-|
| `bad_request` | The request doesn't have the shape that's given here |
| `not_found` | There's no such code, bill or section |
| `too_long` | The line is over the [limit](#sizes-and-time) |
| `too_costly` | The call took too much processor time or memory |
| `full` | The stored uploads are at their limit, or the server is short of memory |
| `busy` | The server has no room for another connection, or the call was canceled |
| `internal` | The call hit a bug |

A line that's too long, has no `id`, or can't be parsed for lack of memory gets an error with no `id`,
and that closes the connection. A client that awaits a preview is never closed as idle.

### Instructions
| `op` | Fields | What it does |
|-|-|-|
| `strike` | `target`, `insert?` | Strikes a passage, and may insert text in its place |
| `insert` | `target`, `side`, `text` | Inserts text `before` or `after` a passage |
| `repeal` | `target` | Repeals a provision and all that's in it |
| `rewrite` | `target`, `heading?`, `text`, `subsections?` | Amends a provision "to read as follows" |
| `renumber` | `target`, `labels` | Relabels the target's subsections, all at once, by a list of `{from, to}` |
| `add` | `target`, `position`, `subsection` | Adds a subsection `before`, `after` or `at_end` of the target |
| `add_section` | `section` | Adds a section |

A target is `{cite, numbering?}`, where `cite` is like `"7(b)(1)"`. A renumbered subsection is
followed under any label that it alone has had. If a label has named two, set `numbering` to
`"original"` or `"current"`. For `strike` and `insert`, a target may narrow the provision's text by
`heading` (true), `sentence` (a number or `"last"`) and `words`.

In a pair, a citation with no `numbering` means the provision that it names at that step when its
bill is applied alone. So does a renumbering's `from`. The first of these that fits decides:
- It's `ambiguous` if the supplied code and the bill's own instructions, alone or in this order,
  have given its label two meanings.
- If it names nothing at all when its bill is alone, it goes by the labels that either bill has
  given too. So a bill can amend what the other adds.
- It's `missing` if the provision has been repealed or rewritten away, or its addition was refused
  in this order, whatever now has the label.
- Otherwise the provision is followed to wherever it stands. Words, sentences, ends and spans are
  found in it as it then reads, so a span takes in what the other bill has put inside it.

#### Placing words
A target with `words` may also have these. A flag that's false counts as left out.

| Field | Meaning | A `bad_request` with |
|-|-|-|
| `occurrence` | Which place: a number, `"last"` or `"each"` | |
| `lead_in` (true) | Look only in the provision's own text, and not in its subsections | `heading` or `sentence` |
| `at_end` (true) | The words stand at the end, with nothing but space after them, or else they're `missing` | `occurrence` or `through` |
| `through` | The words open a span, which runs to the `"end"`, or through `{words, occurrence?, at_end?}` | An insert, or `"each"` at either end |

A provision ends where its last subsection in force ends, or with none, where its own text does. With
`heading`, `sentence` or `lead_in`, the end is that of the heading, the sentence or the own text.

#### Spans
"Strike 'unless' and all that follows through 'hearing'" is:

```json
{"op":"strike","target":{"cite":"7(b)","words":"unless","through":{"words":"hearing"}}}
```

Both sets of words are struck, and all that's between them in reading order.
- The closing words are whole words, and are looked for and counted only after the opening ones. With
  none, the strike is `missing`. With several, and nothing to pick one, it's `ambiguous`.
- A span stays inside the cited provision, and inside any heading, sentence or lead-in that's named.
- Each subsection that begins after the span does, and that the span reaches, is repealed, heading and
  all. The provision where the span begins stays in force, and any `insert` goes there, directly after
  what's struck.
- A span that would stop partway through such a subsection is `ambiguous`, as
  [the limits](#words-sentences-spans-and-rewrites) explain.

#### Rewrites
A `rewrite` compares its text with the provision's own text as it then reads, and likewise any heading
that it gives. It takes the longest start that they share, and then the longest end of what's left.
Case and spacing count, and neither may split a word, in the old or in the new. What lies between them
in the old is struck, and what lies between them in the new is inserted after it:

    The fee is $[-5,000-]{+5,500+} a year. It is due in May.

The rewrite leaves the shared start and end unmarked, and they don't count as struck when two bills are
compared. Earlier instructions' marks there stay. A rewrite that changes nothing is still applied, and its
section is still sent.

Every reference in the new text is the bill's, marked or not, and is checked as that bill's. If that
reports nothing, a supplied reference that's left wholly unmarked is also checked as a supplied one,
unless it named a subsection which that same rewrite replaces. What this finds has no `written_by`, and
is no interference. So a bill that moves 8(a) and adds a new one is told that an unmarked "section 8(a)"
is `renumbered`.

#### Counting sentences
A count that passes an ending in doubt is `ambiguous`, and changes nothing. These endings are in doubt:
- A period after initials or a known abbreviation, as in "Acme Inc. The", unless the sentence plainly goes
  on, as in "Acme Inc. shall" or "Sec. 5". Titles such as "Mr." are passed over.
- A stop after any other word, if the next doesn't begin with a capital, as in "It is due. 30 days may pass".
- A period between a short word and a capital, as in "Cal. Harbor Code" or "at the Dock. Go". Such a word
  has two to four letters, a capital and then small ones. Act, City, Code, Fund, Law, May, June and July
  are excepted.
- A period after a word made only of digits, or only of i, v and x in either case, if that word follows
  a colon or a semicolon, with at most an "and" or an "or" between. That covers "shall: 1. File" and
  "a form; and ii. Pay", and "The limit is: 5." even where nothing follows it.
- An ending inside a quotation that doesn't close directly after it, as in `"Danger! High Voltage"`. A
  quotation runs from a “, or a " that begins a word, to the next ” or ". With neither to close it,
  there's no quotation.
- Where a provision has subsections in force, a period that ends its own text, unless it would surely
  end a sentence before a capitalized word. That covers "No boat may enter the U.S.", and a sentence of
  one word, such as "Definitions."

### Replies
A `section` has its number, and these lists:
- `provisions`, in reading order: `{cite, was?, renumbered_by?, added_by?, repealed_by?, heading, text}`.
  The last two are lists of `{text, inserted_by?, struck_by?}`. Each `_by` is `{bill, instruction}`,
  counting from 1.
- `unapplied`: `{bill, instruction, problem, message}`. The problem is `missing`, `ambiguous` or
  `label_taken`.
- `broken_references`: `{cite, reference, problem, now_at?, written_by?, already_broken}`. The
  problem is `missing`, `ambiguous`, `repealed`, `replaced` or `renumbered`. References are only
  reported, and never rewritten.

A reference that a bill inserts means what it would with that bill alone, even where the other bill
makes an addition or a renumbering fail. If its provision was never added, it's `replaced` if
another has the citation, and `missing` if none has. If its provision stands elsewhere, it's
`renumbered`. If it reaches a provision with its bill alone, and the other bill makes it another
law's, it's `replaced`. Any other reference to another law is skipped. Only a reference that can still be
read is checked, which is one of the [limits](#checking-references-and-pairs).

A `comparison` has `section`, `order_matters`, `interference` and `results`. There's one result if
both orders look the same, and otherwise two, each a section with its `order`. `order_matters` says
that the law itself differs, and not just its markup. Each interference is
`{kind, bill?, instruction?, message}`:

| `kind` | Meaning |
|-|-|
| `order` | The law depends on which bill comes first |
| `instruction` | After the other bill, an instruction fails, starts to apply, or strikes different text, even if it's spelled the same or has only been divided |
| `reference` | A reference that one bill inserts is sound with that bill alone, and is reported as broken with both |
| `overlap` | None of those, but both insert at the same place |

The `verdict` is `{order_matters, interfere}`, for the pair as a whole. If each bill swaps the same two
labels by `current` numbering, the swaps cancel out, and don't interfere.

### References
The server reads these forms from headings and text, with their words in any case of letters:
- "section 7(b)", "sec. 7(b)" or "§ 7(b)", and "subsection (b)", "paragraph (1)", "subparagraph (A)",
  "clause (i)" or "subclause (I)". A "subdivision" is a paragraph if "of subsection" or "of this
  subsection" follows it, and otherwise a subsection, and is reported as one. Each may be plural.
- "subsection" or a lower word, before a section's number with at least one label. So "paragraph
  7(b)(1)" is section 7(b)(1).
- "section 7, subsection (b)", which is section 7(b). They stay two references if "of section" or "of
  this section" follows, or if the section already has its subsection, as in "subsection (a) of section
  7, subsection (b) applies". With "thereof" after it, it's still this code's 7(b), unless it follows
  U.S.C. or the like.
- Lists, with commas, "and", "or" or "and/or". After a plural "sections", "secs." or "§§", a list goes on
  past a comma that comes after its "and" or "or". It goes as far as its last item that has a label or
  follows an "and" or "or", with any range that this item begins. So "sections 4 and 5, 7(b), and 8" has
  four, "sections 4 and 5, 30 days" has two, and "sections 4 and 5 through 6, 7" has no section 7.
- Ranges, with "through" or "to", or with an en dash directly after the first item, as in "sections 4–6".
  A hyphen does too in "subsections (a)-(c)", but "4-6" is one number.
- After an item, "inclusive" and "et seq.", with any commas around them, and a bracket that begins
  "(relating to". These are passed over, and the list goes on. References inside the bracket are read.
- Any of those joined by "of", as in "paragraphs (1) and (3) of section 7(b)", so long as each is at a
  lower level than the next.

Other forms are missed or misread, and [the limits](#reading-references) list the known ones.

#### References to other laws
These forms are taken for references to other laws, and aren't checked. No others are.
- A section, in any of those forms, directly after the word U.S.C., U.S.C.A., C.F.R., USC, USCA or
  CFR, as in "40 CFR §§ 60.1 and 60.2". That word is in capitals, and only space may come between.
- A number directly before one of those words, as the 15 is in "section 7 or 15 U.S.C. 78". The rest
  of its list is still checked.
- A reference followed by "of" or "of the" and then a capital letter, as in "section 5 of the Rivers
  Act".
- A reference followed by "thereof", "of title", "of that", "of such" or "of said". These words,
  and the "of" and "of the" above, have to be in small letters. The "thereof" of "section 7,
  subsection (b) thereof" is excepted.

In every form but the second, the whole list is skipped. A repeated "section" or "§" begins a new
list, so in "15 U.S.C. § 7 and § 8", section 8 is this code's.

## Limits

### Sizes and time
- Nothing is saved, and there are no accounts, so listen only where every client is trusted.
- A request may have 16 MiB, and the server stores 256 MiB of uploads. A name has 1 to 200 bytes. A label
  has 1 to 24 letters or digits, with - or . between, and an outline or a citation has at most 16 levels.
- A call may use 30 s of processor time, and 1 GiB of memory or what a small server can give it. A request
  that doesn't fit in memory may have its connection reset.
- One client's large calls may keep another's waiting. Up to 16 previews run at once on a connection.
- A connection is closed after a minute's silence with no call open, and reset if its client reads nothing
  for a minute while replies are waiting.
- One very large section is slow. Replacing a word that one provision has 10,000 times takes seconds, and
  40,000 times is `too_costly`. So is a pair that renumbers and rewrites 30,000 subsections of one section.

### Words, sentences, spans and rewrites
- An apostrophe, a slash, a colon or a leading period parts words. So "can" is found in "can't" and "50"
  in "$.50", and a rewrite may mark half of "1/2" or "10:30".
- Sentences are told apart by capitals and a list of English abbreviations. "Calif. Harbor Code" and "at
  par. 5 percent" are miscounted, and so may be other kinds of list, brackets and single quotes. Quoting
  the `words` is the surer way.
- Sentences aren't followed as subsections are. A bill that strikes sentence 1 and then sentence 2 strikes
  the first and the third, with no warning.
- A span can't stop partway through a later subsection. If it would leave any of that subsection's text but
  space, or any of its subsections in force, the strike is `ambiguous`. Enter it as several instructions.
- A rewrite strikes and inserts the unchanged words between two changes. It doesn't compare subsections,
  so the old ones are repealed and the new ones added, even where they read the same.

### Reading references
Only the forms under [References](#references) are understood. These are missed, in whole or in part, so
a repeal of what they name may go unreported:

| Text | How it's read |
|-|-|
| "sections 4 through 6" | Only the ends of a range are checked, so it has no section 5. |
| "sections 4—6", "sections 4 – 6", "subsections (a)—(c) of section 7" | An em dash or a spaced dash ends the list, which also loses its "of". |
| "section 4 and 6", "section 4 through 6", "§ 4–6" | After a singular word, the 6 is taken for a quantity. |
| "sections 4 (Fees) and 6 (Dates)" | Any other bracket or word ends a list. Those, or a comma alone, also part it from its "of". |
| "section 7 (b)", "section 5–101" | These are section 7 and section 5. |
| "section IV", "subsection 7" | They aren't read. |
| "subdivision (1) of subdivision (b)", "paragraph (A) of subdivision (1) of this subsection" | They aren't checked, since each has two parts at the same level. |
| "section 6 of the Board's decision", "section 6 of This Act" | These are taken for another law's. |
| "subsection (a) or subsection (b) of section 7", "section 7, subsection (a), paragraph (1)" | The first's (a) and the second's (1) are looked for in the section that has the text. |
| "section 7(i)(1)(A)(ii) and (j)" | The (j) takes the place of the (ii), and not of the (i). |
| "Subject to section 6, subsection (b) applies" | It's section 6(b). |

Lists that are joined by "of" give every combination, but only as far as 100.

Some prose is taken for a reference. There's a section 30 in "section 5 or 30 days", "sections 4 and 5, 30
or 60 days", "sections 4 through 6, 30 days" and "this section 30 days after notice". There's a section 6
in "a cross-section 6 inches wide", and a range in "subsection (a) to (i) pay".

### Checking references and pairs
- A bill's reference goes unreported if the other bill makes it unreadable, as by turning "section 8" into
  "chapter 8", or "sections 4 and 8" into "sections 4 (on tugs) and 8". The bills aren't said to interfere.
- A reference that a bill makes without writing a label, as by turning "chapter 6" into "section 6", isn't
  that bill's. If the other bill breaks it, that's reported, but is no interference.
- A "paragraph (1)" or lower that names no section or subsection means the nearest provision around it with
  that label, at whatever level, even if "of this subsection" follows. So a repeal of the one that was meant
  may go unreported.
- Nothing is reported when a reference to nothing comes to reach something, as by a renumbering.
- `already_broken` may be false for a reference that was broken before, if a bill strikes the item before
  it. That happens when "(a) or " is struck from "section 7(a) or (z)".
- A reference that a rewrite leaves unmarked may be reported though the bill meant the new provision. One
  that it marks, as between two changes, is never checked as a supplied one.
- An instruction may be said to strike different text when the other bill has only divided that text. That
  happens to A's repeal if A rewrites a section unchanged and then repeals it, and B inserts a word in it.

## Where the proofs stop
The proofs are about calls that return. They begin once a request has been parsed, and end before a
reply is written as JSON. src/effects.stet says exactly what each kind of instruction does.

Several rules rest on these, which are only tested:
- Storing a code or a bill, fetching the ones that a request names, and sending every reply.
- Reading order. It decides which occurrence is the nth, which subsection is last, what a span passes
  through, and the order in which provisions are shown.
- Where the marks go. The proofs say how a text reads as supplied and as amended, but not that only the
  changed part is marked, or which instruction it's credited to.

| Proved | Where the proof stops, and tests take over |
|-|-|
| A citation is accepted just when the rules under Instructions give it one provision that's in force. Otherwise it's `ambiguous` or `missing`, as they say. | That the nth provision which an instruction adds is the same one in both orders. |
| A pair is applied in both orders, and in each, the second bill's citations are judged by that bill alone. | |
| The text that a target names lies in the cited provision, or for words without `lead_in` in a subsection of it, and holds the quoted words. Unless the target picks a sentence, one occurrence or the end, no place with those words is passed over. With no sentence, occurrence or `at_end`, words are refused only if they're absent or repeated. | When a target with a sentence or an occurrence is refused. |
| The search for quoted words never gives a place that begins or ends between two ASCII letters or digits. It always finds them where they have a space or an end of the text on each side. | The rest of the rule that quoted words match only whole words: hyphens, numbers and other letters, and that an instruction takes only the places which this search gives. |
| A target with a `sentence` lies in that sentence, and counting to a numbered one never passes an ending that's in doubt. Where a provision has subsections in force, a sentence of its own text is taken only if its ending was found to be sure. | Where sentences end, which endings are in doubt, and when the last sentence is. |
| Words that are taken at the end are in the last subsection in force, if any are searched, and otherwise in the heading, sentence or own text. No ASCII letter, digit or punctuation follows them there. | That nothing else but space follows, and that words which are at the end aren't refused. |
| A span runs from its opening words to the end, or through closing words that come after them, and skips nothing between. Its insert takes the place of its first part, the later subsections that it reaches are repealed, and all else is as it was. A subsection that it repeals has no text or subsection left in force, and had no ASCII letter, digit or punctuation after the closing words. A span to the end is applied whenever its opening words are found. | That nothing else but space followed the closing words. Which closing words are picked, and when a span through words is refused. |
| Any other strike, or an insert, changes only its places. A struck sentence may take a gap on one side, with no ASCII letter, digit or punctuation in it. | Which gap it takes, and that nothing but space is in it. |
| A repeal, a rewrite, a renumbering or an addition is applied just when its target is in force and its labels are free. It makes the change that it asks for, and leaves every other provision identical. A renumbering or an addition never takes the label of a sibling that's in force. | How new subsections are nested and ordered among themselves, and the problem that's given for a label that's taken. The subsections that one instruction gives may share a label, as supplied ones may. |
| A rewritten provision's own text, and any heading that's given, read as amended exactly as the bill gives them. The part that's replaced, and what replaces it, never begin or end between two ASCII letters or digits, or anywhere else that quoted words can't. | The other rules for whole words. That the shared start and end are the longest: the proof of that trusts the program to say where a text may be cut. |
| Each of a bill's instructions is tried once in each order, in the bill's own sequence, and is carried out or refused. A refusal leaves its section identical. The section is among those that are previewed, and its `unapplied` has just the refusals. | Reading the section's number from an instruction, and that each begins from what the last one left. |
| After any bills, leaving out the insertions gives back each supplied provision's words, and each provision that's new in a supplied section is marked as added. A section is shown with every provision, once, and all of its markup. | Each provision's `cite`, `was` and `renumbered_by`. |
| If a section's two results differ, its comparison has both, each with its order. It says that the order matters just when the citations or the words in force differ, and then that the bills interfere. | The other kinds of interference. |
| Every section that either bill names is compared, and the verdict says just what the comparisons do. | Finding the sections that only have a reference broken. |

Nothing is proved about reading and checking cross-references, or about the protocol. These tests
cover those, the list above and the right-hand column:
- Generated pairs of bills are compared with a plain model, and with what each instruction and
  reference reaches when its bill is alone. That includes a reference with one label changed, as by
  a conforming amendment, and the supplied references beside it. Others have both bills change one
  list of references, or strike from text that repeats itself, or have one make the other's
  references another law's.
- Ends and spans are compared with a second plain model, in generated sections and in both orders of
  a pair. Those in a sentence are tested by examples.
- A rewrite's start and end are compared with dropping equal words from two lists, and its marks are
  checked on generated text that earlier instructions have marked. The references that it repeats are
  compared with what they reach as supplied and with its bill alone, among generated instructions.
- The sections that are previewed are compared with working out every section.
- Whole words, sentences' endings and gaps, endings in doubt, sections' numbers, the forms of a
  reference, lists, their asides and references to other laws are tested on generated prose. That has
  numbered items, quotations and lead-ins.
- src/main.tests runs the server on a simulated network, with clients that upload while others
  preview. src/talk.tests holds previews back for minutes, to see that their client stays connected.
- test/ runs the built server with 16 MiB requests and 100 clients, and until it reaches its quota
  and its limits on memory and processor time. It also runs this page's example.

Checked at run time: the shape of each request, indexes and arithmetic. A failed check or an
exceeded limit ends its call or connection, and not the server. The exceptions are the few that run
inside a change to shared state, such as on a connection's count of open calls, which only a bug
could fail. `stet review --guards` lists them.
