# Reviews

## 2027-01-08, at 279f7e1

### What I tried
All of this went through the built server.
- 30,000 random rewrites of text and headings, against a model written from the ticket. All agreed.
- 15,000 random pairs of bills. None gave an error or lost supplied text, swapping the bills only
  swapped the results, and `preview_section` agreed with `preview_bill`.
- Uploads during previews, clients that leave or half close, an upload that takes 80 s, malformed
  requests, and a pair of bills that amend 18,000 sections. I found nothing wrong.
- About 80 ways to write a reference or a sentence. The bugs are all here.

### Bugs, worst first
1. **A count strikes part of a sentence, with no warning.** Strike sentence 2, and insert "NEW.":

   | Text | Should strike | Struck |
   |-|-|-|
   | `An applicant shall: 1. File a form; and 2. Pay the fee. The Board decides.` | `The Board decides.` | `File a form; and 2.` |
   | `A sign reading "Danger! High Voltage" shall be posted. The owner pays for it.` | `The owner pays for it.` | `High Voltage" shall be posted.` |
   | `The question "Shall the fee rise? Yes or No" goes on the ballot. The clerk counts.` | `The clerk counts.` | `Yes or No" goes on the ballot.` |

   `ambiguous` would be right too, since SPEC.md says that a target is never guessed at. Striking the
   `last` sentence of `The owner pays. A sign reading "Danger! High Voltage" shall be posted.` leaves
   `The owner pays. A sign reading "Danger!`. README.md warns only of abbreviations. An earlier ticket
   said "No other period changes", but didn't mention lists, "!" or "?".

2. **"paragraph (A) of subdivision (1) of this subsection" is never checked.** Let 7(a)(2) be "See
   paragraph (A) of subdivision (1) of this subsection.", and repeal 7(a)(1), which has an (A). The
   reference should be `repealed`: README.md reads each of these forms, and "any of those joined by
   'of'", and excepts only "subdivision (1) of subdivision (b)". Nothing is reported. If bill A inserts
   "See paragraph (A) of subdivision (1) of subsection (a) of section 7." in section 9, and B repeals
   7(a)(1), the verdict is `interfere: false`, against rule 9 of NOTES.md.

3. **A range with an em dash or a spaced dash loses its end, and its "of".** README.md reads ranges
   with "a dash", and "sections 4–6" works.
   - Section 9 is "See sections 4—6." or "See sections 4 – 6.", and a bill repeals 6. Section 9 should
     be sent with "section 6" `repealed`. It isn't sent. If A inserts the first and B repeals 6, the
     verdict is `interfere: false`.
   - Section 9 is "See subsections (a)—(c) of section 7." Repealing 7(a) or 7(c) doesn't send it. With no
     bill it should have no broken reference, but it has "subsection (a)" `missing`.

4. **A list that goes on from subsection (i) is misread.** Section 9 is "See section 7(i)(1)(A)(ii) and
   (j).", and both exist. Repealing 7(j) should report "section 7(j)" `repealed`, but section 9 isn't
   sent. With no bill, it has "section 7(i)(1)(A)(j)" `missing`.

5. **"cross-section" is read as "section".** Section 9 is "Use pipe with a cross-section 6 inches
   wide.", and a bill repeals 6. By NOTES.md that's one word, so there's no reference. Section 9 is sent
   with "section 6" `repealed`.

### For the owner to decide
README.md or NOTES.md allows each of these, but each could hurt a user.
- **A rewrite hides a renumbering** (the open question in NOTES.md). Section 9 is "Pay $5 under section
  8(a)." A bill renumbers 8(a) as (b), adds a new (a), and rewrites 9 to change $5 to $6. The unmarked
  reference now reaches another provision, and nothing is reported. If the bill strikes the 5 instead,
  it's `renumbered`. Should the rewrite warn too?
- **The nearest label wins, at whatever level.** A bill repeals 7(a)(1)(A)(i), and rewrites its sibling
  as "Now see clause (i)." Nothing is reported if the section has a subsection (i). Nor is a repeal of
  7(a)(1), if 7(a)(2) cites "paragraph (1) of this subsection" and has a (1) of its own.
- **These repeals go unreported:**

  | Section 9 has | The bill repeals |
  |-|-|
  | "sections 4 through 6" | 5 |
  | "section 4 through 6", "§ 4–6" or "section 4 and 6" | 6 |
  | "notice under section 6 of the Board's decision" or "section 6 of This Act" | 6 |
  | "subsection (a) or subsection (b) of section 7" | 7(a) |
  | "section 7, subsection (a), paragraph (1)" | 7(a)(1) |

- **Some words can still be split.** Replacing "can" with "may" turns "can't" into "may't", and "50"
  matches in "$.50". A rewrite gives `can[-'t-]`, `1/[-2-]{+4+}` and `10:[-30-]{+45+}`.
- **Longer abbreviations are miscounted.** Striking sentence 2 of "Under Calif. Harbor Code, pay. Go
  home." leaves "Under Calif. Go home."
- **One very large section is slow.** Replacing `each` of a word that's in one provision 1,000 times
  takes 0.1 s, 10,000 times (0.9 MB) takes 7 s, and 40,000 times is `too_costly`. So is a pair that
  renumbers and rewrites 30,000 subsections of one section. I doubt that a real law has either.

## 2027-01-08, a second review, at 2eb0dd4
The code is the same as in the review above, so its bugs still stand. They aren't repeated here.

### What I tried
All of this went through the built server.
- 40,000 random bills with every kind of instruction, against a model of occurrences, ends, spans,
  numberings and reading order. All agreed. The model didn't count sentences.
- 30,000 random pairs that edit the words in and around references. None gave an error, and a second
  bill that only added a heading never interfered, or changed which references were broken.
- Codes of 800,000 sections, 170,000 sections that cite one, and a code replaced 40 times, which
  leaked no memory. Odd ids, line endings, nulls and misplaced fields. Slow and stalled readers.
- About 80 more references, pairs and sentences by hand, mostly where two rules meet.

### Bugs, worst first
In 1 to 3, section 7 has (a) and (b), sections 4, 5, 6, 8 and 30 exist, and the text is in 9(a).

1. **A list of sections is cut off at a comma after "and" or "or".** The text is "See sections 7(a) and
   7(b), 8, and 30.", and a bill repeals 8. Section 9 should be sent with "section 8" `repealed`.
   README.md reads lists with commas and "and", and "sections 7(a) and (b), 8, and 30" works. It isn't
   sent, nor for a repeal of 30. If A inserts the text and B repeals 8, the verdict is
   `interfere: false`, against rule 9. "sections 4 and 5, 7(b), and 8" loses 7(b) and 8 in the same way.

2. **A bill's reference goes unreported if the other bill makes it unreadable.** Rule 9 says that it's
   reported "whenever the other bill keeps it from reaching what it meant", so each of these should be
   a `reference` interference for A. Each has no broken reference, and `interfere: false`.

   | Text | A replaces | B | Both orders give |
   |-|-|-|-|
   | "See sections 4 and 6 now." | "6" with "8" | inserts " (on tugs)" after "4", and repeals 8 | "See sections 4 (on tugs) and 8 now." |
   | "See section 6 now." | "6" with "8" | replaces "section" with "chapter" | "See chapter 8 now." |

   Without B's insert, the first is rightly `repealed`, and the bills interfere.

3. **Two references become one that the text doesn't have.** The text is "Notwithstanding subsection (a)
   of section 7, subsection (b) applies to tugs.", and section 9 has a (b). That cites 7(a) and 9(b), so
   with no bill nothing is broken, and repealing either should be `repealed`. "Notwithstanding section
   7(a), subsection (b) applies" works. With no bill, it has "section 7(b)(a)" `missing`. Repealing 7(a)
   doesn't send section 9, and repealing 9(b) reports nothing new. If A inserts the text and B repeals
   either, the verdict is `interfere: false`. README.md joins "section 7, subsection (b)", but here the
   7 already has its subsection.

4. **A sentence that goes on into the subsections is cut at an abbreviation.** Section 7 is "No boat may
   enter the U.S.", with (a) "without a permit; or" and (b) "at night." Strike sentence 1, and insert
   "NEW." It should be `ambiguous`, as NOTES.md says of a sentence that may end in the subsections, and
   as it is with "the port" for "the U.S." It's applied, and (a) and (b) stay in force after "NEW."

5. **A bill is blamed for a reference that was already broken.** The text is "See section 7(a) or (z).",
   there's no 7(z), and a bill strikes "(a) or ". "section 7(z)" is `missing` before and after, so
   `already_broken` should stay true, as it does when "7(a) or " is struck from "section 7(a) or 7(z)".
   It's false.

### For the owner to decide
README.md or NOTES.md allows each of these, but each could hurt a user.
- **An opening phrase is joined to the sentence's subject.** "Subject to section 6, subsection (b)
  applies" is read as 6(b), as you asked for "section 7, subsection (b)". So if 6 has no (b), it's
  `missing` from the start, and neither a repeal of 6 nor one of the section's own (b) is reported.
- **A reference that a bill makes without writing a label isn't that bill's.** A turns "chapter 6" into
  "section 6", or strikes " of the Rivers Act" after "section 6". B repeals 6. The reference is shown as
  `repealed`, but the verdict is `interfere: false`.
- **A reference to nothing can come to reach something.** Section 9 cites 7(d), which doesn't exist, and
  a bill renumbers 7(c) as (d). Section 9 isn't sent, though it now cites the old (c).
- **Sentences aren't followed as subsections are.** A bill that strikes sentence 1 and then sentence 2 of
  three leaves the second and strikes the third, with no warning. There's no `numbering` for sentences.
- **These repeals go unreported too:** 6 under "sections 4 (Fees) and 6 (Dates)", 7(b) under
  "section 7 (b)", IV under "section IV", and 5-101 under "section 5–101" with an en dash, which is
  taken for section 5.
- **Days are taken for sections.** Repealing 30 reports "under this section 30 days after notice" and
  "Under sections 4 through 6, 30 days are allowed". If another bill inserts either, the two interfere.
- **A client that reads nothing for a minute during a large preview is reset.** That's the server
  library's limit, and README.md says "keep reading", but gives no time. A pause of 45 s was fine.
