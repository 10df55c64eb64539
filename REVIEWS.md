# Reviews

## 2027-01-08, at 279f7e1

### What I tried
All of this went through the built server.
- 30,000 random rewrites of text and headings, against a model written from the ticket. All agreed.
- 15,000 random pairs of bills. None gave an error or lost supplied text, swapping the bills only
  swapped the results, and `preview_section` agreed with `preview_bill`.
- Uploads during previews, clients that leave or half close, an upload that takes 80 s, malformed
  requests, and a pair of bills that amend 18,000 sections. I found nothing wrong.
- About 80 ways to write a reference or a sentence. The bugs are all here.

### Bugs, worst first
1. **A count strikes part of a sentence, with no warning.** Strike sentence 2, and insert "NEW.":

   | Text | Should strike | Struck |
   |-|-|-|
   | `An applicant shall: 1. File a form; and 2. Pay the fee. The Board decides.` | `The Board decides.` | `File a form; and 2.` |
   | `A sign reading "Danger! High Voltage" shall be posted. The owner pays for it.` | `The owner pays for it.` | `High Voltage" shall be posted.` |
   | `The question "Shall the fee rise? Yes or No" goes on the ballot. The clerk counts.` | `The clerk counts.` | `Yes or No" goes on the ballot.` |

   `ambiguous` would be right too, since SPEC.md says that a target is never guessed at. Striking the
   `last` sentence of `The owner pays. A sign reading "Danger! High Voltage" shall be posted.` leaves
   `The owner pays. A sign reading "Danger!`. README.md warns only of abbreviations. An earlier ticket
   said "No other period changes", but didn't mention lists, "!" or "?".

2. **"paragraph (A) of subdivision (1) of this subsection" is never checked.** Let 7(a)(2) be "See
   paragraph (A) of subdivision (1) of this subsection.", and repeal 7(a)(1), which has an (A). The
   reference should be `repealed`: README.md reads each of these forms, and "any of those joined by
   'of'", and excepts only "subdivision (1) of subdivision (b)". Nothing is reported. If bill A inserts
   "See paragraph (A) of subdivision (1) of subsection (a) of section 7." in section 9, and B repeals
   7(a)(1), the verdict is `interfere: false`, against rule 9 of NOTES.md.

3. **A range with an em dash or a spaced dash loses its end, and its "of".** README.md reads ranges
   with "a dash", and "sections 4–6" works.
   - Section 9 is "See sections 4—6." or "See sections 4 – 6.", and a bill repeals 6. Section 9 should
     be sent with "section 6" `repealed`. It isn't sent. If A inserts the first and B repeals 6, the
     verdict is `interfere: false`.
   - Section 9 is "See subsections (a)—(c) of section 7." Repealing 7(a) or 7(c) doesn't send it. With no
     bill it should have no broken reference, but it has "subsection (a)" `missing`.

4. **A list that goes on from subsection (i) is misread.** Section 9 is "See section 7(i)(1)(A)(ii) and
   (j).", and both exist. Repealing 7(j) should report "section 7(j)" `repealed`, but section 9 isn't
   sent. With no bill, it has "section 7(i)(1)(A)(j)" `missing`.

5. **"cross-section" is read as "section".** Section 9 is "Use pipe with a cross-section 6 inches
   wide.", and a bill repeals 6. By NOTES.md that's one word, so there's no reference. Section 9 is sent
   with "section 6" `repealed`.

### For the owner to decide
README.md or NOTES.md allows each of these, but each could hurt a user.
- **A rewrite hides a renumbering** (the open question in NOTES.md). Section 9 is "Pay $5 under section
  8(a)." A bill renumbers 8(a) as (b), adds a new (a), and rewrites 9 to change $5 to $6. The unmarked
  reference now reaches another provision, and nothing is reported. If the bill strikes the 5 instead,
  it's `renumbered`. Should the rewrite warn too?
- **The nearest label wins, at whatever level.** A bill repeals 7(a)(1)(A)(i), and rewrites its sibling
  as "Now see clause (i)." Nothing is reported if the section has a subsection (i). Nor is a repeal of
  7(a)(1), if 7(a)(2) cites "paragraph (1) of this subsection" and has a (1) of its own.
- **These repeals go unreported:**

  | Section 9 has | The bill repeals |
  |-|-|
  | "sections 4 through 6" | 5 |
  | "section 4 through 6", "§ 4–6" or "section 4 and 6" | 6 |
  | "notice under section 6 of the Board's decision" or "section 6 of This Act" | 6 |
  | "subsection (a) or subsection (b) of section 7" | 7(a) |
  | "section 7, subsection (a), paragraph (1)" | 7(a)(1) |

- **Some words can still be split.** Replacing "can" with "may" turns "can't" into "may't", and "50"
  matches in "$.50". A rewrite gives `can[-'t-]`, `1/[-2-]{+4+}` and `10:[-30-]{+45+}`.
- **Longer abbreviations are miscounted.** Striking sentence 2 of "Under Calif. Harbor Code, pay. Go
  home." leaves "Under Calif. Go home."
- **One very large section is slow.** Replacing `each` of a word that's in one provision 1,000 times
  takes 0.1 s, 10,000 times (0.9 MB) takes 7 s, and 40,000 times is `too_costly`. So is a pair that
  renumbers and rewrites 30,000 subsections of one section. I doubt that a real law has either.
