# Notes

## Rules that must always hold
1. An instruction whose target is missing or ambiguous is reported, and changes nothing. So a count
   that passes an ending in doubt is refused, and so is a span that can't strike everything between its
   two ends and nothing else.
2. Text outside an instruction's target stays identical.
3. The markup hides nothing: without its insertions it's the law that I supplied, and without what's
   struck it's the law as amended.
4. A renumbered subsection is still the same subsection. Instructions follow it, and a cross-reference
   that no longer reaches it is reported, even a supplied one that a rewrite repeats and leaves unmarked.
5. When two bills give different results depending on their order, I'm shown both.
6. A preview changes nothing, and sees one version of the code and the bills, even if other calls replace
   or remove them meanwhile.
7. No word is split: quoted words never match part of one, and a rewrite's marks never begin or end
   inside one.
8. Unless it gives a `numbering`, an instruction that cites one provision when its bill is alone is
   never taken to cite a different one because of another bill. This is about the provision that's
   cited: its words or its end may come to lie in a different one of its subsections.
9. A reference that a bill inserts is reported whenever the other bill keeps it from reaching what
   it meant. Its limit is a reference that the other bill makes unreadable, which goes unreported, as
   README.md says under [Limits](README.md#checking-references-and-pairs).
10. No subsection loses its label to a span while any of its text stays in force.
11. Words that are asked for at the end are never taken from anywhere else.
12. A rewritten provision reads, as amended, exactly as the bill gives it.
13. A client that awaits a preview is never closed as idle.

## Other rules
These are the ones that neither SPEC.md nor README.md gives.

### Requests and replies
- A request with an unknown field is refused. One that repeats a field, or is nested far too deeply,
  counts as having no `id`.
- Section numbers are unique, and can't be renumbered. Subsections may be supplied with the same
  label, and a citation of it is then ambiguous.
- An upload is refused as `full` if keeping it would leave no room to read a 16 MiB request.
- Sections stream in the code's order, followed by those that the code lacks. One that a bill names
  but nobody supplied comes with no provisions. A preview that ends in an error may already have sent some.

### Instructions
- A bill's instructions apply in order, each to the text as the earlier ones left it. One that's
  refused doesn't stop the rest.
- A strike or an insert with only a citation covers that provision's own text, not its subsections.
- Inserted text is taken as it is, with no spaces added. A sentence that's struck with nothing in
  its place takes the space on one side with it, unless it's struck as a span.
- A renumbering relabels only its target's own subsections. A `from` that's found anywhere else is
  missing.

### Words, ends and spans
- Quoted words match exactly, with their case and spacing. They're looked for in the provision's
  subsections too, but in a heading only if asked.
- "5,000", "2.5" and "2½" are each one word. A hyphen (-, U+2010, U+2011 or a soft one) with a letter
  or digit on each side joins them into one word. Dashes and "--" don't.
- If a provision's last subsection in force has no text, the words before it are `missing` at the end.
- Quoted words that are all space are ambiguous if they fit at the end in more than one place.
- A span through `"end"` takes any space at the end of a text or a heading. One through words leaves
  the space after them, unless it repeals their subsection.
- A subsection with no text is repealed by a span that passes it, or that runs through `"end"`. If the
  other bill added it, and it has no heading either, that isn't striking different text.

### Sentences
- Sentences are counted in a provision's own text. One that may end in the subsections is ambiguous,
  and one that's past the provision's own text is missing.
- A sentence ends after its stop and any closing quotes or brackets. A stop inside a word may put an
  ending in doubt, as in "due.[1] The" or "due.The".
- The short word or the item's number that puts a period in doubt is a whole word, as quoted words are,
  and stands directly before the period. So "law—Cal. Harbor" is in doubt, but not "Wal-Mart. Go",
  "(the Dock). Go" or "fees: 2.5. Go".
- A time or a ratio, with a digit on each side of its colon, is no item's number, so "at 10:30. Go" is sure.
- A " begins a word after a space, and after a bracket, a dash or another mark, unless closing
  punctuation follows it there. One with a space after it never does. It may close one quotation and open
  the next. A quotation has to close in the same heading or text.

### Reading references
- A section's number needs a digit.
- After a singular "section" or "§", a list's later bare numbers count only as far as its last "or",
  or its last item with a label. So "section 5 and 10 others" has one reference, and so does
  "section 4 and 5".
- "subsections 7(a) and 7(b), 8(a)" goes on past its comma as a plural "sections" does. The "and" of
  "sections 4(a) and (b)" is only that item's, and not the list's.
- "7, subsection (b)" and each item of "7, subsections (a) and (b)" are joined to their 7 wherever they
  come in a list of sections. If a list ends that way, a "thereof" after it leaves the whole list this
  code's. No list goes on past "thereof".
- A "(relating to" bracket runs to its matching ")", and ends its list if it has none. The references
  inside it come after the list's, and don't share the list's "of".

### Checking references
- A supplied reference goes by the supplied labels.
- A reference is a bill's if the bill wrote any of its labels. That includes a label that it takes
  from an earlier item, as the "(b)" of "section 7(a) and (b)" takes the 7, unless it still reads as
  supplied. It has to satisfy each of its writers. It's reported once, for the first writer that it fails,
  though one for whom it named a provision comes before one for whom it didn't.
- A reference that named no one provision for its writer is broken only if it still doesn't, so a bill
  can refer to what the other adds.
- A "paragraph (1)" or lower that a bill inserts is read from where it would stand with that bill alone.
  If the other bill moves all of an instruction's insertions to other provisions, those are paired off
  in order.
- A rewrite takes the place of whoever wrote a reference before it. One that the other bill inserted
  first keeps that bill's mark, but is checked only for the rewrite's.
- A reference is wholly unmarked if all of its labels are, including those that it takes from an earlier
  item, and so is any word such as "section" directly before one of its own.
- A rewrite replaces the subsections that it repeals, at every level, and not one that was repealed
  before it. If several rewrites repeat a reference, any of them may have replaced what it named.
