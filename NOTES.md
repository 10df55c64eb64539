# Notes

## Open questions
- **Which subsection does "(b)" mean once there has been a renumbering?** The spec says both to
  follow renumbered subsections and never to guess. A label is followed if only one provision has
  had it. If it used to name one and now names another, the instruction is ambiguous, unless it
  says which numbering it uses.
- **Should a cross-reference to a renumbered subsection be rewritten?** It isn't, since text outside
  the targets stays identical. It's reported as broken, with the subsection's new citation.
- **Do bills interfere only when their order changes the text?** Taken more widely: they also
  interfere if one changes what an instruction or a new cross-reference of the other does.
- **Who may see or replace a code or a bill, and for how long is it kept?** The spec has no accounts
  and no saving. All clients share one set of names, which lasts until the server stops.

## Rules that must always hold
1. An instruction whose target is missing or ambiguous is reported, and changes nothing.
2. Text outside an instruction's target stays identical.
3. The markup hides nothing: without its insertions it's the law that I supplied, and without what's
   struck it's the law as amended.
4. A renumbered subsection is still the same subsection: instructions follow it, and a
   cross-reference that no longer reaches it is reported.
5. When two bills give different results depending on their order, I'm shown both.
6. A preview changes nothing, and sees one version of the code and the bills, whatever other calls
   do meanwhile.
