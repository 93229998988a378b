# Notes

## Open questions
- Should the server refuse writes sooner, to keep memory for large replies? Rule 12 has one gap. Once
  components, designs and reports' lines have filled three quarters of memory, a request gets only
  1.4% of `STET_MEMORY`, and a read that needs more gets 503, whether or not there was a restart.
  Filed totals of 10,000 components with short names fit in that at 1G, but not at 256M. Raising the
  limit shows them again. Keeping more in reserve would be a new limit on what's accepted, so there's
  none.

## Rules that must always hold
1. A competitor can't learn my components or declarations, or even that they exist.
2. Only I can declare my components, and what I declared is never rewritten or lost.
3. A total is exact, however deep the nesting: every part counts as often as it's there.
4. Recycled share is weighted by mass, and is rounded once, for display.
5. Missing weight never passes for zero: a total that lacks a declaration says so.
6. A design always makes sense: all that it holds exists, nothing holds itself, and nothing holds a
   higher level than its own.
7. A filed report is complete, and it and its totals never change or disappear, whatever anyone does
   during or after the filing.
8. A report's figures are exact, and every piece counts at just one level, so the levels' weights add
   up to the total, overall and for each material.
9. All that a draft ships exists, and suppliers learn nothing of any report.
10. The list of materials has each name once, and paging through it while it's unchanged skips none
    and repeats none.
11. In that list, a component counts once for each material in its latest declaration, however often
    it has been revised.
12. Whatever the server has accepted, it can restart with the same settings and show all of it.
13. A filing that's given a fingerprint files exactly the draft and totals that it came with, or
    nothing, whatever anyone changes meanwhile.

## Other rules
- A supplier's name and a component's code are 1 to 64 ASCII letters, digits, `-`, `_` or `.`, don't
  begin with `.`, and are case-sensitive. A component's or an assembly's `name` is up to 200 bytes.
- The server won't start if a supplier and a designer share a name or a token.
- A supplier gets 404 for anything under a competitor's name, and 403 for any assembly or report.
  It sees no totals, since it could subtract its own figures and learn a competitor's.
- A component has to be registered before it's declared or used, under a supplier who has a token.
  It's never deleted. If that supplier's token is revoked, it stays in designs but can't be renamed.
- Designers see every supplier's declarations, but can't make one.
- A declaration has 1 to 50 materials, each listed once. A material's name is free text. It's kept
  with its case folded, single spaces between its words, and no invisible or control characters. So
  "PET" is "pet", and "Weißblech" is "weissblech".
- In that name, U+2010 to U+2015 and U+2212 become "-", and U+FF01 to U+FF5E count as their ASCII
  characters. "İ", "ı", and an "i" or "I" with U+0307 become "i", and keep any other accent. The
  result has to be 1 to 100 bytes, and is what may not be listed twice.
- A material weighs over 0 and up to 10,000,000 g, to six places, and its recycled percentage has up
  to four. A figure with more places is refused, and never rounded.
- Declaring the current figures again makes no new revision. A declaration can't be withdrawn.
- A revision reaches every design at once. Only a report can pin an earlier one.
- A material's name is in use while some component's latest declaration lists it, even if no design
  holds that component or its supplier's token is revoked. A revision that a report pins or was filed
  with doesn't keep a name in use.
- A supplier can't check a spelling against names that it hasn't used, and there's no list of
  preferred names. The owner has settled that.
- The list of materials answers with 10,000 components of 50 materials each. As in the other lists,
  a `from` that isn't one of its cursors gets the first page.
- Each supplier may have 10,000 components and 100,000 revisions. More gets 409, even a correction.
- Suppliers are trusted not to fill the server. Each may use about 1 GB of memory, which is never
  freed. With less than that to spare for each, one can leave its competitors with 507s, and can
  tell roughly how full the server was.
- A write that repeats its `Idempotency-Key` within a day isn't done again, and gets the first
  reply. For a report or an assembly, that holds however long the reply or full the server. If it was
  a component's or a declaration's of over 2,000 bytes, it gets 409 `already_done`.
- An assembly has at least one line, and at most 200 of components and 200 of assemblies. A quantity
  is a whole number from 1 to 1,000,000,000. Lines for the same thing add up.
- An assembly can hold others of its own level (a multipack, an inner case), to any depth.
- A level needn't add packaging of its own, and can skip one, as when a pallet holds packs.
- Any designer can edit any assembly, and the last edit wins. Its level can't change, and it can't
  be deleted while another holds it.
- However many higher levels use an assembly, it can be edited. But if it's inside millions of lines
  of its own level, as in packs of packs, an edit may run out of time and get 422 `over_cpu`.
- If nothing in an assembly is declared, its `declared_so_far` has a null `recycled_percent`.
- A total that needs over 1 GiB of memory, or more time than a request has, is refused, and never
  approximated. 10,000 levels fit, and so do 500,000 different materials, but not always both at
  once.
- A report has 1 to 2,000 shipments, of any level, and up to 2,000 pins, one for each component. Its
  days are only labels, and reports may overlap. Any designer can replace, delete or file any draft.
- A draft follows today's designs and latest declarations, apart from what it pins. A pin has to be
  on a revision that exists (so 0 gets 422), even if its component isn't shipped. It doesn't fix the
  component's name.
- In a report, a piece counts at the level of the assembly that directly lists it.
- An assembly can't be deleted while a draft ships it. A filed report holds nothing up, so its
  shipments may name assemblies that are gone. A correction is a new report.
- Filing fixes the totals as they are at that moment, with components' names, counts and revisions,
  and each shipment's `name` and `level`.
- A fingerprint is for one report, and covers all that the draft and its totals show. So renaming a
  component changes it, and renaming an assembly doesn't. One that's sent twice or can't be decoded
  gets 409 `changed`.
- A report of 2,000 different pallets, with 10,000 components of 100 materials between them, totals
  and files. One that's too large is refused, and stays a draft. A filing may take 20 s of CPU time,
  and save 64 MiB of totals, which 500,000 different materials can pass. That gets 413.
- Every other write waits while a report is filed, for about a second at the size above. A supplier
  could notice the wait, but isn't told its cause. The owner has accepted that.
