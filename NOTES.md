# Notes

## Rules that must always hold
1. A supplier can't learn a competitor's components or declarations, or even that they exist. It
   learns nothing of any report.
2. Only its supplier can declare a component, and what was declared is never rewritten or lost.
3. An assembly's or a report's total is exact, however deep the nesting. Every piece counts as often
   as it's there, and at just one level, so a report's levels add up to its total, overall and for
   each material.
4. Recycled share is weighted by mass, and is rounded once, for display.
5. Missing weight never passes for zero: a total that lacks a declaration says so.
6. Designs and drafts always make sense. All that they hold, ship or pin exists, and no assembly holds
   itself or a higher level than its own.
7. A filed report is complete, and it and its totals never change or disappear, whatever anyone does
   during or after the filing.
8. A filing that's given a fingerprint files exactly the draft and totals that it came with, or
   nothing, whatever anyone changes meanwhile.
9. The list of materials has each name once, and counts a component once for each material in its
   latest declaration, however often it has been revised. Paging through the list while it's
   unchanged skips no name and repeats none.
10. Whatever the server has accepted, it can restart with the same settings, and nothing is lost. It
    shows all of it, except that a full server may refuse a large read until `STET_MEMORY` is raised.

## Other rules

### Callers and requests
- A supplier's name and a component's code are 1 to 64 ASCII letters, digits, `-`, `_` or `.`, don't
  begin with `.`, and are case-sensitive. Any other `name` is up to 200 bytes, and isn't blank.
- The server won't start if a supplier and a designer share a name or a token.
- A supplier gets 404 for anything under a competitor's name, and 403 for any assembly or report.
  It sees no totals, since it could subtract its own figures and learn a competitor's.
- Any designer can change any assembly or draft, and the last edit wins.
- In any list, a `from` that isn't one of its cursors gets the first page.
- A write that was accepted isn't done again if its caller repeats it with its `Idempotency-Key`
  within a day. It gets the first reply, unless that was a component's or a declaration's of over
  2,000 bytes, which gets 409 `already_done`. Another request with that key gets 409 `key_reused`.

### Components and declarations
- A component has to be registered before it's declared or used, under a supplier who has a token.
  It's never deleted. If that supplier's token is revoked, it stays in designs but can't be renamed.
- A declaration has 1 to 50 materials. Each weighs over 0 and up to 10,000,000 g, to six places, and
  its recycled percentage has up to four. A figure with more places is refused, and never rounded.
- A material's name is free text. It's kept with its case folded, single spaces between its words, and
  no invisible or control characters, so "Weißblech" is "weissblech". U+2010 to U+2015 and U+2212
  become "-", and U+FF01 to U+FF5E count as their ASCII characters. "İ", "ı", and an "i" or "I" with
  U+0307 become "i", and keep any other accent. The result has to be 1 to 100 bytes, and can't be in
  one declaration twice.
- Declaring the current figures again makes no new revision. A declaration can't be withdrawn.
- A component counts in the list of materials even if no design holds it, or its supplier's token is
  revoked. The list answers with 10,000 components of 50 materials each.
- Each supplier may have 10,000 components and 100,000 revisions. More gets 409, even a correction.
- Suppliers are trusted not to fill the server, and the memory that they use is never freed. Without
  room for each one's quotas, one can leave its competitors with 507s, and can tell roughly how full
  the server was.

### Assemblies and totals
- An assembly has at least one line, and at most 200 of components and 200 of assemblies. A quantity
  is a whole number from 1 to 1,000,000,000. Lines for the same thing add up.
- An assembly's level can't change. It can hold its own level to any depth, as a multipack does, or
  skip one, as when a pallet holds packs. It needn't add packaging of its own.
- An assembly can't be deleted while another holds it or a draft ships it.
- However many higher levels use an assembly, it can be edited. But if it's inside millions of lines
  of its own level, as in packs of packs, an edit may run out of time and get 422 `over_cpu`.
- If nothing in an assembly is declared, its `declared_so_far` has a null `recycled_percent`.
- A total that needs over 1 GiB of memory, or more time than a request has, is refused, and never
  approximated. 10,000 levels fit, and so do 500,000 different materials, but not always both at
  once.

### Reports
- A report has 1 to 2,000 shipments, of any level. Its days affect no figure, and reports may overlap.
- It has up to 2,000 pins, one for each component. A pin has to be on a revision that exists (so 0
  gets 422), even if its component isn't shipped. It doesn't fix the component's name.
- A fingerprint is for one report, and covers just what the draft and its totals show. So renaming a
  component changes it, and renaming an assembly doesn't. One that's sent twice or can't be decoded
  gets 409 `changed`.
- A report of 2,000 different pallets, with 10,000 components of 100 materials between them, totals
  and files. One that's too large is refused, and stays a draft. A filing may take 20 s of CPU time,
  and save 64 MiB of totals, which 500,000 different materials can pass. That gets 413.
- Every other write waits while a report is filed, for about a second at the size above. A supplier
  could notice the wait, but isn't told its cause.
