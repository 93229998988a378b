# Notes

## Open questions
- **Does "at any depth" mean more than pack, case and pallet?** We assume that it may. An assembly
  can hold others of its own level (a multipack, an inner case) or of a lower one, to any depth.
- **May a supplier see any totals?** We assume not. A total mixes suppliers, so a supplier could
  subtract its own figures and learn a competitor's. Assemblies are for designers alone.
- **Should a design be able to stay on an old declaration?** We assume not. A revision reaches every
  design at once. Earlier revisions are kept, and a total says which ones it used.
- **How much may one supplier store?** We assume that suppliers are trusted not to fill the server.
  Each may use about 1 GB of memory, and nothing is ever deleted. On a server with less than that to
  spare for each, one can leave its competitors with 507s, and can tell roughly how full the server
  was. The alternatives are lower quotas, or keeping declarations on disk, which is hard to undo.
- **Should a supplier at its quota still be able to correct a declaration?** We assume that none
  gets there. If one does, its last figures stay in every total until the quota is raised in the
  code.

## Rules that must always hold
1. A competitor can't learn my components or declarations, or even that they exist.
2. Only I can declare my components, and what I declared is never rewritten or lost.
3. A total is exact, however deep the nesting: every part counts as often as it's there.
4. Recycled share is weighted by mass, and is rounded once, for display.
5. Missing weight never passes for zero: a total that lacks a declaration says so.
6. A design always makes sense: all that it holds exists, nothing holds itself, and nothing holds a
   higher level than its own.

## Other rules
- A supplier's name and a component's code are 1 to 64 ASCII letters, digits, `-`, `_` or `.`, don't
  begin with `.`, and are case-sensitive. A component's or an assembly's `name` is up to 200 bytes.
- The server won't start if a supplier and a designer share a name or a token.
- A supplier gets 404 for anything under a competitor's name, and 403 for any assembly.
- A component has to be registered before it's declared or used, under a supplier who has a token.
  It's never deleted. If that supplier's token is revoked, it stays in designs but can't be renamed.
- Designers see every supplier's declarations, but can't make one.
- A declaration has 1 to 50 materials, each listed once. A material's name is free text. It's kept
  with its case folded, single spaces between its words, and no invisible or control characters, and
  then has to be 1 to 100 bytes. So "PET" is "pet", and "Weißblech" is "weissblech". Synonyms aren't
  merged, and nor are look-alike letters from different alphabets.
- A material weighs over 0 and up to 10,000,000 g, to six places, and its recycled percentage has up
  to four. A figure with more places is refused, and never rounded.
- Declaring the current figures again makes no new revision. A declaration can't be withdrawn.
- Each supplier may have 10,000 components and 100,000 revisions. More gets 409.
- A write that repeats its `Idempotency-Key` within a day isn't done again, and gets the first
  reply. If that was a component's or a declaration's of over 2,000 bytes, it gets 409
  `already_done`.
- An assembly has at least one line, and at most 200 of components and 200 of assemblies. A quantity
  is a whole number from 1 to 1,000,000,000. Lines for the same thing add up.
- A level needn't add packaging of its own, and can skip one, as when a pallet holds packs.
- Any designer can edit any assembly, and the last edit wins. Its level can't change, and it can't
  be deleted while another holds it.
- However many higher levels use an assembly, it can be edited. But if it's inside millions of lines
  of its own level, as in packs of packs, an edit may run out of time and get 422 `over_cpu`.
- If nothing in an assembly is declared, its `declared_so_far` has a null `recycled_percent`.
- A total that needs over 1 GiB of memory, or more time than a request has, is refused, and never
  approximated. 10,000 levels fit, and so do 500,000 different materials, but not always both at
  once.
