# Notes

## Open questions
- **Does "at any depth" mean more than pack, case and pallet?** We assume that it may. An assembly
  can hold others of its own level (a multipack, an inner case) or of a lower one, to any depth.
- **May a supplier see any totals?** We assume not. A total mixes suppliers, so a supplier could
  subtract its own figures and learn a competitor's. Assemblies are for designers alone.
- **Should a design be able to stay on an old declaration?** We assume not. A revision reaches every
  design at once. Earlier revisions are kept, and a total says which ones it used.

## Rules that must always hold
1. A competitor can't learn my components or declarations, or even that they exist.
2. Only I can declare my components, and what I declared is never rewritten or lost.
3. A total is exact, however deep the nesting: every part counts as often as it's there.
4. Recycled share is weighted by mass, and is rounded once, for display.
5. Missing weight never passes for zero: a total that lacks a declaration says so.
6. A design always makes sense: all that it holds exists, nothing holds itself, and nothing holds a
   higher level than its own.
