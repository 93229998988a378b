# Reviews

## 2027-01-06, at dbdbe05

Two bugs, both on a server that has used half or more of its memory. I saw no wrong total or list, no
lost write, and no competitor's data in a reply.

### Bugs

**1. A server with many filed reports works until it's restarted, and then doesn't.**

Input:
1. Start an empty server with `STET_MEMORY=1G`.
2. Acme registers `c0` to `c9999`, and declares each `c{i}` as 10 g of `material {i % 100}`.
3. Dana makes 50 packs, each holding one each of 200 of them.
4. Dana drafts and files 350 reports, each shipping one of every pack.
5. Stop the server with SIGTERM, and start it with the same settings.

Right answer: the same replies as before the restart, since neither the data nor the limit changed.
README.md has the operator restart just to add or revoke a token, and says that a filed report keeps
its figures for good (rule 7 of NOTES.md).

What it did:

| Reports filed | Before the restart | After it |
|-|-|-|
| 200 | Reads and suppliers' writes work | They still do |
| 300 | Reads and suppliers' writes work | Registering and declaring get 507 |
| 350 | Reads and suppliers' writes work | Those get 507. A filed report's totals and `GET /materials` get 503, "the service is low on memory right now". `/healthz` still gets 200 |
| About 400 | Writes get 507, but filed totals can be read | It won't start: "the loaded data leaves no room to serve requests" |

Waiting two minutes or restarting again doesn't help. 720 reports with `STET_MEMORY=2G` go as 350 do
here. Nothing is lost, and it all works again with `STET_MEMORY=4G`. A server that was filled with
declarations instead came back from a restart in working order.

**2. Once memory is half full, a designer's retry doesn't get its first reply.**

Input: steps 1 to 4 above, but send each `POST /reports` and `POST /reports/:id/file` twice, with the
same `Idempotency-Key`. Each reply is about 3 KB.

Right answer: the first reply again. NOTES.md promises that for every write but a component's or a
declaration's of over 2,000 bytes.

What it did: from the 242nd report on, both retries got 409 `already_done`, though no write was
refused until the 371st. Nothing is done twice, but a client that lost the first reply isn't told its
new draft's id.

### For the owner to decide

README.md or NOTES.md names each of these gaps. I tried them, and they could hurt a user.
- **A supplier can't check a spelling against anyone else's.** A new supplier's `GET /materials` is
  empty, so it doesn't stop the ticket's "PE-LD" and "LDPE". This is NOTES.md's open question, and I
  agree that SPEC.md rules out showing it more.
- **Some spellings can't be corrected.** Once Bolt's token is revoked, its "pe-ld" stays in the list
  and in totals, and a draft that ships its undeclared component can't be filed. A supplier at 100,000
  revisions gets 409 for a correction, and even for a component's first declaration.
- **Names that look the same can be two rows.** "PE-LD" with a non-breaking hyphen (U+2011) is listed
  apart from the plain one, and so is "PET" in Cyrillic or full-width letters.
- **A designer can file figures that they never saw.** Dana read a draft's total of 10 g, Bolt revised
  its film, and her filing fixed 1,000 g for good, with no warning. Likewise, one designer's edit of
  an assembly silently replaces another's.
- **One caller can fill the server for everyone.** With `STET_MEMORY=512M`, about 48,000 of Acme's
  longest declarations, which is within its quota, left Bolt with 507s. Filed reports do the same, have
  no quota, and can't be removed.
- **A very long list of materials takes minutes to page through.** With 500,000 different 100-byte
  names, 200 to a page, it took 216 s, where paging through their 10,000 components took 2 s. With
  2,000 names it took 1.5 s. I don't count that as a bug, since a real catalog is like the second.
- **Filings that fail hold up writes too, and the waits add up.** Two filings of one oversized draft
  (10,000 levels of a billion each, over 10,000 materials) got 413 after 8 s and 19 s. A supplier's
  write waited 8 s. The wait that NOTES.md records as accepted is about a second.

### What else I tried, in the built server
- 6,000 random steps against a model of my own in exact fractions, with five kills and restarts:
  totals, levels, pins, deletions, filing, and each caller's pages of materials.
- Eight callers revising and filing at once, with the server killed five times. Each report was filed
  once, and all that was acknowledged was there afterward.
- Odd names, numbers, dates, cursors and paths, repeated writes, strangers, suppliers with names that
  are nearly alike, a revoked supplier, and both quotas at their limits.
- 40,000 components of 50 materials, 100 lists at once, 10,000 levels, and a filed report of 500,000
  materials across a restart.
- A data file that was halved, emptied, altered or removed, each of which stopped it starting. One
  with its last 300 bytes cut off started without those writes, and logged the cut. Replacing the file
  while it ran got writes a 503. A linked folder worked, and a second server on it was refused.

## 2027-01-07, at 3014019

I looked where the review above didn't, and found no new bug. The code hasn't changed since then, so
its two bugs are still open. I didn't run them again.

### For the owner to decide

README.md or NOTES.md names each of these gaps, and the review above lists none of them. I tried them,
and they could hurt a user.
- **A declaration on the wrong component can't be taken back.** Acme sent 1 g of PET for its
  undeclared pallet `base`, as a slip in the code would. Deleting that got 405, and an empty list 400,
  so it can't say "not known yet" again. Dana's draft, which had been refused as incomplete, then filed.
- **Packaging that a designer forgets passes for zero.** A pallet of 100 packs, with no component of
  its own, was complete and filed with 0 g at pallet level. NOTES.md allows that, but SPEC.md has "each
  level adding packaging of its own".
- **A filed report doesn't keep what was shipped.** Its shipments are only ids and quantities. Once
  Dana had edited and deleted the pallet, the report had neither its name nor its design. The totals
  and the components' counts are kept.
- **Registering a code that's taken renames that component.** Dana registered a "Cap" under the code
  of Acme's bottle, and got 200 in place of 201. Acme's name for it was gone, and the "Cap" had the
  bottle's declaration.
- **Turkish capitals make a second material.** "ALÜMİNYUM" and "Alüminyum" are stored as two names,
  and so are "KAĞIT" and "Kağıt", even within one declaration. That's Unicode's usual case folding.

Also, README.md says nothing of backups, though filed figures have to be shown years later. The server
logs at startup that it knows of none.

### What I tried, in the built server
- **Upgrades.** Data from the builds at 47df87d and bb9bfd7 opened with the same replies, and held
  assemblies were still protected. Names that the first of those stored with a zero-width or a double
  space are listed as stored. Both builds refused to start on data with a report, and lost none of it.
- **Interruptions.** Eight filings of 500,000 materials, cut off by a hang-up, SIGTERM or a kill, and
  then retried, each ended with the draft's totals. Eight kills while the journal was being rewritten
  lost nothing. A data file that couldn't grow got writes a 507, and they resumed once it could.
- **Retries.** A declaration that changed nothing, repeated after a later revision and a kill, didn't
  undo that revision. I also tried eight filings at once under one key, a draft of 2,000 shipments and
  2,000 pins, one key from two suppliers, and a designer's key after they became a supplier.
- **Load.** 40 totals at once, a supplier with 300 connections listing materials while others wrote
  and filed, and 23 refused filings in a row. Under limits of 128 MB to 1 GB, totals that didn't fit
  were refused, and the server stayed up.
- **Sizes.** Reports of 2,000 pallets over 120,000 assemblies, or over 2 million lines, totaled and
  filed in under a second. 10,000 levels, each with its own component, gave the exact weight. Pages of
  very large components, assemblies and reports left nothing out, nor did deleting rows while paging.
- **Input.** About 40,000 characters in a material's name, each in both cases and decomposed, with
  every stored name sent back unchanged. Exponents, overflowing figures and pins, repeated and misspelled
  fields, half-sent bodies, two tokens in one request, and malformed lists of tokens.
- **Privacy.** A supplier got the same status, headers and body for a competitor's component, an unused
  code and an unknown supplier, including by HEAD and OPTIONS and with bad input.
