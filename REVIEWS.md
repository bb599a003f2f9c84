# Reviews

## 2027-01-08, at 1c53a4f (after amendments)
One bug, on the largest font only. No wrong answer, lost data or panic was seen.

### Bug: a contributor's small proposals to another font make accepting fail with 503
**Input.** On an empty database, with one server on four cores:
1. Fill font 1 as slow/largest.py does, up to its line `last = CHARACTERS - 1`, and seal its 100
   documents. Add a second, empty font, and a contributor.
2. As the admin, propose one edit to font 1: a `set_outline` of its first character.
3. As the contributor, send this to `POST /fonts/2/proposals` every 2 s:
   `{"title": "t", "edits": [{"character": "b", "change": {"add": {"width": {"units": 1}}}}]}`
4. Meanwhile, accept the admin's proposal at font 1's current revision.

**The right answer** is 200, in about the 2 s that it takes alone. The requests share no font,
proposal or account, and all are within the limits. NOTES.md's rule 9 says that even a contributor's
costly requests don't stall others', and README.md says that accepting doesn't wait for a turn.

**What it did.** Two of three tries got 503 `it can't be done now`, after 19 s and 20 s, and the
third took 17 s. With a proposal every 0.5 s, four of six tries got 503, on two fresh databases. The
failed ones stayed open. The log says "A transaction conflicted with others on every try".

Amending in place of step 3 once made it take 10 s, but never failed. On a font of 1,000 characters
and 100 full sealed documents, accepting went from 0.4 s to at most 2.6 s, and never failed. That
slowing only showed once Postgres had analyzed the tables.

### For the owner to decide
README.md or NOTES.md names each of these gaps. Each was tried, and could hurt a user.
- **An amendment can be rejected unseen.** A maintainer reviews version 0, the author amends, and
  rejecting then closes version 1 for good. Sending `{"version": 0}` doesn't help: it gets 204 too.
  Should rejecting check a version when it's given one?
- **An amendment with an `idempotency-key` keeps about its own size for a day.** Fifty amendments of
  one proposal, of 0.9 MB each, grew the database by 54 MB in 10 s, against 7 MB without keys. The
  limit of 100 open proposals doesn't bound that, so one contributor could fill the disk. README.md
  says only that a write "keeps a row". Should amendments have a rate limit?
- **An older build that's left running accepts edits that nobody reviewed.** With 3705ac9 still
  serving, a's width was reviewed as 101, amended to 999 through the new build, and accepted through
  the old one with just `{revision}`. It became 999. Only README.md's warning guards against this,
  so a rolling upgrade isn't safe. Should the database refuse it?
- **A sealed document's overfull line can grow without any warning.** With "aa" sealed at measure
  199, setting a's width from 100 to 1,000,000 was accepted, and the review's `documents` was empty.
  The last ticket says that such a line may grow. Should a review at least mention it?

### What else was tried, in the built program
- 9,600 random proposals and amendments on 120 fonts, against a model written from README.md:
  refusals, widths, anchors, moves, collisions, samples, line breaks, freezing, sealing, accepting.
- Odd titles and `typed_as` (NUL, lone surrogates, U+00AD), malformed edits, and odd ids and pages.
- Proposals of up to 2 MiB in seven shapes, such as a chain 9,991 deep, each amended, read,
  reviewed, rejected and accepted. Also 100 sealed documents of 50,000 four-byte code points.
- Amending as a stranger, with a repeated or reused key, with a slow body, and with a token that was
  replaced meanwhile.
- 300 races of amending against accepting on two servers, four kills in the midst of amendments, and
  a database from the build before amendments.
