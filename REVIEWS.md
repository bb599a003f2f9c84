# Reviews

## 2027-01-08, at 926af0e (a second look, with the same code)
One more bug, again on the largest font only. The bug in the review below is still open. No wrong
answer, lost data or panic was seen.

### Bug: with 100 long sealed documents, accepting fails with 503, even on an idle server
**Input.** On an empty database, with one server on four cores:
1. Add the 10,000 characters of slow/largest.py's `design`, but with 1,000 as the first one's width.
2. Add and seal 100 documents at measure 1. Each is one paragraph of 25,000 letters joined by soft
   hyphens, drawn at random from the whole font: `letter(random.randrange(3, 10_000))`. The
   documents of slow/largest.py use only 270 different letters.
3. As the admin, propose a `set_outline` of the first character. Its review gets 200, with no
   `documents` and no missing anchors.
4. Accept it at the font's current revision. Repeat steps 3 and 4 a few dozen times.

**The right answer** is 200 each time. The font is within README.md's limits, no width changes, and
nothing else writes. Reviews by others shouldn't matter either, by NOTES.md's rule 9.

**What it did.** It got 503 `it can't be done now` after about 4 s, in 4 of 25 tries with no other
request running. While one contributor kept reading a review of that font it was 3 of 10, and the
same with four. The log says "the transaction was idle for too long between statements, and was
rolled back", so it isn't the conflict that the review below found. The failed proposals stayed open.

It depends on the machine's speed at the time: one run of 15 had no failure, and the next had 4 in
10. So a slower machine may never be able to change such a font, whose documents can't be deleted.

It doesn't need the soft hyphens or the tiny measure. With paragraphs of 50,000 random letters at a
measure of a billion, it failed in 1 of 30 tries alone, 6 of 18 beside one reviewer, and 4 of 8
beside four. With 10,000 characters that have only widths it took up to 2.9 s, and never failed in
24 tries. With 1,000 of those it took 0.5 s.

### For the owner to decide
README.md or NOTES.md touches on each of these. Each was tried, and could hurt a user.
- **A maintainer who is locked out can still rewrite or withdraw contributors' proposals.** A
  maintainer added a contributor and kept the token, and the admin then replaced the maintainer's
  own. The kept token amended the contributor's width from 101 to 999, under the contributor's name,
  and then withdrew the proposal. README.md says only that such tokens can't change a font, and no
  route shows who issued one. Should locking out a maintainer end the tokens that they issued?
- **One contributor's waiting proposals can use up the server's memory.** Keeping 600 proposals of
  2 MB in flight took it to 5.7 GB. With `STET_MEMORY=2G` and 300, the admin's review of the largest
  font got 503 `low on memory` in all 7 tries, and 200 before and after. Small requests still worked,
  and the server stayed up. README.md says to lock out whoever floods it, but rule 9 promises more.
  Should an account have a limit on its requests in flight?
- **A frozen character with no `typed_as` can be given one, which is then permanent.** Freeze such a
  `b`, and propose removing it and adding it again, typed as x. That's accepted, and undoing it gets
  409 `frozen_retyped`. The claim and the tests' model allow this on purpose, and no line's length
  changes. But README.md says that a frozen character keeps "how it's typed". Which should change?

### What else was tried, in the built program
- Names such as `.notdef`, `..a`, `007` and `null`, in paths and in pages of one, and one list's
  `next` given to another. Misspelled and repeated fields, fractions, and NUL in names and titles.
- Freezing no characters, the same one twice, and 250,000 names.
- Idempotency keys across accounts, fonts and routes, after acceptance, and after a lockout.
- 40 contributors proposing at once, 32 writers of samples, accounts or tokens, and 200 five-way
  races of accepting, rejecting, sealing, freezing and deleting a document. Accepting won none.
- One contributor with 3,000 costly reads in flight, or 400 large replies left unread. Others'
  small requests didn't wait.
- Cutting the database's connections 110 times during 1,440 retried writes: each was saved once.
- Four servers starting at once on an empty database, a new `ADMIN_TOKEN`, and a restart of Postgres
  under a running server. That recovered, though `/healthz` gave 200 while Postgres was down.

## 2027-01-08, at 1c53a4f (after amendments)
One bug, on the largest font only. No wrong answer, lost data or panic was seen.

### Bug: a contributor's small proposals to another font make accepting fail with 503
**Input.** On an empty database, with one server on four cores:
1. Fill font 1 as slow/largest.py does, up to its line `last = CHARACTERS - 1`, and seal its 100
   documents. Add a second, empty font, and a contributor.
2. As the admin, propose one edit to font 1: a `set_outline` of its first character.
3. As the contributor, send this to `POST /fonts/2/proposals` every 2 s:
   `{"title": "t", "edits": [{"character": "b", "change": {"add": {"width": {"units": 1}}}}]}`
4. Meanwhile, accept the admin's proposal at font 1's current revision.

**The right answer** is 200, in about the 2 s that it takes alone. The requests share no font,
proposal or account, and all are within the limits. NOTES.md's rule 9 says that even a contributor's
costly requests don't stall others', and README.md says that accepting doesn't wait for a turn.

**What it did.** Two of three tries got 503 `it can't be done now`, after 19 s and 20 s, and the
third took 17 s. With a proposal every 0.5 s, four of six tries got 503, on two fresh databases. The
failed ones stayed open. The log says "A transaction conflicted with others on every try".

Amending in place of step 3 once made it take 10 s, but never failed. On a font of 1,000 characters
and 100 full sealed documents, accepting went from 0.4 s to at most 2.6 s, and never failed. That
slowing only showed once Postgres had analyzed the tables.

### For the owner to decide
README.md or NOTES.md names each of these gaps. Each was tried, and could hurt a user.
- **An amendment can be rejected unseen.** A maintainer reviews version 0, the author amends, and
  rejecting then closes version 1 for good. Sending `{"version": 0}` doesn't help: it gets 204 too.
  Should rejecting check a version when it's given one?
- **An amendment with an `idempotency-key` keeps about its own size for a day.** Fifty amendments of
  one proposal, of 0.9 MB each, grew the database by 54 MB in 10 s, against 7 MB without keys. The
  limit of 100 open proposals doesn't bound that, so one contributor could fill the disk. README.md
  says only that a write "keeps a row". Should amendments have a rate limit?
- **An older build that's left running accepts edits that nobody reviewed.** With 3705ac9 still
  serving, a's width was reviewed as 101, amended to 999 through the new build, and accepted through
  the old one with just `{revision}`. It became 999. Only README.md's warning guards against this,
  so a rolling upgrade isn't safe. Should the database refuse it?
- **A sealed document's overfull line can grow without any warning.** With "aa" sealed at measure
  199, setting a's width from 100 to 1,000,000 was accepted, and the review's `documents` was empty.
  The last ticket says that such a line may grow. Should a review at least mention it?

### What else was tried, in the built program
- 9,600 random proposals and amendments on 120 fonts, against a model written from README.md:
  refusals, widths, anchors, moves, collisions, samples, line breaks, freezing, sealing, accepting.
- Odd titles and `typed_as` (NUL, lone surrogates, U+00AD), malformed edits, and odd ids and pages.
- Proposals of up to 2 MiB in seven shapes, such as a chain 9,991 deep, each amended, read,
  reviewed, rejected and accepted. Also 100 sealed documents of 50,000 four-byte code points.
- Amending as a stranger, with a repeated or reused key, with a slow body, and with a token that was
  replaced meanwhile.
- 300 races of amending against accepting on two servers, four kills in the midst of amendments, and
  a database from the build before amendments.
