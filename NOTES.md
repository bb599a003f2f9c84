# Notes

## Rules that must always hold
1. An attached accent's anchor lands exactly on the anchor that it's attached to, in whole units.
2. No character is built from itself, at any depth.
3. A frozen character's width never changes, however many others it's borrowed through.
4. A sealed document keeps its line breaks for good, whatever is accepted, in whatever order, and
   however its widths are borrowed.
5. No character is left out of date: its width, box and parts follow from what it's built from.
6. A paragraph's lines lose and repeat nothing, apart from the spaces at breaks and unprinted soft
   hyphens.
7. A review misses nothing: no character whose design or shape would change, and no move, new
   collision, missing anchor or sample whose length would change. It lists exactly the paragraphs
   that would reflow. Among the characters that the proposal keeps, it reports a move in exactly
   those whose outlines' boxes would differ, however deep the cause.
8. Only a maintainer changes a font, and an accepted change does just what its review showed, once.
   That holds whatever happens while it's being worked out, as do rules 3 and 4. So a review from
   before an amendment can't be used to accept it.
9. Nobody but its author can amend a proposal, and a refused amendment changes nothing. After an
   amendment, the proposal and its reviews show just the new edits.
10. A contributor can't tell what another has proposed, or how it was decided, until it changes a
    font.
11. An account has one token at a time, and a replaced one begins no more changes, even by a request
    that was already being sent. Nobody but the admin can gain a second maintainer's account. Once
    the admin has replaced a maintainer's token, no token that the maintainer could obtain under
    these rules changes a font, and none that they had issued under them begins another change.
12. One contributor's costly requests don't stall everyone else's. Within the limits, no
    contributor's requests make another account's review or acceptance fail with a server error, and
    neither does the font's size.

## Other rules
- A character inherits its parts' anchors, apart from the one that each is attached by. Its own
  anchor wins over a part's, and a later part's over an earlier one's, so accents stack.
- A part that can't be attached adds no outline or anchor, and nor does what's attached to it.
- Two outlines in one character collide if their boxes share some area. Touching isn't colliding,
  and neighbors in a line aren't compared.
- A collision is new unless the same two characters' outlines already overlapped in just the same
  area, in either order.
- A collision doesn't block acceptance, since a cedilla overlaps its letter on purpose.
- Text is measured a code point at a time, with no kerning, ligatures or normalization.
- A new sample may only use characters that the font has. If one is later removed, the sample's
  length is null, and the review of that removal lists the sample.
- Freezing doesn't fix a character's outline, anchors or parts. Its lenders may change too, if its
  own width comes out the same.
- A frozen character with no `typed_as` may be given one, which is then permanent. No old document
  could have used it.
- A proposal's edits apply in order, and are judged by the font that they leave. One that has come
  to be refused stays open, and can be amended, rejected or withdrawn.
- An amendment gets 404 or 409 `not_open` before its title and edits are judged, even for a 400.
- Accepting gets `stale_revision` before `stale_version`.
- Rejecting gets 400 for a null `version` or an unknown field, as accepting does, so a slip can't
  close a version unseen. 404 and 409 `not_open` come before that too.
- Sealing a document again succeeds and raises the revision, as freezing a character again does.
- A document that isn't the font's gets 404 before a stale revision or a refused change gets 409.
- A paragraph needs the font's space even if all of its spaces fall at breaks, and the hyphen even
  if none of its soft hyphens is printed. A character that's typed as U+00AD is never used in one.
- If proposing, amending or accepting loses the database, a retry under the same `idempotency-key`
  may get 503 for some seconds after it's back.
- A maintainer may accept their own proposal.
- Proposals are numbered in order, though that lets a contributor count others'.
- A width isn't negative. A name is 1 to 63 ASCII letters, digits, dots, dashes or underscores, and
  not all dots. Case matters.
