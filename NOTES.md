# Notes

## Open questions
None.

## Rules that must always hold
1. An attached accent's anchor lands exactly on the anchor that it's attached to, in whole units.
2. No character is built from itself, at any depth.
3. A frozen character's width never changes, however many others it's borrowed through.
4. No character is left out of date: its width, box and parts follow from what it's built from.
5. A review misses nothing: no character whose design or shape would change, and no move, new
   collision, missing anchor or sample line whose length would change.
6. Only a maintainer changes a font, and an accepted change does just what its review showed, once.
   That holds whatever happens while it's being worked out, as do rules 3 and 12. So a review from
   before an amendment can't be used to accept it.
7. A contributor can't tell what another has proposed, or how it was decided, until it changes a
   font.
8. An account has one token at a time. A replaced one begins no more changes, even by a request
   that was already being sent.
9. One contributor's costly requests don't stall everyone else's.
10. Among the characters that a proposal keeps, its review reports a move in exactly those whose
    outlines' boxes would differ, however deep the cause.
11. Nobody but the admin can gain a second maintainer's account. So once the admin has replaced a
    maintainer's token, no token that the maintainer could obtain under these rules changes a font.
12. A sealed document keeps its line breaks for good, whatever is accepted, in whatever order, and
    however its widths are borrowed.
13. A review lists exactly the paragraphs that would reflow.
14. A paragraph's lines lose and repeat nothing, apart from the spaces at breaks and unprinted soft
    hyphens.
15. After an amendment, the proposal and its reviews show just the new edits.
16. Nobody but its author can amend a proposal, and a refused amendment changes nothing.
17. Within the limits, no contributor's requests make another account's review or acceptance fail
    with a server error, and neither does the font's size.
18. Once the admin has replaced a maintainer's token, no token that the maintainer had issued under
    these rules begins another change.

## Other rules
- A missing anchor blocks acceptance, though it can be proposed and reviewed. A collision doesn't,
  since a cedilla overlaps its letter on purpose.
- Borrowing a width counts toward a cycle, so `A` can't borrow from an `Aacute` that has it as a
  part.
- A character inherits its parts' anchors, apart from the one that each is attached by. Its own
  anchor wins over a part's, and a later part's over an earlier one's, so accents stack.
- A part that can't be attached adds no outline or anchor, and nor does what's attached to it.
- Two outlines in one character collide if their boxes share some area. Touching isn't colliding,
  and neighbors in a line aren't compared.
- A collision is new unless the same two characters' outlines already overlapped in just the same
  area, in either order.
- A line is measured a code point at a time, with no kerning, ligatures or normalization.
- A new sample may only use characters that the font has. If one is later removed, the line's length
  is null, and the review of that removal lists the line.
- Freezing is for good, even if it was a mistake.
- Freezing doesn't fix a character's outline, anchors or parts. Its lenders may change too, if its
  own width comes out the same.
- A frozen character with no `typed_as` may be given one, which is then permanent. No old document
  could have used it.
- A proposal's edits apply in order, and are judged by the font that they leave. One that has come
  to be refused stays open, and can be amended, rejected or withdrawn.
- Every amendment raises the proposal's version, even if its edits are the same as before.
- An amendment gets 404 or 409 `not_open` before its title and edits are judged, even for a 400.
- Accepting gets `stale_revision` before `stale_version`.
- Rejecting gets 400 for a null `version` or an unknown field, as accepting does, so a slip can't
  close a version unseen. 404 and 409 `not_open` come before that too.
- Accepting, freezing, sealing, and adding or removing a sample or a document each raise the font's
  revision.
- Sealing a document again succeeds and raises the revision, as freezing a character again does.
- A document that isn't the font's gets 404 before a stale revision or a refused change gets 409.
- A paragraph needs the font's space even if all of its spaces fall at breaks, and the hyphen even
  if none of its soft hyphens is printed. A character that's typed as U+00AD is never used in one.
- An overfull line may grow, or come to fit, without a reflow. Once it fits, a change that makes it
  overfull again is a reflow.
- If proposing, amending or accepting loses the database, a retry under the same `idempotency-key`
  may get 503 for some seconds after it's back.
- A maintainer may accept their own proposal.
- Proposals are numbered in order, though that lets a contributor count others'.
- Writes have no rate limit, since contributors are invited and can be locked out.
- A width isn't negative. A name is 1 to 63 ASCII letters, digits, dots, dashes or underscores, and
  not all dots. Case matters.
