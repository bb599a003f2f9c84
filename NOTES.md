# Notes

## Open questions
- **May a change that leaves an anchor missing be accepted?** The spec has maintainers see missing
  anchors, and also says that attached anchors coincide. Here it can be proposed and reviewed, but
  not accepted. A collision is only shown, since a cedilla overlaps its letter on purpose.
- **Can a character be unfrozen?** The spec doesn't say. Here it can't, as that would be a way
  around the promise. So a character that's frozen by mistake stays frozen.
- **Does borrowing a width count as being built from a character?** Here it does, so `A` can't
  borrow its width from an `Aacute` that has `A` as a part.

## Rules that must always hold
1. An attached accent's anchor lands exactly on the anchor that it's attached to, in whole units.
2. No character is built from itself, at any depth.
3. A frozen character's width never changes, however many others it's borrowed through.
4. No character is left out of date: its width, box and parts follow from what it's built from.
5. A review misses nothing: no changed character, new collision, missing anchor or sample line
   whose length would change.
6. Only a maintainer changes a font, and an accepted change does just what its review showed, once.
