// A font's revision and a proposal's version count their changes, so that nobody decides on what
// they haven't seen.
import error
import json { Json }
import server/db { Tx }
import ./access { LockedFont }

pub data Revision is Json { revision: Int }

// A maintainer names the revision that they looked at, since the same request could do something
// else to a later one.
pub fn check_revision(current: Int, seen: Int) {
  if current != seen {
    fail error.conflict("The font is at revision {current}, so look again.", code: "stale_revision")
  }
}

// An amendment leaves the font's revision alone, so that can't tell that a review is out of date.
pub fn check_version(current: Int, seen: Int) {
  if current != seen {
    fail error.conflict(
      "The proposal is at version {current}, so review it again, and name that version.",
      code: "stale_version",
    )
  }
}

// Call this in each transaction that changes what a review of the font would show.
pub fn raise(edit tx: Tx, locked: LockedFont) -> Int {
  font = access.font_to_change(locked)
  error.found(tx.execute_one<Int>("update {font} set revision = revision + 1 returning revision"))
}
