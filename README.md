# Letters Built From Letters

An HTTP service on Postgres for maintaining fonts whose characters are built from other characters.
Contributors propose edits, and the service works out every dependent character again. Maintainers
see the moved accents, collisions, missing anchors, changed sample lines and reflowed paragraphs,
and then decide.

## Running it
Build it with `stet build`. With `DATABASE_URL` naming an empty database on Postgres 14 or later:

    export ADMIN_TOKEN=$(openssl rand -hex 16)    # signs in the admin, the first maintainer
    tmp/main &                                    # HOST and PORT default to 127.0.0.1 and 8080

Once it's listening, load a small font, and see what a wider A with a lower anchor would do:

    api() { route=$1; shift; curl -s "127.0.0.1:8080$route" -H "Authorization: Bearer $ADMIN_TOKEN" "$@"; }
    api /fonts --json '{"name": "Roman"}'
    api /fonts/1/proposals --json '{"title": "First letters", "edits": [
      {"character": "A", "change": {"add": {"typed_as": "A", "width": {"units": 600},
        "outline": {"left": 10, "bottom": 0, "right": 590, "top": 700},
        "anchors": {"top": {"x": 300, "y": 700}}}}},
      {"character": "acute", "change": {"add": {"width": {"units": 0},
        "outline": {"left": 20, "bottom": 530, "right": 160, "top": 680},
        "anchors": {"_top": {"x": 55, "y": 500}}}}},
      {"character": "Aacute", "change": {"add": {"typed_as": "Á", "width": {"from": "A"}, "parts": [
        {"character": "A"},
        {"character": "acute", "place": {"attach": {"anchor": "_top", "to_part": 0, "to_anchor": "top"}}}]}}}]}'
    api /proposals/1/accept --json '{"revision": 0}'
    api /fonts/1/samples --json '{"text": "ÁA"}'
    api /fonts/1/proposals --json '{"title": "Wider A", "edits": [
      {"character": "A", "change": {"set_width": {"units": 610}}},
      {"character": "A", "change": {"set_anchors": {"top": {"x": 305, "y": 660}}}}]}'
    api /proposals/2/review     # the acute moves into the A, and "ÁA" grows from 1200 to 1220
    api /fonts/1/freeze --json '{"revision": 2, "characters": ["Aacute"]}'
    api /proposals/2/accept --json '{"revision": 3}'    # 409 frozen_width

**To upgrade,** stop every older build before you start this one. They may ignore seals, versions or
lockouts, and don't take the same locks. One won't start on a database that this build has opened,
but nothing stops one that's still running.

## Routes
Every route but `/healthz` needs a bearer token. Lists and reviews take `limit` (up to 100) and
`after`, which is the last page's `next`.

| Route | Who | What it does |
|-|-|-|
| `GET /accounts` | maintainer | Shows each account's `id`, `name` and `role`, in order of id |
| `POST /accounts` | maintainer | Adds `{name, role}`, a `contributor` or, for the admin, a `maintainer` |
| `POST /accounts/:id/token` | maintainer | Issues a token, and ends the last one. Account 1 has only `ADMIN_TOKEN`, and gets 409 |
| `POST /fonts` | maintainer | Adds an empty font, `{name}` |
| `GET /fonts`, `/fonts/:id` | anyone | Shows names and revisions |
| `GET /fonts/:id/characters`, `…/:name` | anyone | Shows designs, their worked-out shapes, and collisions |
| `POST /fonts/:id/freeze` | maintainer | Freezes `{revision, characters}`, for good |
| `GET /fonts/:id/samples` | anyone | Shows sample lines and their lengths |
| `POST /fonts/:id/samples`, `DELETE …/:id` | maintainer | Adds `{text}`, or removes a line |
| `GET /fonts/:id/documents`, `…/:document` | anyone | Lists documents, or shows one's paragraphs and their lines |
| `POST /fonts/:id/documents`, `DELETE …/:document` | maintainer | Adds `{title, measure, paragraphs}`, or removes one that isn't sealed |
| `POST /fonts/:id/documents/:document/seal` | maintainer | Seals it at `{revision}`, for good |
| `POST /fonts/:id/proposals` | anyone | Proposes `{title, edits}` |
| `GET /fonts/:id/proposals?status=`, `/proposals/:id` | author, maintainer | Shows `open`, `accepted` and `rejected` proposals |
| `PUT /proposals/:id` | author | Replaces an open proposal's `{title, edits}`, and shows it as `GET` does |
| `DELETE /proposals/:id` | author | Withdraws an open proposal |
| `GET /proposals/:id/review` | author, maintainer | Shows what it would do to the font as it is now |
| `GET /proposals/:id/review/documents/:document` | author, maintainer | Shows each paragraph that would reflow: its `position`, and its lines `before` and `after` |
| `POST /proposals/:id/accept` | maintainer | Applies it, if the font and the proposal are still at the review's `{revision, version}` |
| `POST /proposals/:id/reject` | maintainer | Closes it, if it's still at `{version}`, which may be left out |

**Only the admin,** account 1, may add a maintainer or issue another maintainer's token. Any other
maintainer gets 403 `admin_only`, but may replace their own token, and any contributor's.

**To lock someone out,** replace their token, and discard the new one. When the admin does that to
a maintainer, each contributor's token that the maintainer issued ends too, and gets 401. Those
contributors keep their accounts and proposals, and can be issued new tokens. A maintainer who
replaces their own token ends no others, and nor does changing `ADMIN_TOKEN`.

Tokens from a build that didn't record issuers work until they're replaced, even if their issuer is
locked out. Still earlier builds let any maintainer add maintainers and take their tokens. So on a
database from one of those, look through `GET /accounts`, and replace each token that you can't
vouch for.

**An amendment** is judged as a new proposal would be, whatever the old edits were, and isn't
counted toward its author's 100. The proposal keeps its id and its place, and the font its revision.
Anyone but the author gets 404, and a proposal that has been decided gets 409 `not_open`.

**A proposal's `version`** starts at 0, and each amendment raises it by one. The proposal, each page
of its review and its reviews of documents all show it. To accept, send the review's `revision` and
`version`. If the proposal has been amended since, that gets 409 `stale_version`, so an author can't
swap the edits under a maintainer. A `version` of 0 may be left out. Rejecting also gets
`stale_version` if it names another version, after any 404 or 409 `not_open`. But with no body or no
`version` it closes any version, and it ignores a `revision`.

**An edit's `change`** is `"remove"`, or an object with one of `add` (a design), `set_width`,
`set_outline` (a box or null), `set_anchors`, `remove_anchor` (a name) or `set_parts`.

**A part's `place`** is `{"at": {x, y}}`, which defaults to the origin, or `attach`. That puts its
`anchor` on `to_anchor` of the earlier part `to_part`, or with no `to_part`, on the character's own.

**A review** names the characters that are `changed`, and those `with_moves`, `with_new_collisions`
and `with_missing_anchors`. `samples` has each line whose length would change. `details`, the only
part that's paged, has each changed character's findings, its shape `before` and `after`, and its
`design_before` and `design_after`. A character is changed if its shape or its design is.

**An outline moves** in a character if some box there gains or loses a copy of it. That's the box
where it's finally drawn, at any depth, and a character's own outline counts too. The order of parts
doesn't matter. Boxes can't tell a redrawn outline from a shifted one, so a resized outline counts
as moved. A character that's only added or only removed has no moves, but keeps its other findings.
Each of a character's `moves` has the outline's `character`, its copies' offsets `before` and
`after`, and their `boxes_before` and `boxes_after`, in the same order.

**A document's lines are filled one at a time, without stretching spaces,** so they may differ from
those of a typesetter that weighs the whole paragraph. Widths are as for samples, but a soft hyphen
(U+00AD) takes no room and isn't printed. A line may end:
- before a run of spaces (U+0020), which then belongs to neither line;
- after a hyphen (U+002D) or soft hyphen that's between two characters, neither of them a space,
  hyphen or soft hyphen. A soft hyphen there is printed and measured as a hyphen;
- at the paragraph's end.

Each line runs to the last such place where its length is at most the `measure`. If there's none, it
ends at the first, and is overfull. It has its `start` (in code points, from 0), printed `text`,
`length` and `is_overfull`. While the font lacks one of a paragraph's characters, or the hyphen for
a soft one, its `lines` is null, and adding or sealing its document gets 409 `not_in_font`.

**A paragraph reflows** if its lines' starts would differ, a line would become overfull, or its
`lines` would become null or stop being null. A review's `documents` has each document with such a
paragraph: its `id`, `title`, `is_sealed`, the positions of those `paragraphs`, and its counts
`lines_before` and `lines_after`, which are null if any paragraph's `lines` is. A line that's
already overfull may grow, even in a sealed document, and a review doesn't mention that.

**A sealed document** can't be deleted, and a change that would reflow it can be proposed and
reviewed, but not accepted. Both get 409 `sealed_document`, and accepting names all such `documents`
if nothing else refuses the change. Sealing freezes no character.

**A refused change** gets 409, with a `code` and the `characters` at fault, when it's proposed,
amended, reviewed or accepted: `cycle`, `frozen_width`, `frozen_removed`, `frozen_retyped`,
`already_exists`, `unknown_character`, `unknown_anchor`, `unknown_source`, `typed_alike`,
`out_of_range` or `too_large`. Only accepting gives `missing_anchor`.

**Limits.** A font has up to 10,000 characters, 2,000 samples of 500 characters, and 100 documents.
A document has a title of 200 characters, a measure of 1 to a billion units, and 1 to 1,000
paragraphs with 50,000 code points in all, in a request of 1 MiB. No paragraph is empty, or begins
or ends with a space. A character has 16 parts, and 32 outlines and 32 anchors once expanded.
Positions are within a billion units. An author has 100 open proposals of 2 MiB.

A request works out the whole font, so with every limit reached at once a review takes about 4 s and
500 MB. So proposing, amending, and reading characters, samples, a document, a proposal or a review,
take turns: each server runs four at once, and one for each account. One that has waited 15 s gets
429 `busy`. Accepting works out the font too, but goes ahead of those that are waiting, and isn't
held to the 15 s. It then saves the result in a transaction of its own, if the font's revision and
the proposal's version are still the same. Sealing, and adding a sample or a document, need only the
font's widths, and take no turn. A request that works out a font is given up to 5 minutes.

**An account may have 16 requests in flight** on each server. Any more get 429, and change nothing.
Those that were sent with a token that has since been replaced are counted apart.

Give a server at least 2 GB of memory for the largest fonts. Its limit is `STET_MEMORY`, or else the
container's or the machine's. If that's under 3.6 GB, it runs one turn or acceptance for each
900 MB, but at least two, and the others wait.

Writes have no rate limit, and each that has an `idempotency-key` keeps a row for a day. An
amendment's is about as large as the amendment. So lock out anyone who floods the service.

## What's proved, and what isn't
src/core/rules.stet and src/core/line_rules.stet have the definitions that the claims use.
Each rule below is about the fonts, proposals, samples, documents and accounts as they were read
from the database. Reading and saving the right ones is only tested.

**Proved, for every font that the service works out:**
- An attached part's anchor lands exactly on its target. It's left unplaced just when that anchor or
  its target is missing. The character then has a missing anchor listed, and can't be saved.
- A character has just its own outline and those of its placed parts, moved by their offsets. At any
  depth, an outline's box is the one that was designed, at the position that's shown.
- Each anchor is the character's own, or else is where the last part that offers it puts it.
- No character is built from itself, through any chain of parts and borrowed widths.
- A width is the character's own or exactly its lender's. A box is the smallest around its outlines.
  A line's length is the sum of its widths.

**Proved of setting a paragraph:**
- It has lines just when the font has the characters that it needs.
- Each line ends where the rule above says, has the length of what it prints, and is overfull just
  when that's over the measure.
- The lines go through the paragraph in order, and leave out only the spaces at breaks. Each prints
  just its own characters, without soft hyphens, and adds a hyphen if it breaks at one.

**Proved of a review's reply,** on every page:
- It's worked out from just the proposal's edits, and shows the proposal's version. The same goes
  for a document's own review.
- It names exactly the characters whose design or shape would change, and exactly those with a move,
  a new collision or a missing anchor. Their details have just those findings, and following `next`
  skips no changed character.
- In a kept character with no move, no outline comes to a box or leaves one. A character that draws
  the same outlines in the same boxes has no move.
- It has just the samples whose length would change, with both lengths.
- It has just the documents with a paragraph that would reflow, and exactly those paragraphs. A
  document's own review has the same ones, each with its lines before and after.

**Proved of accepting:**
- It works out the new font only if the request names the font's revision and the proposal's
  version, and looks at both again just before saving. That every change raises one of those, so
  that an old review can't be used, is only tested.
- It works out the new font as a review does, from the proposal's own edits and font, and hands that
  on to be saved. A design that no edit names stays as it was. Picking out the rows that differ is
  only tested.
- The new font keeps every frozen character, its width, and its `typed_as` if it has one. So a line
  of frozen characters keeps its length. That proposing, amending and reviewing also refuse a change
  to those is only tested.
- In the new font, each sealed document's lines start where they did, and none that fitted is
  overfull. A paragraph that had lines still has them.

**Proved of amending:**
- Its check passes edits only if a review of them, on the proposal's own font, wouldn't be refused.
- Just before saving, it looks again that the proposal is open.

That only the author can amend, that what's saved is what they sent, and that a refused amendment
changes nothing are only tested.

**Proved of the checks on accounts:**
- The check for adding one passes just if it's a contributor's, or the caller is the admin.
- The check for issuing a token passes only for the admin, for the caller's own account, or for a
  contributor's.

**Proved of every route:** it loads a whole font, or compares all of its documents, only in a kind
of snapshot that the database doesn't end after 3 s without a statement. That the other transactions
are quick enough is only tested.

**Where the proofs stop.**
- They don't cover SQL, so freezing and sealing are only tested, like all other saving and locking.
- They don't cover reading a request or sending a reply. Only a review's reply has its contents
  proved, so the routes that show characters, samples, documents and proposals are only tested.
- They say which outlines, findings, documents and paragraphs a list has, but not how many times or
  in what order.
- They don't say that a request succeeds, so they'd allow a sound edit to be refused.
- They say that an edit changes no other character's design, but not what it does to its own.

**Checked as it runs:** that characters are worked out once each, after their sources. The database
refuses to thaw, rename, move or delete a frozen character, to unseal, move or delete a sealed
document or change its measure or paragraphs, to move a proposal, lower its version or change its
edits without raising that, and to update a proposal that has been decided.

**Only tested:**
- Against a plain model, on random fonts (src/core/model.tests): the order and number of outlines
  and collisions, and that a sound font isn't refused.
- Against a plain model, on random histories of two fonts in the server (src/scenes/history.tests): widths,
  freezing, samples, revisions, which edits are refused, and that neither font affects the other.
  For amendments: that a proposal and its reviews then have just the new edits, and a new version.
  For documents: the lines that are shown, a review's counts of lines, which documents a refusal
  names, and that a sealed one keeps its first breaks through the whole history.
- By examples: that an edit does what it says, a review of 2,000 samples, 1,200 frozen characters,
  a document's limits, the order of refusals, who may use each route, the list of accounts, replaced
  tokens, races, crashes and retries. Also who may amend, what a refused amendment leaves, and that
  an older database's proposals can be amended.
- By random requests and races: that a maintainer who is locked out has no token that works, and
  that no other token ends. By trying each route: that only the admin adds or changes another
  maintainer's account.
- By examples and races: that rejecting checks a version, that an acceptance comes wholly before or
  after another change, and the limit on requests in flight.
- By playing a scene with and without a secret: that no reply tells a contributor what another has
  proposed, or that it was rejected.
- In the built program: test/two_servers.py races two copies, test/flood_of_reads.py and
  test/flood_of_writes.py flood one with costly requests, and slow/largest.py fills every limit.
  slow/long_documents.py and slow/accepting_under_load.py review and accept on the largest fonts,
  beside other writes, and beside floods in 2 GB of memory.
