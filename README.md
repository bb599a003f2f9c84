# Letters Built From Letters

This is an HTTP service, on Postgres, for people who maintain fonts and have promised that old
documents will keep their line breaks. Their fonts build many characters from others, as Á is built
from A and an accent. So a small edit to one letter can move accents on dozens more, or push a word
onto the next line of a document that was set years ago. The service shows all of that before an
edit takes effect, and refuses those that would break a promise.

## How it works
A character's **design** is what people write about it: its width, the box around its own outline,
its anchors, and the other characters that are its parts. It may borrow its width from another
character. From the designs, the service works out each character's *shape*, which is its width and
where everything in it lands.

An **anchor** is a named point on a character, such as the `top` of an A. An accent is attached by
putting one of its anchors exactly on one of the letter's, so it follows when that anchor moves.

A font also keeps texts to try edits on. A *sample* is a short text whose length is measured. A
*document* has paragraphs, which are broken into lines to fit a width called its measure. A
paragraph *reflows* if an edit changes where its lines break, or makes one too long.

A **proposal** is a list of edits to a font's designs. Any *contributor* can make one, and amend it
while it's open. It changes nothing until a *maintainer* accepts it. Its **review** shows what it
would do to the font as that is now: the accents that would move, the new collisions and missing
anchors, the samples whose lengths would change, and the paragraphs that would reflow.

A maintainer can make two promises, and neither can be undone. **Freezing** a character fixes its
width, even if that's borrowed through several others. **Sealing** a document fixes its line breaks,
and leaves widths free to change as long as it doesn't reflow.

A font's *revision* goes up each time that a maintainer accepts, freezes, seals, or adds or removes
a sample or a document. To accept, freeze or seal, they name the revision that they looked at. If
the font has changed since, they get 409 `stale_revision`, and have to look again.

## Running it
Set `DATABASE_URL` to an empty database on Postgres 14 or later. Then build the server and start it.
`ADMIN_TOKEN` signs in the *admin*, who is the first maintainer. This example uses curl and jq.

    stet build
    export ADMIN_TOKEN=$(openssl rand -hex 16)
    tmp/main 2> server.log &
    api() { route=$1; shift; curl -s -w '\n' "127.0.0.1:8080$route" -H "Authorization: Bearer $ADMIN_TOKEN" "$@"; }
    api /healthz --retry 5 --retry-connrefused

Make a font in which Á is an A with an acute on top, and borrows the A's width:

    api /fonts --json '{"name": "Roman"}'
    api /fonts/1/proposals --json '{"title": "First letters", "edits": [
      {"character": "space", "change": {"add": {"typed_as": " ", "width": {"units": 250}}}},
      {"character": "A", "change": {"add": {"typed_as": "A", "width": {"units": 600},
        "outline": {"left": 10, "bottom": 0, "right": 590, "top": 700},
        "anchors": {"top": {"x": 300, "y": 700}}}}},
      {"character": "acute", "change": {"add": {"width": {"units": 0},
        "outline": {"left": 20, "bottom": 530, "right": 160, "top": 680},
        "anchors": {"_top": {"x": 55, "y": 500}}}}},
      {"character": "Aacute", "change": {"add": {"typed_as": "Á", "width": {"from": "A"}, "parts": [
        {"character": "A"},
        {"character": "acute", "place": {"attach": {"anchor": "_top", "to_part": 0, "to_anchor": "top"}}}]}}}]}'
    api /proposals/1/accept --json '{"revision": 0}'

Add a document whose first line just fits:

    api /fonts/1/documents --json '{"title": "Old", "measure": 2650, "paragraphs": ["ÁA AÁ AA"]}'
    api /fonts/1/documents/1 | jq -c '[.paragraphs[0].lines[].text]'
    # ["ÁA AÁ","AA"]

Propose a wider A, and review that. The Á would change too, its accent would move, and the document
would reflow:

    api /fonts/1/proposals --json '{"title": "Wider A", "edits": [
      {"character": "A", "change": {"set_width": {"units": 610}}},
      {"character": "A", "change": {"set_anchors": {"top": {"x": 305, "y": 700}}}}]}'
    api /proposals/2/review | jq -c '{revision, changed, with_moves, documents: [.documents[].title]}'
    # {"revision":2,"changed":["A","Aacute"],"with_moves":["Aacute"],"documents":["Old"]}
    api /proposals/2/review/documents/1 | jq -c '.paragraphs[] | [.before[].text], [.after[].text]'
    # ["ÁA AÁ","AA"]
    # ["ÁA","AÁ","AA"]

Once the document is sealed, that proposal can't be accepted:

    api /fonts/1/documents/1/seal --json '{"revision": 2}'
    api /proposals/2/accept --json '{"revision": 3}' | jq -c '{code, documents}'
    # {"code":"sealed_document","documents":[1]}

Amend it so that a narrower space makes room. Then it's accepted, and the lines break as they did:

    api /proposals/2 -X PUT --json '{"title": "Wider A, narrower space", "edits": [
      {"character": "A", "change": {"set_width": {"units": 610}}},
      {"character": "A", "change": {"set_anchors": {"top": {"x": 305, "y": 700}}}},
      {"character": "space", "change": {"set_width": {"units": 210}}}]}'
    api /proposals/2/accept --json '{"revision": 3, "version": 1}'
    # {"revision":4}
    api /fonts/1/documents/1 | jq -c '[.paragraphs[0].lines[].text]'
    # ["ÁA AÁ","AA"]

## What's proved, and what's only tested
`stet prove` proves the rules below for every input. src/core/rules.stet and
src/core/line_rules.stet define their terms.

### Proved
**Characters.** An attached part's anchor lands exactly on its target. The part is left unplaced
just when one of the two is missing, and the character then has a missing anchor listed, and can't
be saved. A character has just its own outline and those of its placed parts, and at any depth each
has the box that was designed, at the position that's shown. Each anchor is the character's own, or
else is where the last part that offers it puts it. No character is built from itself, through any
chain of parts and borrowed widths. A width is the character's own or exactly its lender's, a box is
the smallest around its outlines, and a sample's length is the sum of its widths.

**Paragraphs.** A paragraph has lines just when the font has the characters that it needs. Each line
ends where [the rule](#documents) says, has the length of what it prints, and is overfull just when
that's over the measure. The lines go through the paragraph in order, and leave out only the spaces
at breaks. Each prints just its own characters, without soft hyphens, and adds a hyphen if it breaks
at one.

**Reviews.** Every page of a review is worked out from just the proposal's edits, and shows the
proposal's version. It names exactly the characters whose design or shape would change, and exactly
those with a move, a new collision or a missing anchor. Their details have just those findings, and
following the pages skips none. In a kept character with no move, no outline comes to a box or
leaves one, and a character that draws the same outlines in the same boxes has no move. The review
has just the samples whose length would change, with both lengths, and just the documents and
paragraphs that would reflow. A document's own review has the same version and paragraphs, each with
its lines before and after.

**Accepting.** The new font is worked out only if the request names the font's revision and the
proposal's version, and both are looked at again just before saving. What's handed on to be saved is
the font that a review works out, from the proposal's own edits and font. A design that no edit
names stays as it was. Every frozen character is kept, with its width, and its `typed_as` if it has
one, so a text of frozen characters keeps its length. Each sealed document's lines start where they
did, none that fitted is overfull, and a paragraph that had lines still has them.

**Amending.** New edits pass only if a review of them, on the proposal's own font, wouldn't be
refused. Just before saving them, the service looks again that the proposal is open.

**Accounts.** The check for adding an account passes just if it's a contributor's, or the caller is
the admin. The check for issuing a token passes only for the admin, for the caller's own account, or
for a contributor's.

**Large fonts.** A route loads a whole font, or compares all of its documents, only in a kind of
snapshot that the database doesn't end after 3 s without a statement.

### Where the proofs stop
- They're about the rows as they were read from the database, and don't cover SQL. So reading the
  right rows, freezing and sealing are only tested, like all other saving and locking.
- They don't cover reading a request or sending a reply. Only a review's reply has its contents
  proved, so the routes that show characters, samples, documents and proposals are only tested.
- They say which outlines, findings, documents and paragraphs a list has, but not how many times or
  in what order.
- They don't say that a request succeeds, so they'd allow a sound edit to be refused.
- They say that an edit changes no other character's design, but not what it does to its own.

Some rules are checked as the service runs. It checks that characters are worked out once each,
after their sources. The database refuses to thaw, rename, move or delete a frozen character, and to
unseal, move or delete a sealed document or change its measure or paragraphs. It also refuses to
move a proposal, lower its version, change its edits without raising that, or update one that has
been decided.

### Only tested
**Edits.** Examples show that each kind of edit does what it says. Random fonts are compared with a
plain model, for the order and number of their outlines and collisions, and to see that a sound font
isn't refused.

**Saving.** Random histories of two fonts in the server are compared with another plain model. They
show that the right rows are saved, that widths and samples follow, that the right edits are
refused, and that neither font affects the other. They also show that every change raises the
revision or the version, so that an old review can't be used.

**Freezing and sealing.** Proposing, amending and reviewing refuse a change to a frozen character,
as accepting does. Through a whole history, a sealed document keeps its first breaks, and the lines
that are shown, a review's counts of them and the documents that a refusal names match the model's.

**Amending and rejecting.** Only its author can amend a proposal, which then has just the edits that
they sent, and a new version. A refused amendment changes nothing. Rejecting checks the version that
it names, and refusals come in their set order.

**Accounts and privacy.** Each route is tried for who may use it, and to see that only the admin
adds or changes another maintainer's account. The list of accounts shows no tokens. Random requests
and races show that a replaced token stops working, that a maintainer who is locked out has none
that works, and that no other token ends. Playing a scene with and without a secret shows that no
reply tells a contributor what another has proposed, or that it was rejected.

**Races and failures.** An acceptance comes wholly before or after another change, even on two
servers. A proposal, an amendment or an acceptance that's retried under its `idempotency-key` is
saved once, whatever failed. An older build's proposals and tokens still work.

**Size and load.** Examples try the limits, and a script fills them all at once in the built
program, to see that the other transactions are quick enough. Other scripts show that a
contributor's flood doesn't stall a maintainer, and that the largest fonts can be reviewed and
changed beside other writes, and beside floods in 2 GB of memory.

## Operating it
**Settings.** `HOST` and `PORT` default to 127.0.0.1 and 8080. `ADMIN_TOKEN` needs at least 16
bytes. To replace it, restart with another, which ends no other token. Any number of servers can
share the database.

**Upgrades.** Stop every older build before you start this one. They may ignore seals, versions or
lockouts, and may not take the same locks. Such a build won't start on a database that this one has
opened, but nothing stops one that's still running.

Tokens from a build that didn't record issuers work until they're replaced, even if their issuer is
locked out. Still earlier builds let any maintainer add maintainers and take their tokens. So on a
database from one of those, look through `GET /accounts`, and replace each token that you can't
vouch for.

**Time and memory.** A review works out the whole font. With every limit reached at once, that takes
about 500 MB, and a time that depends on the machine and the documents: 4 to 8 s have been measured.
A request that works out a font is given up to 5 minutes. Give a server at least 2 GB of memory for
the largest fonts. Its limit is `STET_MEMORY`, or else the container's or the machine's.

**Turns.** Proposing, amending, and reading characters, samples, a document, a proposal or a review
all take turns. Each server runs four at once, and one for each account. A request that has waited
15 s gets 429 `busy`. Accepting works out the font too, but goes ahead of those that are waiting,
and isn't held to the 15 s. With under 3.6 GB, a server runs one turn or acceptance for each 900 MB,
but at least two, and the others wait. Sealing, and adding a sample or a document, need only the
font's widths, and take no turn.

**Floods.** An account may have 16 requests in flight on each server. Any more get 429, and change
nothing. Those that were sent with a token that has since been replaced are counted apart. Writes
have no rate limit, and each that has an `idempotency-key` keeps a row for a day. An amendment's is
about as large as the amendment. So [lock out](#accounts) anyone who floods the service.

## Reference
Every route but `/healthz` needs a bearer token. Lists and reviews take `limit` (1 to 100) and
`after`, which is the last page's `next`. NOTES.md has the finer rules.

| Route | Who | What it does |
|-|-|-|
| `GET /accounts` | maintainer | Shows each account's `id`, `name` and `role`, in order of id |
| `POST /accounts` | maintainer | Adds `{name, role}`, a `contributor` or, for the admin, a `maintainer` |
| `POST /accounts/:id/token` | maintainer | Issues a token, and ends the last one. Account 1 has only `ADMIN_TOKEN`, and gets 409 |
| `POST /fonts` | maintainer | Adds an empty font, `{name}` |
| `GET /fonts`, `/fonts/:id` | anyone | Shows names and revisions |
| `GET /fonts/:id/characters`, `…/:name` | anyone | Shows designs, their worked-out shapes, and collisions |
| `POST /fonts/:id/freeze` | maintainer | Freezes `{revision, characters}`, for good |
| `GET /fonts/:id/samples` | anyone | Shows samples and their lengths |
| `POST /fonts/:id/samples`, `DELETE …/:id` | maintainer | Adds `{text}`, or removes one |
| `GET /fonts/:id/documents`, `…/:document` | anyone | Lists documents, or shows one's paragraphs and their lines |
| `POST /fonts/:id/documents`, `DELETE …/:document` | maintainer | Adds `{title, measure, paragraphs}`, or removes one that isn't sealed |
| `POST /fonts/:id/documents/:document/seal` | maintainer | Seals it at `{revision}`, for good |
| `POST /fonts/:id/proposals` | anyone | Proposes `{title, edits}` |
| `GET /fonts/:id/proposals?status=`, `/proposals/:id` | author, maintainer | Shows `open`, `accepted` and `rejected` proposals |
| `PUT /proposals/:id` | author | Replaces an open proposal's `{title, edits}`, and shows it as `GET` does |
| `DELETE /proposals/:id` | author | Withdraws an open proposal |
| `GET /proposals/:id/review` | author, maintainer | Shows what it would do to the font as it is now |
| `GET /proposals/:id/review/documents/:document` | author, maintainer | Shows each paragraph that would reflow: its `position`, and its lines `before` and `after` |
| `POST /proposals/:id/accept` | maintainer | Applies it, if the font and the proposal are still at the review's `{revision, version}` |
| `POST /proposals/:id/reject` | maintainer | Closes it, if it's still at `{version}`, which may be left out |

### Accounts
**Only the admin,** account 1, may add a maintainer or issue another maintainer's token. Any other
maintainer gets 403 `admin_only`, but may replace their own token, and any contributor's.

**To lock someone out,** replace their token, and discard the new one. When the admin does that to
a maintainer, each contributor's token that the maintainer issued ends too, and gets 401. Those
contributors keep their accounts and proposals, and can be issued new tokens. A maintainer who
replaces their own token ends no others.

### Proposals
**An edit's `change`** is `"remove"`, or an object with one of `add` (a design), `set_width`,
`set_outline` (a box or null), `set_anchors`, `remove_anchor` (a name) or `set_parts`.

**A part's `place`** is `{"at": {x, y}}`, which defaults to the origin, or `attach`. That puts its
`anchor` on `to_anchor` of the earlier part `to_part`, or with no `to_part`, on the character's own.

**A refused change** gets 409, with a `code` and the `characters` at fault, when it's proposed,
amended, reviewed or accepted: `cycle`, `frozen_width`, `frozen_removed`, `frozen_retyped`,
`already_exists`, `unknown_character`, `unknown_anchor`, `unknown_source`, `typed_alike`,
`out_of_range` or `too_large`. Only accepting gives `missing_anchor`.
Borrowing a width counts toward a cycle, so `A` can't borrow from an `Aacute` that has it as a part.

**An amendment** is judged as a new proposal would be, whatever the old edits were, and isn't
counted toward its author's 100. The proposal keeps its id and its place, and the font its revision.
Anyone but the author gets 404, and a proposal that has been decided gets 409 `not_open`.

**A proposal's `version`** starts at 0, and each amendment raises it by one. The proposal, each page
of its review and its reviews of documents all show it. To accept, send the review's `revision` and
`version`. If the proposal has been amended since, that gets 409 `stale_version`, so an author can't
swap the edits under a maintainer. A `version` of 0 may be left out. Rejecting also gets
`stale_version` if it names another version, after any 404 or 409 `not_open`. But with no body or no
`version` it closes any version, and it ignores a `revision`.

### Reviews
**A review** names the characters that are `changed`, and those `with_moves`, `with_new_collisions`
and `with_missing_anchors`. `samples` has each one whose length would change. `details`, the only
part that's paged, has each changed character's findings, its shape `before` and `after`, and its
`design_before` and `design_after`. A character is changed if its shape or its design is.

**An outline moves** in a character if some box there gains or loses a copy of it. That's the box
where it's finally drawn, at any depth, and a character's own outline counts too. The order of parts
doesn't matter. Boxes can't tell a redrawn outline from a shifted one, so a resized outline counts
as moved. A character that's only added or only removed has no moves, but keeps its other findings.
Each of a character's `moves` has the outline's `character`, its copies' offsets `before` and
`after`, and their `boxes_before` and `boxes_after`, in the same order.

### Documents
**A document's lines are filled one at a time, without stretching spaces,** so they may differ from
those of a typesetter that weighs the whole paragraph. Widths are as for samples, but a soft hyphen
(U+00AD) takes no room and isn't printed. A line may end:
- before a run of spaces (U+0020), which then belongs to neither line;
- after a hyphen (U+002D) or soft hyphen that's between two characters, neither of them a space,
  hyphen or soft hyphen. A soft hyphen there is printed and measured as a hyphen;
- at the paragraph's end.

Each line runs to the last such place where its length is at most the `measure`. If there's none, it
ends at the first, and is overfull. It has its `start` (in code points, from 0), printed `text`,
`length` and `is_overfull`. While the font lacks one of a paragraph's characters, or the hyphen for
a soft one, its `lines` is null, and adding or sealing its document gets 409 `not_in_font`.

**A paragraph reflows** if its lines' starts would differ, a line would become overfull, or its
`lines` would become null or stop being null. A review's `documents` has each document with such a
paragraph: its `id`, `title`, `is_sealed`, the positions of those `paragraphs`, and its counts
`lines_before` and `lines_after`, which are null if any paragraph's `lines` is. A line that's
already overfull may grow, even in a sealed document, and a review doesn't mention that.

**A sealed document** can't be deleted, and a change that would reflow it can be proposed and
reviewed, but not accepted. Both get 409 `sealed_document`, and accepting names all such `documents`
if nothing else refuses the change. Sealing freezes no character.

### Limits
A font has up to 10,000 characters, 2,000 samples of 500 characters, and 100 documents. A document
has a title of 200 characters, a measure of 1 to a billion units, and 1 to 1,000 paragraphs with
50,000 code points in all, in a request of 1 MiB. No paragraph is empty, or begins or ends with a
space. A character has 16 parts, and 32 outlines and 32 anchors once expanded. Positions are within
a billion units. An author has 100 open proposals of 2 MiB.
