// A small font that the tests share. Acircumflexacute stacks two accents, and borrows its width
// through Acircumflex from A.
import json
import ./designs { Design, Name }

const designs_json: Str = embed "latin.json"

// Each character comes after those that it's built from.
pub fn all() -> Map<Name, Design> { json.decode<Map<Name, Design>>(designs_json) }
