// Turns a refused change into a 409 that names the characters or documents at fault.
import error { Error, Sentence }
import json { Json }
import server/http
import ./core/designs { Name }
import ./core/editing { Refusal }
import ./core/expansion { Flaw }
import ./core/shapes

pub fn to_error(refusal: Refusal) -> Error {
  match refusal {
    :already_exists(name) =>
      conflict("already_exists", "The font already has that character.", [name])
    :unknown_character(name) =>
      conflict("unknown_character", "The font has no such character.", [name])
    :unknown_anchor(name, anchor) =>
      conflict("unknown_anchor", "The character has no such anchor of its own.", [name], anchor)
    :flawed(flaw) => flaw_to_error(flaw)
    :frozen_width(name, was, now) =>
      conflict("frozen_width", "A frozen width would change from {was} to {now}.", [name])
    :frozen_removed(name) => conflict("frozen_removed", "A frozen character has to stay.", [name])
    :frozen_retyped(name) =>
      conflict("frozen_retyped", "A frozen character has to be typed as before.", [name])
    :missing_anchor(name, missing) => conflict(
      "missing_anchor",
      "The first needs an anchor that the second lacks.",
      [name, missing.character],
      missing.anchor,
    )
  }
}

fn flaw_to_error(flaw: Flaw) -> Error {
  match flaw {
    :cycle(names) => conflict("cycle", "These characters would be built from themselves.", names)
    :unknown_source(name, source) => conflict(
      "unknown_source",
      "The first needs the second, which the font lacks.",
      [name, source],
    )
    :typed_alike(first, second) =>
      conflict("typed_alike", "Two characters would be typed the same way.", [first, second])
    :out_of_range(name) => conflict("out_of_range", "A position would be out of range.", [name])
    :too_many_outlines(name) =>
      conflict("too_large", "A character can have {shapes.max_outlines} outlines.", [name])
    :too_many_anchors(name) =>
      conflict("too_large", "A character can have {designs.max_anchors} anchors.", [name])
    :too_many_characters =>
      conflict("too_large", "A font can have {expansion.max_characters} characters.", [])
  }
}

pub fn would_reflow(documents: List<Int>) -> Error {
  conflict("sealed_document", "These sealed documents would reflow.", [], documents: documents)
}

data Body is Json {
  error: Text,
  code: Text,
  characters: List<Name>,
  anchor: Name?,
  documents: List<Int>?,
}

const body_attachment: Str = "refusal"

// An error's message is logged, so the names, which a client chose, travel in an attachment.
fn conflict(
  code: Sentence,
  message: Sentence,
  characters: List<Name>,
  anchor: Name? = none,
  documents: List<Int>? = none,
) -> Error {
  body = json.encode(Body { error: "{message}", code: "{code}", characters, anchor, documents })
  error.with_attachment(error.conflict(message, code), body_attachment, body.into_bytes())
}

// Makes the response for any failure.
pub fn respond(request: http.Request, failure: Error) -> http.Response {
  for (kind, body) in failure.attachments() {
    if kind == body_attachment { return http.json(failure.status, body.utf8_lossy()) }
  }

  http.json_errors(request, failure)
}
