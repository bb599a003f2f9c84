// Plays a random history of two fonts on the server and on a plain model, and compares them after
// each step. The fonts share their characters' names, so a statement that strays from one shows in
// the other. core/model.tests covers outlines and anchors.
import json
import random { Rng }
import server/scenarios { Reply, TestClient }
import ../core/designs { Design, Name, WidthSource }
import ../core/editing { Edit }
import ../core/impact { SampleChange }
import ../core/plain_text { soften }
import ../core/reflow { DocumentChange, ParagraphChange }
import ../core/typesetting { Line }
import ../main { with_server }
import ./helpers/clients { admin }

with main

// Only the histories of documents use the last two names, and the last two letters.
const names: List<Name> = ["a", "b", "c", "d", "hyphen", "space"]
const letters: List<Char> = ['a', 'b', 'c', 'd', 'e', '-', ' ']

// ## The model

type Designs = Map<Name, Design>

data ModelDocument {
  id: Int,
  measure: Int,
  paragraphs: List<Text>,
  sealed_starts: List<List<Size>?>? = none,  // Where its lines started when it was sealed.
}

data ModelProposal { id: Int, edits: List<Edit>, version: Int = 0 }

data ModelFont {
  id: Int,
  revision: Int = 0,
  designs: Designs = Map(),
  frozen: Map<Name, Int> = Map(),  // Each one's width when it was frozen.
  samples: List<(Int, Text)> = [],
  documents: List<ModelDocument> = [],
  open: List<ModelProposal> = [],
}

// Returns none if the chain of lenders is broken, or never ends.
fn width(all: Designs, name: Name, levels: Int = 6) -> Int? {
  match (try all.get(name)).width {
    :units(units) => units
    :from(lender) => if levels > 0 { width(all, lender, levels - 1) } else { none }
  }
}

fn depth(all: Designs, name: Name) -> Int {
  if all.get(name)?.width is some(:from(lender)) { depth(all, lender) + 1 } else { 0 }
}

fn length(all: Designs, text: Str) -> Int? {
  var total = 0
  for letter in text.chars {
    total += try width(all, try names.first_where(name => all.get(name)?.typed_as == letter))
  }

  total
}

fn layout(all: Designs, document: ModelDocument) -> List<List<Line>?> {
  widths = Map.of_pairs(letters.filter_map(letter => some((letter, try length(all, "{letter}")))))
  document.paragraphs.map(text => plain_text.set(text, document.measure, widths))
}

fn starts(lines: List<Line>?) -> List<Size>? { (try lines).map(line => line.start) }

fn overfull_starts(lines: List<Line>?) -> Set<Size> {
  Set.of((lines else return Set()).filter(line => line.is_overfull).map(line => line.start))
}

fn reflowed(document: ModelDocument, before: Designs, after: Designs) -> List<ParagraphChange> {
  (was, now) = (layout(before, document), layout(after, document))
  List
    .filled_by(was.size, at => ParagraphChange { position: at, before: was[at], after: now[at] })
    .filter(change => {
      starts(change.before) != starts(change.after)
        or not overfull_starts(change.before).has_all(overfull_starts(change.after))
    })
}

fn line_count(all: Designs, document: ModelDocument) -> Int? {
  var count = 0
  for lines in layout(all, document) { count += (try lines).size }
  count
}

// If edits would harm several frozen characters, the server may name any one of them.
type Verdict = allowed(Designs) | refused(codes: List<Text>)

fn judge(font: ModelFont, edits: [Edit]) -> Verdict {
  var all = copy font.designs
  for Edit { character, change } in edits {
    match change {
      :add(_) if all.has(character) => return :refused(["already_exists"])
      :add(design) => all[character] = design
      :remove if all.has(character) => all.retain((name, _) => name != character)
      :set_width(source) if all.has(character) => all[character].width = source
      else => return :refused(["unknown_character"])
    }
  }

  if all.any((_, design) => design.width is :from(lender) and not all.has(lender)) {
    return :refused(["unknown_source"])
  }

  if all.any((name, _) => width(all, name) is none) { return :refused(["cycle"]) }
  if letters.any(letter => all.count((_, design) => design.typed_as == letter) > 1) {
    return :refused(["typed_alike"])
  }

  var codes = List<Text>()
  for name, promised in font.frozen {
    if not all.has(name) {
      codes.push("frozen_removed")
    } else if width(all, name) != promised {
      codes.push("frozen_width")
    } else if font.designs[name].typed_as is some(letter) and all[name].typed_as != letter {
      codes.push("frozen_retyped")
    }
  }

  if codes.is_empty() { :allowed(all) } else { :refused(codes) }
}

// ## Steps

fn expect_refused(reply: Reply, codes: [Text]) {
  expect reply.status() == 409 and codes.has(reply.text_at("code"))
}

fn propose(client: TestClient, edit font: ModelFont, edits: List<Edit>) {
  body = json.object().put("title", "A change").put("edits", edits).finish()
  reply = client.post("/fonts/{font.id}/proposals", body)
  match judge(font, edits) {
    :refused(codes) => expect_refused(reply, codes)
    :allowed(_) => font.open.push(ModelProposal { id: reply.int_at("id"), edits })
  }
}

fn amend(client: TestClient, edit font: ModelFont, at: Int, edits: List<Edit>) {
  id = font.open.get(at)?.id else return
  body = json.object().put("title", "Amended").put("edits", edits).finish()
  reply = client.put("/proposals/{id}", body)
  match judge(font, edits) {
    :refused(codes) => expect_refused(reply, codes)
    :allowed(_) => {
      expect reply.status() == 200
      font.open[at].edits = edits
      font.open[at].version += 1
    }
  }

  expect client.get("/proposals/{id}").json_at("edits") == json.encode(font.open[at].edits)
}

fn withdraw(client: TestClient, edit font: ModelFont) {
  id = font.open.pop()?.id else return
  expect client.delete("/proposals/{id}").status() == 204
}

// Reviews the oldest open proposal, and accepts it. If it has come to be refused, it's rejected.
fn decide(client: TestClient, edit font: ModelFont) {
  if font.open.is_empty() { return }

  ModelProposal { id, edits, version } = font.open.remove(0)
  review = client.get("/proposals/{id}/review")
  shown = font.documents.map(each => client.get("/proposals/{id}/review/documents/{each.id}"))
  body = json.object().put("revision", font.revision).put("version", version).finish()
  reply = client.post("/proposals/{id}/accept", body)
  match judge(font, edits) {
    :refused(codes) => {
      for refusal in shown + [review, reply] { expect_refused(refusal, codes) }
      expect client.post("/proposals/{id}/reject", "").status() == 204
    }
    :allowed(after) => {
      expect_review(review, font, after)
      for each in shown[..] + [review] { expect each.int_at("version") == version }
      for at, document in font.documents {
        expect shown[at].int_at("revision") == font.revision
        expect shown[at].json_at("paragraphs")
          == json.encode(reflowed(document, font.designs, after))
      }

      harmed = font.documents.filter(document => {
        document.sealed_starts is not none
          and not reflowed(document, font.designs, after).is_empty()
      })

      if not harmed.is_empty() {
        expect_refused(reply, ["sealed_document"])
        expect reply.json_at("documents") == json.encode(harmed.map(document => document.id))
        expect client.post("/proposals/{id}/reject", "").status() == 204
        return
      }

      font.designs = after
      font.revision += 1
      expect reply.int_at("revision") == font.revision
    }
  }
}

fn expect_review(review: Reply, font: ModelFont, after: Designs) {
  before = font.designs
  changed = names.filter(name => {
    before.get(name) != after.get(name)
      or width(before, name) != width(after, name)
      or depth(before, name) != depth(after, name)
  })

  samples = font.samples.map(((id, text)) => {
    SampleChange { id, text, before: length(before, text), after: length(after, text) }
  })

  documents = font.documents.map(document => DocumentChange {
    id: document.id,
    title: "Old",
    is_sealed: document.sealed_starts is not none,
    paragraphs: reflowed(document, before, after).map(change => change.position),
    lines_before: line_count(before, document),
    lines_after: line_count(after, document),
  })

  expect review.int_at("revision") == font.revision
  expect review.json_at("changed") == json.encode(changed)
  expect review.json_at("samples")
    == json.encode(samples.filter(sample => sample.before != sample.after))
  expect review.json_at("documents")
    == json.encode(documents.filter(document => not document.paragraphs.is_empty()))
}

fn freeze(client: TestClient, edit font: ModelFont, name: Name) {
  body = json.object().put("revision", font.revision).put("characters", [name]).finish()
  reply = client.post("/fonts/{font.id}/freeze", body)
  promised = width(font.designs, name) else return expect_refused(reply, ["unknown_character"])
  font.frozen[name] = promised
  font.revision += 1
  expect reply.int_at("revision") == font.revision
}

fn add_sample(client: TestClient, edit font: ModelFont, text: Text) {
  reply = client.post("/fonts/{font.id}/samples", json.object().put("text", text).finish())
  measured = length(font.designs, text) else return expect_refused(reply, ["not_in_font"])
  expect reply.int_at("length") == measured
  font.samples.push((reply.int_at("id"), text))
  font.revision += 1
}

fn remove_sample(client: TestClient, edit font: ModelFont) {
  (id, _) = font.samples.pop() else return
  expect client.delete("/fonts/{font.id}/samples/{id}").status() == 204
  font.revision += 1
}

fn add_document(client: TestClient, edit font: ModelFont, paragraphs: List<Text>, measure: Int) {
  body = json.object().put("title", "Old").put("measure", measure).put("paragraphs", paragraphs)
  reply = client.post("/fonts/{font.id}/documents", body.finish())
  wanted = ModelDocument { id: 0, measure, paragraphs }
  if layout(font.designs, wanted).has(none) { return expect_refused(reply, ["not_in_font"]) }
  font.documents.push(ModelDocument { ..wanted, id: reply.int_at("id") })
  font.revision += 1
}

fn seal(client: TestClient, edit font: ModelFont, at: Int) {
  edit document = font.documents.get(at) else return
  body = json.object().put("revision", font.revision).finish()
  reply = client.post("/fonts/{font.id}/documents/{document.id}/seal", body)
  promised = layout(font.designs, document).map(lines => starts(lines))
  if promised.has(none) { return expect_refused(reply, ["not_in_font"]) }
  if document.sealed_starts is none { document.sealed_starts = promised }
  font.revision += 1
  expect reply.int_at("revision") == font.revision
}

fn remove_document(client: TestClient, edit font: ModelFont, at: Int) {
  document = font.documents.get(at) else return
  reply = client.delete("/fonts/{font.id}/documents/{document.id}")
  if document.sealed_starts is not none { return expect_refused(reply, ["sealed_document"]) }
  expect reply.status() == 204
  _ = font.documents.remove(at)
  font.revision += 1
}

fn listed(client: TestClient, path: Str, fields: [Str]) -> List<Text> {
  reply = client.get(path)
  List.filled_by(reply.int_at("items.size"), index => {
    fields.map(field => reply.json_at("items.{index}.{field}")).join(" ")
  })
}

fn expect_stored(client: TestClient, font: ModelFont) {
  path = "/fonts/{font.id}"
  characters = font.designs.keys().sorted().map(name => {
    units = json.encode(font.frozen.get(name) else width(font.designs, name))
    "{json.quote(name)} {font.frozen.has(name)} {json.encode(font.designs[name])} {units}"
  })

  samples = font.samples.map(((id, text)) => "{id} {json.encode(length(font.designs, text))}")
  expect client.get(path).int_at("revision") == font.revision
  expect listed(client, "{path}/characters", ["name", "is_frozen", "design", "shape.width"])
    == characters
  expect listed(client, "{path}/samples", ["id", "length"]) == samples
  expect listed(client, "{path}/proposals?status=open", ["id", "version"])
    == font.open.map(proposal => "{proposal.id} {proposal.version}")
}

fn expect_documents(client: TestClient, font: ModelFont) {
  path = "/fonts/{font.id}/documents"
  expect listed(client, path, ["id", "is_sealed"])
    == font.documents.map(document => "{document.id} {document.sealed_starts is not none}")

  for document in font.documents {
    reply = client.get("{path}/{document.id}")
    shown = List.filled_by(reply.int_at("paragraphs.size"), at => {
      json.decode<List<Line>?>(reply.json_at("paragraphs.{at}.lines"))
    })

    expect shown == layout(font.designs, document)
    if document.sealed_starts is some(promised) {
      expect shown.map(lines => starts(lines)) == promised
    }
  }
}

// ## Histories

fn random_edits(edit rng: Rng) -> List<Edit> {
  character = names[rng.below(4)]
  source: WidthSource = if rng.below(2) == 0 {
    :units(rng.below(3))
  } else {
    :from(names[rng.below(4)])
  }

  add = Edit {
    character,
    change: :add(Design { typed_as: letters.get(rng.below(6)), width: source }),
  }

  remove = Edit { character, change: :remove }
  match rng.below(8) {
    0 => [add]
    1 => [remove]
    2..=4 => [remove, add]
    else => [Edit { character, change: :set_width(source) }]
  }
}

// Starts a font whose widths are all 1, so that many edits leave them alone.
fn add_font(client: TestClient, name: Str) -> ModelFont {
  id = client.post("/fonts", json.object().put("name", name).finish()).int_at("id")
  var font = ModelFont { id }
  sources: List<WidthSource> = [:units(1), :from("a"), :from("b"), :units(1)]
  propose(client, edit font, List.filled_by(4, index => Edit {
    character: names[index],
    change: :add(Design { typed_as: letters[index], width: sources[index] }),
  }))

  decide(client, edit font)
  font
}

fn play(maintainer: TestClient, seed: u64) {
  var rng = random.new(seed)
  var fonts = [add_font(maintainer, "Roman"), add_font(maintainer, "Italic")]
  for _ in 0..50 {
    edit font = fonts[rng.below(2)]
    match rng.below(16) {
      0..=4 => propose(maintainer, edit font, random_edits(edit rng))
      5..=7 => decide(maintainer, edit font)
      8 => freeze(maintainer, edit font, names[rng.below(4)])
      9 => remove_sample(maintainer, edit font)
      10 => withdraw(maintainer, edit font)
      11..=13 => amend(maintainer, edit font, rng.below(2), random_edits(edit rng))
      else => add_sample(maintainer, edit font, "{letters[rng.below(5)]}{letters[rng.below(4)]}")
    }

    for each in fonts { expect_stored(maintainer, each) }
  }
}

test "two fonts agree with a plain model through a random history" (seed: u64) {
  set_time_limit(10m)
  with_server(() => play(admin(), seed))
}

fn random_paragraph(edit rng: Rng) -> Text {
  joints: List<Text> = ["", " ", " ", "  ", "-", "~", "~", "-~"]
  var text = "{letters[rng.below(4)]}"
  for _ in 0..rng.below(6) {
    text += "{joints[rng.below(joints.size)]}{letters[rng.below(4)]}"
  }

  soften(text)
}

fn add_typed(at: Int, width: WidthSource) -> Edit {
  letter = letters[if at < 4 { at } else { at + 1 }]
  Edit { character: names[at], change: :add(Design { typed_as: letter, width }) }
}

// A character that's missing comes back, so that a paragraph can lose its lines and get them again.
fn random_width_edit(edit rng: Rng, font: ModelFont) -> Edit {
  at = names.find_where(name => not font.designs.has(name)) else rng.below(names.size)
  source: WidthSource = if rng.below(3) == 0 {
    :from(names[rng.below(names.size)])
  } else {
    :units(rng.below(5))
  }

  if not font.designs.has(names[at]) { return add_typed(at, source) }
  Edit {
    character: names[at],
    change: if rng.below(6) == 0 { :remove } else { :set_width(source) },
  }
}

fn play_documents(maintainer: TestClient, seed: u64) {
  var rng = random.new(seed)
  var fonts = [add_font(maintainer, "Roman"), add_font(maintainer, "Italic")]
  for edit font in fonts {
    propose(maintainer, edit font, [add_typed(4, :units(2)), add_typed(5, :from("c"))])
    decide(maintainer, edit font)
  }

  for step in 0..58 {
    edit font = fonts[rng.below(2)]
    match if step < 4 { 0 } else { rng.below(14) } {
      0 => {
        paragraphs = List.filled_by(1 + rng.below(3), _ => random_paragraph(edit rng))
        add_document(maintainer, edit font, paragraphs, 1 + rng.below(9))
      }
      1 => seal(maintainer, edit font, rng.below(3))
      2 => remove_document(maintainer, edit font, rng.below(4))
      3..=7 => propose(maintainer, edit font, [random_width_edit(edit rng, font)])
      8..=9 => amend(maintainer, edit font, rng.below(2), [random_width_edit(edit rng, font)])
      else => decide(maintainer, edit font)
    }

    expect maintainer.get("/fonts/{font.id}").int_at("revision") == font.revision
    expect_documents(maintainer, font)
  }

  for font in fonts {
    expect_stored(maintainer, font)
    expect_documents(maintainer, font)
  }
}

test "two fonts' documents agree with a plain model through a random history" (seed: u64) {
  set_time_limit(10m)
  with_server(() => play_documents(admin(), seed))
}
