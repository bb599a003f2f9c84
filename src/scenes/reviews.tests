// What a review shows.
import json
import server/scenarios { Reply, anonymous }
import ../core/designs { Attachment, Design, Name, Part }
import ../core/editing { Edit }
import ../core/geometry { Bounds, Point, Units }
import ../core/impact { CharacterChange, SampleChange }
import ../core/latin
import ../core/plain_text { line }
import ../main
import ./helpers/clients { add_contributor, admin }
import ./helpers/edits { add, latin_edits, remove, set_width }
import ./helpers/requests {
  accept, accept_at, add_document, add_font, add_sample, character, document, expect_conflict,
  freeze_at, lines_at, names_at, propose, proposed, reject, review, review_of, revision,
}
import ./helpers/rows { run_sql }
import ./helpers/setups { with_b_from_a, with_font, with_latin, with_small_font }

with main

test "a review shows moved accents, collisions and longer samples, and accepting does just that" {
  with_latin(() => {
    for text in ["  ", "Ấ Â"] { expect add_sample(text, admin()).status() == 201 }
    id = proposed([set_width("A", :units(610)), move_top("A", 305, 660)])
    shown = review(id)
    expect shown.json_at("changed") == `["A","Acircumflex","Acircumflexacute"]`
    expect shown.json_at("with_moves") == `["Acircumflex","Acircumflexacute"]`
    expect shown.json_at("with_new_collisions") == `["Acircumflex","Acircumflexacute"]`
    expect shown.json_at("with_missing_anchors") == "[]"
    expect shown.json_at("samples") == `[{"id":2,"text":"Ấ Â","before":1450,"after":1470}]`
    expect shown.json_at("details.2.moves.1")
      == `{"character":"acute","before":[{"x":245,"y":350}],"after":[{"x":250,"y":310}],`
        + `"boxes_before":[{"left":265,"bottom":880,"right":405,"top":1030}],`
        + `"boxes_after":[{"left":270,"bottom":840,"right":410,"top":990}]}`
    expect shown.json_at("details.2.new_collisions.0.overlap")
      == `{"left":205,"bottom":690,"right":405,"top":700}`

    expect character("Acircumflexacute").json_at("shape") == shown.json_at("details.2.before")
    expect accept_at(id, shown.int_at("revision"), admin()).status() == 200
    saved = character("Acircumflexacute")
    expect saved.json_at("shape") == shown.json_at("details.2.after")
    expect saved.json_at("collisions") == shown.json_at("details.2.new_collisions")
  })
}

test "a review shows a character that would only be typed another way" {
  with_latin(() => {
    colon = Design { typed_as: ':', width: :units(200) }
    expect accept(proposed([add("colon", colon)])).status() == 200

    shown = review(proposed([remove("colon"), add("colon", Design { ..colon, typed_as: ';' })]))
    expect shown.json_at("changed") == `["colon"]`
    expect shown.text_at("details.0.design_before.typed_as") == ":"
    expect shown.text_at("details.0.design_after.typed_as") == ";"
  })
}

// ## Moves

fn move_top(character: Name, x: Units, y: Units) -> Edit {
  Edit { character, change: :set_anchors(Map.of_pairs([("top", Point { x, y })])) }
}

// Reviews the edits on a font that has just A, acute and Aacute.
fn with_review(edits: [Edit], inspect: fn(Reply)) {
  on_top = Attachment { anchor: "_top", to_part: 0, to_anchor: "top" }
  accented = Design {
    typed_as: 'Á',
    width: :from("A"),
    parts: [Part { character: "A" }, Part { character: "acute", place: :attach(on_top) }],
  }

  first_letters = [
    add("A", latin.all()["A"]),
    add("acute", latin.all()["acute"]),
    add("Aacute", accented),
  ]
  with_font(first_letters, () => inspect(review(proposed(edits))))
}

fn redraw_acute(left: Units, bottom: Units, right: Units, top: Units) -> Edit {
  Edit { character: "acute", change: :set_outline(Bounds { left, bottom, right, top }) }
}

test "an accent that's redrawn away from its anchor moves" {
  with_review([redraw_acute(220, 530, 360, 680)], shown => {
    expect names_at(shown, "with_moves") == ["Aacute", "acute"]
    expect shown.json_at("details.0.moves")
      == `[{"character":"acute","before":[{"x":245,"y":200}],"after":[{"x":245,"y":200}],`
        + `"boxes_before":[{"left":265,"bottom":730,"right":405,"top":880}],`
        + `"boxes_after":[{"left":465,"bottom":730,"right":605,"top":880}]}]`
  })
}

test "an accent that's shifted along with its anchor doesn't move on its letter" {
  anchors: Map<Name, Point> = Map.of_pairs([("_top", Point { x: -35, y: 500 })])
  centered = [
    redraw_acute(-70, 530, 70, 680),
    Edit { character: "acute", change: :set_anchors(anchors) },
  ]
  with_review(centered, shown => {
    expect names_at(shown, "changed") == ["Aacute", "acute"]
    expect names_at(shown, "with_moves") == ["acute"]
    expect shown.text_at("details.0.name") == "Aacute" and shown.json_at("details.0.moves") == "[]"
  })
}

test "a resized accent counts as moved" {
  with_review([redraw_acute(20, 530, 160, 690)], shown => {
    expect names_at(shown, "with_moves") == ["Aacute", "acute"]
    expect shown.int_at("details.0.moves.size") == 1
    expect shown.json_at("details.0.moves.0.boxes_after")
      == `[{"left":265,"bottom":730,"right":405,"top":890}]`
  })
}

test "a character that's only added or only removed has no moves" {
  design = Design { width: :units(5), outline: Bounds { left: 0, bottom: 0, right: 5, top: 5 } }
  edits = [add("B", design), remove("Aacute")]
  with_review(edits, shown => {
    expect names_at(shown, "changed") == ["Aacute", "B"]
    for path in ["with_moves", "details.0.moves", "details.1.moves"] {
      expect shown.json_at(path) == "[]"
    }
  })
}

// ## Pages

test "each page of a review names every character with a missing anchor" {
  with_latin(() => {
    id = proposed([Edit { character: "A", change: :remove_anchor("top") }])
    first = review(id, "?limit=1")
    second = review(id, "?limit=2&after={first.text_at("next")}")
    for page in [first, second] {
      expect page.json_at("with_missing_anchors") == `["Acircumflex","Acircumflexacute"]`
    }

    expect first.int_at("details.size") == 1 and second.int_at("details.size") == 2
    expect second.json_at("details.0.missing_anchors")
      == `[{"part":1,"character":"A","anchor":"top"}]`
    expect second.json_at("next") == "null"
  })
}

test "each page of a long review has all of its lists, and the pages have each character once" {
  with_latin(() => {
    copies = List.filled_by(120, number => Name("copy{number.zero_pad(3)}"))
    design = Design { ..latin.all()["Acircumflex"], typed_as: none }
    added = copies.map(character => add(character, design))
    expect accept(proposed(added)).status() == 200
    run_sql("insert into sample (font_id, text) select 1, 'A' from generate_series(1, 2000)")

    id = proposed([set_width("A", :units(610)), move_top("A", 300, 660)])
    accented: List<Name> = ["Acircumflex", "Acircumflexacute"] + copies
    first = review(id)
    second = review(id, "?after={first.text_at("next")}")
    var detailed = List<Name>()
    for page in [first, second] {
      expect names_at(page, "changed") == ["A"] + accented
      expect names_at(page, "with_moves") == accented
      expect names_at(page, "with_new_collisions") == accented
      expect json.decode<List<SampleChange>>(page.json_at("samples"))
        == List.filled_by(2000, index => SampleChange {
          id: index + 1,
          text: "A",
          before: 600,
          after: 610,
        })

      for detail in json.decode<List<CharacterChange>>(page.json_at("details")) {
        detailed.push(detail.name)
      }
    }

    expect detailed == ["A"] + accented and second.json_at("next") == "null"
  })
}

test "a review's pages have 1 to 100 details, and the one after the last is empty" {
  with_b_from_a(() => {
    id = proposed([set_width("a", :units(101))])
    for limit in [0, 101] { expect review(id, "?limit={limit}").status() == 400 }
    for limit in [1, 100] { expect review(id, "?limit={limit}").status() == 200 }

    page = review(id, "?after=b")
    expect names_at(page, "changed") == ["a", "b"]
    expect page.json_at("details") == "[]" and page.json_at("next") == "null"
  })
}

// ## Documents

test "a review shows just the paragraphs that would reflow, and accepting gives those lines" {
  with_small_font(() => {
    id = add_document(["i", "aa aà aa"], 450)
    expect revision() == 2
    (wider, narrower) =
      (proposed([set_width("a", :units(101))]), proposed([set_width("a", :units(99))]))

    for page in [review(wider, "?limit=1"), review(wider, "?after=aacute")] {
      expect page.json_at("documents")
        == `[{"id":1,"title":"Old","is_sealed":false,"paragraphs":[1],`
          + `"lines_before":3,"lines_after":4}]`
    }

    shown = review_of(id, wider, admin())
    after = [line(0, "aa", 202), line(3, "aà", 202), line(6, "aa", 202)]
    expect shown.int_at("revision") == 2 and shown.int_at("paragraphs.size") == 1
    expect shown.int_at("paragraphs.0.position") == 1
    expect lines_at(shown, "paragraphs.0.before") == [line(0, "aa aà", 450), line(6, "aa", 200)]
    expect lines_at(shown, "paragraphs.0.after") == after

    expect review(narrower).json_at("documents") == "[]"
    expect review_of(id, narrower, admin()).body == `{"revision":2,"version":0,"paragraphs":[]}`

    expect accept(wider).status() == 200
    expect lines_at(document(id), "paragraphs.1.lines") == after
  })
}

test "a document's review has the review's readers and refusals" {
  with_small_font(() => {
    (ann, bo) = (add_contributor("ann"), add_contributor("bo"))
    id = add_document(["aa"], 450)
    wider = propose(ann, [set_width("a", :units(300))]).int_at("id")
    expect [ann, admin(), bo, anonymous()].map(reader => review_of(id, wider, reader).status())
      == [200, 200, 404, 401]

    elsewhere = propose(ann, latin_edits, add_font("Italic")).int_at("id")
    expect review_of(id, elsewhere, ann).status() == 404
    expect review(elsewhere).json_at("documents") == "[]"

    expect freeze_at(["agrave"], 2, admin()).status() == 200
    expect_conflict(review_of(id, wider, ann), "frozen_width")
    expect review_of(id + 1, wider, ann).status() == 404
    expect reject(wider).status() == 204
    expect_conflict(review_of(id, wider, ann), "not_open")
  })
}
