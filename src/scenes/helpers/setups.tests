// The fonts that scenes begin with.
import ../../core/editing { Edit }
import ../../core/designs { Design, Part }
import ../../core/geometry { Bounds, Point }
import ../../core/plain_text
import ../../main { with_server }
import ./clients { admin }
import ./edits { add, add_all, latin_edits }
import ./requests { accept_at, add_font, add_sample, post_document, proposed }

// Adds a font and accepts its first edits, which leaves it at revision 1.
pub fn add_font_with(name: Str, edits: [Edit]) -> Int {
  font_id = add_font(name)
  expect accept_at(proposed(edits, font_id), 0, admin()).int_at("revision") == 1
  font_id
}

// Runs a scene in which font 1 has had these edits, and is at revision 1.
pub fn with_font(edits: [Edit], scene: fn()) {
  with_server(() => {
    expect add_font_with("Roman", edits) == 1
    scene()
  })
}

pub fn with_latin(scene: fn()) { with_font(latin_edits, scene) }

pub fn with_small_font(scene: fn()) { with_font(add_all(plain_text.small_font()), scene) }

// Font 1 has an a, and a b that's built from it and borrows its width.
pub fn with_b_from_a(scene: fn()) {
  a = Design {
    typed_as: 'a',
    width: :units(100),
    outline: Bounds { left: 0, bottom: 0, right: 90, top: 90 },
    anchors: Map.of_pairs([("top", Point { x: 45, y: 90 })]),
  }

  b = Design { typed_as: 'b', width: :from("a"), parts: [Part { character: "a" }] }
  with_font([add("a", a), add("b", b)], scene)
}

// Runs a scene in which the Latin font has two samples and two documents, at revision 5.
pub fn with_texts(scene: fn()) {
  with_latin(() => {
    for text in ["A", "AA"] { expect add_sample(text, admin()).status() == 201 }
    for text in ["A A", "A A A"] { expect post_document([text], 1450, admin()).status() == 201 }
    scene()
  })
}
