// Adding fonts, and reading their characters.
import ../core/designs { Design }
import ../main { with_server }
import ./helpers/clients { add_contributor, admin }
import ./helpers/edits { add, latin_edits, remove, set_width }
import ./helpers/requests { accept, character, expect_conflict, proposed, revision, width_of }
import ./helpers/setups { add_font_with, with_b_from_a, with_latin }

with main

test "only maintainers add fonts, each under a name of its own" {
  with_server(() => {
    body = `{"name":"Roman"}`
    expect add_contributor("ann").post("/fonts", body).status() == 403
    expect admin().post("/fonts", body).body == `{"id":1,"name":"Roman","revision":0}`
    expect_conflict(admin().post("/fonts", body), "name_taken")
  })
}

test "characters are listed in pages, with their designs and shapes" {
  with_latin(() => {
    first = admin().get("/fonts/1/characters?limit=2")
    second = admin().get("/fonts/1/characters?after={first.text_at("next")}")
    expect first.int_at("items.size") == 2 and second.int_at("items.size") == 4
    expect second.json_at("items.0") == character("Acircumflexacute").body
    expect second.text_at("items.0.design.width.from") == "Acircumflex"
    expect second.json_at("items.0.shape.part_offsets.1") == `{"x":245,"y":350}`
  })
}

test "characters come in ASCII order, and names that differ in case are kept apart" {
  with_b_from_a(() => {
    edits = [add("A", Design { width: :units(600) }), add(".notdef", Design { width: :units(500) })]
    expect accept(proposed(edits)).status() == 200

    var page = admin().get("/fonts/1/characters?limit=1")
    for at, name in [".notdef", "A", "a", "b"] {
      if at > 0 {
        page = admin().get("/fonts/1/characters?limit=1&after={page.text_at("next")}")
      }

      expect page.int_at("items.size") == 1 and page.text_at("items.0.name") == name
    }

    expect (width_of(".notdef"), width_of("A"), width_of("a")) == (500, 600, 100)
  })
}

test "a change to one font leaves another alone" {
  with_latin(() => {
    other = add_font_with("Italic", latin_edits)
    was = admin().get("/fonts/{other}/characters").body

    edits = [set_width("A", :units(610)), remove("space")]
    expect accept(proposed(edits)).status() == 200
    expect admin().get("/fonts/{other}/characters").body == was and revision(other) == 1
  })
}
