// Adding fonts, and reading their characters.
import ../main { with_server }
import ./helpers/clients { add_contributor, admin }
import ./helpers/edits { latin_edits, remove, set_width }
import ./helpers/requests { accept, character, expect_conflict, proposed, revision }
import ./helpers/setups { add_font_with, with_latin }

with main

test "only maintainers add fonts, each under a name of its own" {
  with_server(() => {
    body = `{"name":"Roman"}`
    expect add_contributor("ann").post("/fonts", body).status() == 403
    expect admin().post("/fonts", body).body == `{"id":1,"name":"Roman","revision":0}`
    expect_conflict(admin().post("/fonts", body), "name_taken")
  })
}

test "characters are listed in pages, with their designs and shapes" {
  with_latin(() => {
    first = admin().get("/fonts/1/characters?limit=2")
    second = admin().get("/fonts/1/characters?after={first.text_at("next")}")
    expect first.int_at("items.size") == 2 and second.int_at("items.size") == 4
    expect second.json_at("items.0") == character("Acircumflexacute").body
    expect second.text_at("items.0.design.width.from") == "Acircumflex"
    expect second.json_at("items.0.shape.part_offsets.1") == `{"x":245,"y":350}`
  })
}

test "a change to one font leaves another alone" {
  with_latin(() => {
    other = add_font_with("Italic", latin_edits)
    was = admin().get("/fonts/{other}/characters").body

    edits = [set_width("A", :units(610)), remove("space")]
    expect accept(proposed(edits)).status() == 200
    expect admin().get("/fonts/{other}/characters").body == was and revision(other) == 1
  })
}
