// Keeping sample lines.
import ../main
import ./helpers/clients { add_contributor, admin }
import ./helpers/edits { set_width }
import ./helpers/requests { accept, add_font, add_sample, proposed, revision }
import ./helpers/setups { with_b_from_a, with_latin }

with main

test "maintainers keep sample lines, whose lengths follow the font" {
  with_latin(() => {
    ann = add_contributor("ann")
    expect add_sample("A Ấ", ann).status() == 403
    expect add_sample("A Ấ", admin()).body == `{"id":1,"length":1450}` and revision() == 2
    expect add_sample("ẤB", admin()).text_at("error") == "The font lacks character 2 of the line."

    expect accept(proposed([set_width("A", :units(610))])).status() == 200
    expect ann.get("/fonts/1/samples").json_at("items") == `[{"id":1,"text":"A Ấ","length":1470}]`

    expect ann.delete("/fonts/1/samples/1").status() == 403
    expect admin().delete("/fonts/{add_font("Italic")}/samples/1").status() == 404
    expect admin().delete("/fonts/1/samples/1").status() == 204 and revision() == 4
    expect ann.get("/fonts/1/samples").int_at("items.size") == 0
  })
}

test "a sample has 1 to 500 characters" {
  with_b_from_a(() => {
    longest = add_sample("b".repeat(500), admin())
    expect longest.status() == 201 and longest.int_at("length") == 50_000
    for size in [501, 0] { expect add_sample("b".repeat(size), admin()).status() == 400 }
    expect revision() == 2
  })
}
