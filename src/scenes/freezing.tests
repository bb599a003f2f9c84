// Freezing characters, and the changes that are then refused.
import ../core/designs { Design, Name }
import ../core/latin
import ../main
import ./helpers/clients { add_contributor, admin }
import ./helpers/edits { add, add_letter, latin_edits, remove, set_width }
import ./helpers/requests {
  accept, accept_at, add_font, character, expect_conflict, freeze_at, names_at, propose, proposed,
  review, width_of,
}
import ./helpers/rows { expect_broken }
import ./helpers/setups { add_font_with, with_b_from_a, with_font, with_latin }

with main

test "only a maintainer freezes, and it's all of the characters or none" {
  with_latin(() => {
    expect freeze_at(["A"], 1, add_contributor("ann")).status() == 403
    expect freeze_at(["A", "B"], 1, admin()).json_at("characters") == `["B"]`
    expect_conflict(freeze_at(["A"], 0, admin()), "stale_revision")
    expect character("A").json_at("is_frozen") == "false"

    expect freeze_at(["A"], 1, admin()).int_at("revision") == 2
    expect character("A").json_at("is_frozen") == "true"
    expect character("space").json_at("is_frozen") == "false"
  })
}

test "a freeze may name no characters or one twice, and leaves their sources unfrozen" {
  with_b_from_a(() => {
    expect freeze_at([], 1, admin()).int_at("revision") == 2
    expect freeze_at(["b", "b"], 2, admin()).int_at("revision") == 3
    expect character("b").json_at("is_frozen") == "true"
    expect character("a").json_at("is_frozen") == "false"
  })
}

test "every frozen character is kept, whichever request froze it" {
  with_latin(() => {
    many = List.filled_by(1200, number => Name("c{number}"))
    added = many.map(character => add(character, Design { width: :units(1) }))
    expect accept(proposed(added)).status() == 200
    expect freeze_at(many, 2, admin()).status() == 200
    expect freeze_at(["space", "A", "acute"], 3, admin()).status() == 200

    tried: List<Name> = ["A", "acute", "c0", "c1199", "c999", "space"]
    for name in tried {
      reply = propose(admin(), [set_width(name, :units(7))])
      expect_conflict(reply, "frozen_width")
      expect names_at(reply, "characters") == [name]
    }

    expect accept(proposed([set_width("circumflex", :units(7))])).status() == 200
  })
}

test "freezing a character leaves its namesake in another font free to change" {
  with_latin(() => {
    other = add_font_with("Italic", latin_edits)
    was = admin().get("/fonts/{other}/characters").body

    expect freeze_at(["A"], 1, admin()).status() == 200
    expect admin().get("/fonts/{other}/characters").body == was
    wider = proposed([set_width("A", :units(610))], other)
    expect accept_at(wider, 1, admin()).status() == 200
    expect width_of("A") == 600
  })
}

test "a borrowed frozen width stops new proposals, and those made before the freeze" {
  with_latin(() => {
    wider = [set_width("A", :units(601))]
    earlier = proposed(wider)
    expect freeze_at(["Acircumflexacute"], 1, admin()).status() == 200
    for reply in [propose(admin(), wider), review(earlier), accept(earlier)] {
      expect_conflict(reply, "frozen_width")
      expect reply.text_at("error") == "A frozen width would change from 600 to 601."
      expect reply.json_at("characters") == `["Acircumflexacute"]`
    }

    expect width_of("Acircumflexacute") == 600
  })
}

test "a frozen character is still frozen after it has been replaced" {
  with_latin(() => {
    expect freeze_at(["A"], 1, admin()).status() == 200
    edits = [remove("A"), add("A", Design { ..latin.all()["A"], outline: none })]
    expect accept(proposed(edits)).status() == 200
    expect_conflict(propose(admin(), [set_width("A", :units(601))]), "frozen_width")
  })
}

test "a frozen character that isn't typed can be given a letter, for good" {
  untyped = add("b", Design { width: :units(70) })
  with_font([untyped], () => {
    expect freeze_at(["b"], 1, admin()).status() == 200
    expect accept(proposed([remove("b"), add_letter("b", 'x', :units(70))])).status() == 200
    expect_conflict(propose(admin(), [remove("b"), untyped]), "frozen_retyped")
  })
}

test "the database refuses to thaw, delete, rename or move a frozen character" {
  with_latin(() => {
    expect freeze_at(["space"], 1, admin()).status() == 200 and add_font("Italic") == 2
    expect_broken("frozen_stays_frozen", "update font_character set is_frozen = false")
    expect_broken("frozen_is_kept", "delete from font_character")
    expect_broken("frozen_stays_put", "update font_character set name = 'gap' where is_frozen")
    expect_broken("frozen_stays_put", "update font_character set font_id = 2 where is_frozen")
  })
}
