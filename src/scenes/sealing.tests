// Sealing documents, and the changes that are then refused.
import ../core/designs { Attachment, Part }
import ../core/editing { Edit }
import ../core/plain_text { line }
import ../main
import ./helpers/clients { add_contributor, admin }
import ./helpers/edits { remove, set_width }
import ./helpers/requests {
  accept, accept_at, add_document, add_font, add_sealed, document, expect_conflict, freeze_at,
  lines_at, proposal, proposed, review, review_of, revision, seal_at, width_of,
}
import ./helpers/rows { expect_broken }
import ./helpers/setups { with_small_font }

with main

test "a sealed document stops just the changes that would reflow it, and can't be deleted" {
  with_small_font(() => {
    id = add_document(["i", "aa aà aa"], 450)
    expect seal_at(id, 2, add_contributor("ann")).status() == 403
    expect_conflict(seal_at(id, 1, admin()), "stale_revision")
    expect seal_at(id, 2, admin()).body == `{"revision":3}`
    expect admin().get("/fonts/1/documents").json_at("items.0.is_sealed") == "true"

    wider = proposed([set_width("a", :units(101))])
    expect review(wider).json_at("documents.0.is_sealed") == "true"
    refusal = accept(wider)
    expect_conflict(refusal, "sealed_document")
    expect refusal.json_at("documents") == "[{id}]"
    expect proposal(wider).text_at("status") == "open"
    expect revision() == 3 and width_of("a") == 100

    balanced = [set_width("a", :units(101)), set_width("space", :units(46))]
    expect accept(proposed(balanced)).status() == 200
    expect lines_at(document(id), "paragraphs.1.lines")
      == [line(0, "aa aà", 450), line(6, "aa", 202)]
    expect_conflict(admin().delete("/fonts/1/documents/{id}"), "sealed_document")
    expect seal_at(id, 4, admin()).int_at("revision") == 5
  })
}

test "the hyphen can't be removed or made too wide for a sealed document's soft hyphen" {
  with_small_font(() => {
    id = add_sealed(["aa~a~i a"], 339)
    (removed, too_wide) =
      (proposed([remove("hyphen")]), proposed([set_width("hyphen", :units(140))]))
    listed = `[{"id":1,"title":"Old","is_sealed":true,"paragraphs":[0],"lines_before":2,`
    expect review(removed).json_at("documents") == listed + `"lines_after":null}]`
    expect review(too_wide).json_at("documents") == listed + `"lines_after":2}]`
    expect review_of(id, removed, admin()).json_at("paragraphs.0.after") == "null"
    for each in [removed, too_wide] { expect_conflict(accept(each), "sealed_document") }

    widest = proposed([set_width("hyphen", :units(139))])
    expect review(widest).json_at("documents") == "[]" and accept(widest).status() == 200
  })
}

test "of two changes that reflow a sealed document only together, the second is refused" {
  with_small_font(() => {
    _ = add_sealed(["aa aà aa"], 460)
    ids = [proposed([set_width("a", :units(102))]), proposed([set_width("space", :units(55))])]
    for id in ids { expect review(id).json_at("documents") == "[]" }

    expect accept(ids[0]).status() == 200
    shown = review(ids[1])
    expect shown.int_at("documents.0.lines_before") == 2
    expect shown.int_at("documents.0.lines_after") == 3
    expect_conflict(accept(ids[1]), "sealed_document")
  })
}

test "a refusal names every sealed document that would reflow, unless another comes first" {
  with_small_font(() => {
    for measure in [200, 200, 900, 200] { _ = add_document(["aa"], measure) }
    for id in [4, 3, 1] { expect seal_at(id, revision(), admin()).status() == 200 }

    wider = [set_width("a", :units(101))]
    id = proposed(wider)
    expect accept(id).json_at("documents") == "[1,4]"
    expect_conflict(accept_at(id, 1, admin()), "stale_revision")

    loose = Part { character: "i", place: :attach(Attachment { anchor: "no", to_anchor: "no" }) }
    unattached = wider[..] + [Edit { character: "aacute", change: :set_parts([loose]) }]
    expect_conflict(accept(proposed(unattached)), "missing_anchor")

    expect freeze_at(["agrave"], revision(), admin()).status() == 200
    expect_conflict(accept(id), "frozen_width")
  })
}

test "the database refuses to unseal, rewrite, move or delete a sealed document" {
  with_small_font(() => {
    expect add_sealed(["aa"], 450) == 1 and add_font("Italic") == 2
    expect_broken("sealed_is_final", "update document set is_sealed = false")
    expect_broken("sealed_is_final", "update document set measure = 1")
    expect_broken("sealed_is_final", "update document set paragraphs = array['a']")
    expect_broken("sealed_is_final", "update document set font_id = 2")
    expect_broken("sealed_is_kept", "delete from document")
  })
}
