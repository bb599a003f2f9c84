// Keeping documents, and showing their lines.
import tasks
import ../core/designs { Name }
import ../core/plain_text { line, soften }
import ../main
import ./helpers/clients { add_contributor, admin }
import ./helpers/edits { add_letter, remove }
import ./helpers/requests {
  accept, add_document, add_font, document, expect_conflict, lines_at, post_document, proposed,
  revision, seal_at,
}
import ./helpers/rows { run_sql }
import ./helpers/setups { with_small_font }

with main

test "maintainers keep documents, which anyone can read with their lines" {
  with_small_font(() => {
    ann = add_contributor("ann")
    expect post_document(["aa"], 450, ann).status() == 403
    expect post_document(["aa", "aa~aaa"], 450, admin()).body == `{"id":1}` and revision() == 2
    expect ann.get("/fonts/1/documents/1").body == soften(
      `{"id":1,"title":"Old","measure":450,"is_sealed":false,"paragraphs":[`
        + `{"text":"aa","lines":[{"start":0,"text":"aa","length":200,"is_overfull":false}]},`
        + `{"text":"aa~aaa","lines":[{"start":0,"text":"aa-","length":260,"is_overfull":false},`
        + `{"start":3,"text":"aaa","length":300,"is_overfull":false}]}]}`
    )

    expect ann.delete("/fonts/1/documents/1").status() == 403
    expect admin().delete("/fonts/1/documents/1").status() == 204 and revision() == 3
    expect document(1).status() == 404 and admin().delete("/fonts/1/documents/1").status() == 404
  })
}

test "documents are listed in pages, and only under their own font" {
  with_small_font(() => {
    for measure in 1..=3 { expect add_document(["a"], measure) == measure }
    all = List.filled_by(3, at => {
      "\{\"id\":{at + 1},\"title\":\"Old\",\"measure\":{at + 1},\"is_sealed\":false}"
    })

    first = admin().get("/fonts/1/documents?limit=2")
    second = admin().get("/fonts/1/documents?after={first.text_at("next")}")
    expect first.json_at("items") == "[{all[..2].join(",")}]"
    expect second.json_at("items") == "[{all[2]}]"

    expect admin().get("/fonts/2/documents").status() == 404
    expect post_document(["a"], 1, admin(), 2).status() == 404
    expect admin().get("/fonts/{add_font("Italic")}/documents").json_at("items") == "[]"
    expect admin().get("/fonts/2/documents/1").status() == 404
    expect admin().delete("/fonts/2/documents/1").status() == 404
    for seen in [0, 4] { expect seal_at(1, seen, admin(), 2).status() == 404 }
    expect document(1).status() == 200 and revision(2) == 0
  })
}

test "a document is refused just past each of its limits" {
  with_small_font(() => {
    half = "à".repeat(25_000)
    refused: List<List<Text>> = [
      [],
      [""],
      [" a"],
      ["a", "a "],
      List.filled(1_001, "a"),
      [half, half + "a"],
    ]
    for paragraphs in refused {
      expect post_document(paragraphs, 450, admin()).status() == 400
    }

    for measure in [0, 1_000_000_001] {
      expect post_document(["a"], measure, admin()).status() == 400
    }

    for title in ["", "à".repeat(201), "\u{0}"] {
      expect post_document(["a"], 450, admin(), title: title).status() == 400
    }

    expect revision() == 1
    expect post_document([half, half], 1, admin(), title: "à".repeat(200)).status() == 201
    expect document(add_document(List.filled(1_000, "a"), 1_000_000_000)).int_at("paragraphs.size")
      == 1_000
  })
}

test "a font has at most 100 documents, even if several are added at once" {
  with_small_font(() => {
    run_sql("""
      insert into document (font_id, title, measure, paragraphs)
      select 1, 'Old', 1, array['a'] from generate_series(1, 98)
      """)
    replies = tasks.map_index(4, _ => post_document(["a"], 450, admin()))
    expect replies.map(reply => reply.status()).sorted() == [201, 201, 409, 409]
    expect_conflict(post_document(["a"], 450, admin()), "too_many_documents")
    expect revision() == 3
  })
}

test "a paragraph has no lines while the font lacks one of its characters" {
  with_small_font(() => {
    expect_conflict(post_document(["i", "ab"], 450, admin()), "not_in_font")
    id = add_document(["aa", "i"], 450)
    expect accept(proposed([remove("a"), remove("aacute"), remove("agrave")])).status() == 200
    expect document(id).json_at("paragraphs.0") == `{"text":"aa","lines":null}`
    expect lines_at(document(id), "paragraphs.1.lines") == [line(0, "i", 40)]
    expect_conflict(seal_at(id, revision(), admin()), "not_in_font")
    expect admin().delete("/fonts/1/documents/{id}").status() == 204
  })
}

test "a paragraph is stored as it was sent, whatever it means to the database" {
  with_small_font(() => {
    paragraphs: List<Text> = ["NULL", `{"a",\}`, "\ta\n", "\u{A0}𠀀'"]
    letters = Set.of(paragraphs.join("").char_list()).keys().filter(letter => letter != 'a')
    edits = letters.map(letter => add_letter(Name("u{Int(letter)}"), letter, :units(1)))
    expect accept(proposed(edits)).status() == 200
    shown = document(add_document(paragraphs, 450))
    for at, text in paragraphs { expect shown.text_at("paragraphs.{at}.text") == text }
  })
}
