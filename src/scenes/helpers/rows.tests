// Ways to look at the scene's database, or change it, without going through the server.
import error
import sql
import server/db
import server/test_db

// These say what's stored, so that a test can expect that a request has changed none of it.
pub fn all_rows() -> Text { account_rows() + font_rows() }

pub fn account_rows() -> Text {
  "{test_db.rows("select account::text from account order by id")}"
}

// Every font, and all that belongs to one.
pub fn font_rows() -> Text {
  [
    test_db.rows("select font::text from font order by id"),
    test_db.rows("select font_character::text from font_character order by font_id, name"),
    test_db.rows("select sample::text from sample order by id"),
    test_db.rows("select document::text from document order by id"),
    test_db.rows("select proposal::text from proposal order by id"),
  ]
    .map(rows => "{rows}")
    .join("\n")
}

// Sends a statement straight to the scene's database, as another program might.
pub fn run_sql(statement: sql.Statement) {
  with db.Pool = db.new_pool(), db.Db = test_db.of_scene() {
    db.transaction(tx => tx.execute(statement))
  }
}

pub fn expect_broken(rule: Str, statement: sql.Statement) {
  var reason = ""
  run_sql(statement) catch error.Error(failure) { reason = "{failure.reason}" }
  expect reason == "it broke the rule {rule}"
}
