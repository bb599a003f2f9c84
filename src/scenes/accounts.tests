// Who may add accounts, and which of their tokens work.
import sql
import server/scenarios { TestClient, anonymous, start }
import server/test_db
import ../main { with_server }
import ./helpers/clients {
  add_account, add_contributor, admin, holder_of, issue_token, post_account, with_token,
}
import ./helpers/edits { set_width }
import ./helpers/requests { accept_at, expect_conflict, propose, proposed, width_of }
import ./helpers/rows { account_rows, font_rows, run_sql }
import ./helpers/setups { with_latin, with_texts }
import ./helpers/timing { outlast_token }

with main

test "only the admin adds a maintainer, or issues another maintainer's token" {
  with_server(() => {
    (mo, pat) = (add_account("mo", :maintainer), add_account("pat", :maintainer))
    was = account_rows()
    for reply in [post_account(mo, "spare", :maintainer), issue_token(mo, 3)] {
      expect reply.status() == 403 and reply.text_at("code") == "admin_only"
    }

    expect pat.get("/fonts").status() == 200
    expect issue_token(mo, 1).status() == 409 and issue_token(mo, 9999).status() == 404
    expect account_rows() == was
  })
}

test "maintainers see every account, in pages, and nothing about its token" {
  with_server(() => {
    (mo, pat) = (add_account("mo", :maintainer), add_account("pat", :maintainer))
    ann = holder_of(issue_token(mo, post_account(mo, "ann", :contributor).int_at("id")))
    expect ann.get("/accounts").status() == 403
    expect issue_token(admin(), 2).status() == 201

    all = [
      `{"id":1,"name":"admin","role":"maintainer"}`,
      `{"id":2,"name":"mo","role":"maintainer"}`,
      `{"id":3,"name":"pat","role":"maintainer"}`,
      `{"id":4,"name":"ann","role":"contributor"}`,
    ]
    for reader in [admin(), pat] {
      expect reader.get("/accounts").json_at("items") == "[{all.join(",")}]"
      first = reader.get("/accounts?limit=3")
      expect first.json_at("items") == "[{all[..3].join(",")}]"
      expect reader.get("/accounts?after={first.text_at("next")}").json_at("items") == "[{all[3]}]"
    }

    expect ann.get("/accounts").status() == 401 and anonymous().get("/accounts").status() == 401
  })
}

test "an account that's added as a maintainer's can accept a proposal" {
  with_latin(() => {
    mo = add_account("mo", :maintainer)
    accounts_before = account_rows()
    expect accept_at(proposed([set_width("A", :units(610))]), 1, mo).status() == 200
    expect width_of("A") == 610
    expect account_rows() == accounts_before  // The access test can't check this route for that.
  })
}

test "only maintainers hand out tokens, and a new token ends the last one" {
  with_server(() => {
    ann = add_contributor("ann")
    expect issue_token(anonymous(), 2).status() == 401
    expect issue_token(ann, 2).status() == 403
    expect issue_token(admin(), 2).status() == 201
    expect issue_token(ann, 2).status() == 401
  })
}

test "the admin's account can't be given a second token" {
  with_server(() => {
    reply = issue_token(add_account("mo", :maintainer), 1)
    expect_conflict(reply, "token_is_setting")
  })
}

test "a new ADMIN_TOKEN ends the last one, but not the tokens that the admin issued" {
  with_server(() => {
    (ann, mo) = (add_contributor("ann"), add_account("mo", :maintainer))
    next_token = "the admin's next token for tests"
    Keys.put("ADMIN_TOKEN", next_token.bytes)
    start([])

    expect admin().get("/fonts").status() == 401
    for client in [with_token("admin", next_token), ann, mo] {
      expect client.get("/fonts").status() == 200
    }
  })
}

test "a token that an older build stored for the admin's account doesn't work" {
  with_server(() => {
    mo = add_account("mo", :maintainer)
    run_sql("delete from account where id = 1")
    run_sql("update account set id = 1")
    expect mo.get("/fonts").status() == 401 and admin().get("/fonts").status() == 200
  })
}

test "every account has just one token that works, however often it's replaced" {
  id = each(1..=3)
  with_server(() => {
    firsts = [admin(), add_account("mo", :maintainer), add_contributor("ann")]
    var holders: List<TestClient> = [copy firsts[id - 1]]
    for _ in 0..2 {
      reply = issue_token(admin(), id)
      if reply.status() == 201 { holders.push(holder_of(reply)) }
      expect holders.map(holder => holder.get("/fonts").status())
        == List.filled(holders.size - 1, 401) + [200]
    }
  })
}

test "a maintainer whose token is replaced can't get another by a request that had begun" {
  with_server(() => {
    mo = add_account("mo", :maintainer)
    expect outlast_token(mo, "POST", "/accounts/2/token", "\{}").status() == 401
  })
}

test "no route saves anything for a token that has been replaced" {
  set_time_limit(5m)
  (method, path, body) = each(
    ("POST", "/accounts", `{"name":"mo again","role":"contributor"}`),
    ("POST", "/accounts/3/token", "\{}"),
    ("POST", "/fonts", `{"name":"Italic"}`),
    ("POST", "/fonts/1/freeze", `{"revision":5,"characters":["A"]}`),
    ("POST", "/fonts/1/samples", `{"text":"A"}`),
    ("DELETE", "/fonts/1/samples/1", "\{}"),
    ("POST", "/fonts/1/documents", `{"title":"No","measure":1,"paragraphs":["A"]}`),
    ("DELETE", "/fonts/1/documents/1", "\{}"),
    ("POST", "/fonts/1/documents/1/seal", `{"revision":5}`),
    (
      "POST",
      "/fonts/1/proposals",
      `{"title":"No","edits":[{"character":"space","change":"remove"}]}`,
    ),
    ("PUT", "/proposals/2", `{"title":"No","edits":[{"character":"space","change":"remove"}]}`),
    ("DELETE", "/proposals/2", "\{}"),
    ("POST", "/proposals/2/accept", `{"revision":5}`),
    ("POST", "/proposals/2/reject", "\{}"),
  )

  with_texts(() => {
    mo = add_account("mo", :maintainer)
    _ = add_contributor("ann")
    expect propose(mo, [set_width("A", :units(610))]).int_at("id") == 2
    other_accounts: Sql = "select account::text from account where id <> 2 order by id"
    was = (test_db.rows(other_accounts), font_rows())
    expect outlast_token(mo, method, path, body).status() == 401
    expect (test_db.rows(other_accounts), font_rows()) == was

    // The request itself is a good one.
    renewed = holder_of(issue_token(admin(), 2))
    expect renewed.with_slow_body(2s).call(method, path, body).status() < 300
  })
}
