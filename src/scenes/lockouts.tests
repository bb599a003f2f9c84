// What ends when the admin replaces a maintainer's token.
import random
import sql
import tasks
import server/db
import server/scenarios { TestClient, wait }
import server/test_db
import ../access { Role }
import ../main { with_old_database, with_server }
import ./helpers/clients {
  add_account, add_contributor, admin, holder_of, invite, issue_token, post_account, with_token,
}
import ./helpers/edits { set_width, wider_a }
import ./helpers/requests { amend, edits_of, freeze_at, proposal, propose, revision }
import ./helpers/setups { with_latin, with_small_font }
import ./helpers/timing { outlast_token, race, try_head_starts }

with main

test "a maintainer manages contributors and their own token, until the admin replaces it" {
  with_latin(() => {
    mo = add_account("mo", :maintainer)
    _ = add_account("pat", :maintainer)
    added = post_account(mo, "ann", :contributor)
    expect added.status() == 201
    ann = holder_of(issue_token(mo, added.int_at("id")))
    renewed = holder_of(issue_token(mo, 2))
    expect mo.get("/fonts").status() == 401 and renewed.get("/fonts").status() == 200

    expect issue_token(admin(), 2).status() == 201
    expect [mo, renewed, ann].map(client => freeze_at(["A"], 1, client).status()) == [401, 401, 401]
  })
}

test "no token that a maintainer can obtain changes a font once they're locked out" (seed: u64) {
  set_time_limit(5m)
  with_latin(() => {
    var rng = random.new(seed)
    (mo, pat) = (add_account("mo", :maintainer), add_account("pat", :maintainer))
    _ = add_contributor("ann")

    // Mo keeps every token, and asks for more with the latest one for each account.
    var obtained: List<TestClient> = [copy mo], latest = Map.of_pairs([(2, copy mo)]), last_id = 4
    for _ in 0..20 {
      client = copy latest.values()[rng.below(latest.size)]
      if rng.below(3) == 0 {
        added = post_account(client, "spare", Role.all[rng.below(Role.all.size)])
        if added.status() == 201 { last_id = added.int_at("id") }
      } else {
        id = 1 + rng.below(last_id)
        issued = issue_token(client, id)
        if issued.status() != 201 { continue }
        latest[id] = holder_of(issued)
        obtained.push(latest[id])
      }
    }

    expect issue_token(admin(), 2).status() == 201
    for client in obtained { expect freeze_at(["A"], 1, client).status() == 401 }
    expect freeze_at(["A"], 1, pat).status() == 200
  })
}

test "a locked-out maintainer can't use a contributor's token, and their proposal is kept" {
  with_small_font(() => {
    mo = add_account("mo", :maintainer)
    kept = invite(mo, "cy")
    id = propose(kept, wider_a).int_at("id")
    expect issue_token(mo, 2).status() == 201 and kept.get("/proposals/{id}").status() == 200

    expect issue_token(admin(), 2).status() == 201
    expect kept.get("/proposals/{id}").status() == 401
    expect amend(kept, id, [set_width("a", :units(999))]).status() == 401
    expect kept.delete("/proposals/{id}").status() == 401
    shown = proposal(id)
    expect shown.text_at("status") == "open" and shown.int_at("version") == 0
    expect edits_of(shown) == wider_a

    expect amend(holder_of(issue_token(admin(), 3)), id, wider_a).status() == 200
  })
}

test "a lockout ends just the tokens that are known to be from that maintainer" {
  rows: List<Sql> = [
    """
      insert into account (name, role, token_hash) values
        ('mo', 'maintainer', sha256('an older token of mo')),
        ('gil', 'contributor', sha256('an older token of gil'))
      """,
  ]
  with_old_database(:before_token_issuers, rows, () => {
    (mo, gil) =
      (with_token("mo", "an older token of mo"), with_token("gil", "an older token of gil"))
    (di, ed) = (invite(mo, "di"), invite(mo, "ed"))
    nat = add_account("nat", :maintainer)
    (ed_again, flo) = (holder_of(issue_token(nat, 5)), add_contributor("flo"))

    expect issue_token(admin(), 2).status() == 201
    for ended in [mo, di, ed] { expect ended.get("/fonts").status() == 401 }
    for kept in [ed_again, flo, gil, nat] { expect kept.get("/fonts").status() == 200 }
  })
}

data IssuedToken { holder: TestClient, account: Int, issuer: Int, works: Bool = true }

test "a token works until it's replaced, or the admin replaces its issuer's" (seed: u64) {
  set_time_limit(5m)
  with_server(() => {
    // Accounts 2 and 3 are maintainers', and 4 to 6 are contributors'.
    for id in 2..=6 {
      role: Role = if id <= 3 { :maintainer } else { :contributor }
      expect post_account(admin(), "someone", role).int_at("id") == id
    }

    var rng = random.new(seed)
    var tokens: List<IssuedToken> = [IssuedToken { holder: admin(), account: 1, issuer: 1 }]
    for step in 0..36 {
      (issuer, account) = if step < 2 {
        (1, 2 + step)
      } else {
        (1 + rng.below(3), 2 + rng.below(5))
      }

      if account <= 3 and issuer != 1 and issuer != account { continue }

      by = tokens.first_where(token => token.works and token.account == issuer) else continue
      holder = holder_of(issue_token(by.holder, account))
      for edit token in tokens {
        if token.account == account or (issuer == 1 and token.issuer == account) {
          token.works = false
        }
      }

      tokens.push(IssuedToken { holder, account, issuer })
      for token in tokens {
        expect token.holder.get("/fonts").status() == if token.works { 200 } else { 401 }
      }
    }
  })
}

// ## Requests that overlap a lockout

test "a contributor's write that had begun saves nothing once its token's issuer is locked out" {
  (method, path) =
    each(("POST", "/fonts/1/proposals"), ("PUT", "/proposals/2"), ("DELETE", "/proposals/2"))
  with_small_font(() => {
    kept = invite(add_account("mo", :maintainer), "cy")
    expect propose(kept, wider_a).int_at("id") == 2
    was = admin().get("/fonts/1/proposals").body
    body = `{"title":"No","edits":[{"character":"i","change":"remove"}]}`
    expect outlast_token(kept, method, path, body).status() == 401
    expect admin().get("/fonts/1/proposals").body == was
  })
}

fn lock_fonts_for(time: Duration) {
  end = Clock.now() + time
  with db.Pool = db.new_pool(), db.Db = test_db.of_scene() {
    db.transaction(tx => {
      while Clock.now() < end { _ = tx.all<Int>("select id from font for no key update") }
    })
  }
}

test "a write that's waiting for a font's lock doesn't outlast a lockout" {
  with_small_font(() => {
    mo = add_account("mo", :maintainer)
    _ = tasks.map_index(3, i => {
      wait(100ms * i)
      match i {
        0 => lock_fonts_for(1s)
        1 => expect freeze_at(["a"], 1, mo).status() == 401
        else => expect issue_token(admin(), 2).status() == 201
      }
    })

    expect revision() == 1
  })
}

// The maintainer who has account 2 issues a token just as the admin locks them out. Account 3 is a
// contributor's.
fn race_lockouts(issued_to: Int, from: Duration) {
  var mo = add_account("mo", :maintainer)
  _ = add_contributor("ann")
  try_head_starts(from, step: 1ms, rounds: 20, head_start => {
    (issued, lockout) =
      race(head_start, () => issue_token(mo, issued_to), () => issue_token(admin(), 2))
    is_issued = issued.status() != 401
    if is_issued { expect holder_of(issued).get("/fonts").status() == 401 }
    expect mo.get("/fonts").status() == 401
    mo = holder_of(lockout)
    expect mo.get("/fonts").status() == 200
    is_issued
  })
}

test "a maintainer can't keep a token by replacing it just as the admin does" {
  set_time_limit(5m)
  with_server(() => race_lockouts(issued_to: 2, from: 0ms))
}

test "a maintainer can't keep a contributor's token by issuing it just as they're locked out" {
  set_time_limit(5m)
  with_server(() => race_lockouts(issued_to: 3, from: -8ms))
}
