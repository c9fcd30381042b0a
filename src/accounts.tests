import codec
import keys
import tasks
import server/scenarios { anonymous, kill, start, start_command }
import server/test_db
import server/two_worlds
import ./scenes {
  admin, census_body, is_conflict, mention, propose, register, researcher, shut_out, test_keys,
  volunteer, with_new_token, with_server,
}

with scenarios
with Keys, keys.KeyChecks = test_keys()

test "only admins hand out tokens, and a new token ends the last one" {
  with_server(() => {
    rhys = researcher()
    expect rhys.post("/accounts", `{"name":"eve","role":"admin"}`).status() == 403
    expect rhys.post("/accounts/2/token", "").status() == 403
    expect anonymous().post("/accounts/2/token", "").status() == 401
    expect admin().post("/accounts/2/token", "").status() == 201
    expect rhys.post("/censuses", census_body("Eastmarch 1851", "1851-03-30")).status() == 401
  })
}

test "a token needs an account, and an account needs a known role" {
  with_server(() => {
    expect admin().post("/accounts/99/token", "").status() == 404
    refused = admin().post("/accounts", `{"name":"olga","role":"owner"}`)
    expect refused.status() == 400 and refused.text_at("field") == "role"
  })
}

test "the service doesn't start without an ADMIN_TOKEN of 16 bytes" {
  with_server(() => {
    kill()
    _ = Keys.known.swap_remove("ADMIN_TOKEN")
    if each(false, true) { Keys.put("ADMIN_TOKEN", "x".repeat(15)) }
    server = start_command("")
    expect server.wait_for_exit(10s) == 2 and server.stderr().contains("ADMIN_TOKEN")

    Keys.put("ADMIN_TOKEN", "x".repeat(16))
    start([])
    expect signs_in("x".repeat(16))
  })
}

test "account 1 can't be given a token, but another admin can" {
  with_server(() => {
    refused = admin().post("/accounts/1/token", "")
    expect is_conflict(refused, "token_is_a_setting")
    expect refused.text_at("error").contains("change ADMIN_TOKEN")
    expect admin().get("/censuses").status() == 200
    for lesser in [volunteer(), researcher()] {
      expect lesser.post("/accounts/1/token", "").status() == 403
    }

    id = scenes.add_account("ada", "admin")
    (former, ada) = (with_new_token("ada", id), with_new_token("ada", id))
    expect former.get("/censuses").status() == 401
    expect is_conflict(ada.post("/accounts/1/token", ""), "token_is_a_setting")
  })
}

// Returns the account that a token signs in as, by whom its work is put down to.
fn account_of(token: Str, document_id: Int) -> Int? {
  reply = scenes.with_token("someone", token)
    .post("/documents/{document_id}/mentions", `{"name":"Ann Quill"}`)
  if reply.status() == 401 { none } else { reply.int_at("added_by") }
}

type Replacement = setting | token_of(Int)

// Whatever is answered with success has to end every token that the account had.
test "each account has just its latest token, and account 1's is ADMIN_TOKEN" {
  with_server(() => {
    burial = register(admin(), "burial", "1860-05-01")
    expect scenes.add_account("ada", "admin") == 2
    var setting: Text = scenes.admin_token
    var issued: List<Text> = [copy setting], latest = Map.of_pairs([(copy setting, 1)])
    for turn in 0..3 {
      (account, token) = match each(Replacement.setting, :token_of(1), :token_of(2)) {
        :setting => {
          setting = "the admin's token, number {turn}"
          Keys.put("ADMIN_TOKEN", setting)
          start([])
          (1, copy setting)
        }
        :token_of(id) => {
          reply = scenes.with_token("admin", setting).post("/accounts/{id}/token", "")
          if reply.status() != 201 { continue }
          (id, reply.text_at("token"))
        }
      }

      issued.push(token)
      latest.retain((_, owner) => owner != account)
      latest[token] = account
      for tried in issued {
        expect account_of(tried, burial) == latest.get(tried)
        expect (latest.get(tried) == 1) == (tried == setting)
      }
    }
  })
}

fn signs_in(token: Str) -> Bool {
  status = scenes.with_token("someone", token).get("/censuses").status()
  expect status is 200 | 401
  status == 200
}

test "a repeated request for a token leaves the first token working" {
  with_server(() => {
    path = "/accounts/{scenes.add_account("vera", "volunteer")}/token"
    retrying = admin().with_header("idempotency-key", "first")
    first = retrying.post(path, "")
    expect first.status() == 201
    expect is_conflict(retrying.post(path, ""), "already_done")
    expect signs_in(first.text_at("token"))

    racing = admin().with_header("idempotency-key", "second")
    twins = simulate(only: [], () => tasks.map_index(2, _ => racing.post(path, "")))
      .sorted_by(reply => reply.status())
    expect twins[0].status() == 201 and is_conflict(twins[1], "already_done")
    second = twins[0].text_at("token")
    expect signs_in(second) and not signs_in(first.text_at("token"))

    keyless = admin().post(path, "")
    expect keyless.status() == 201
    expect signs_in(keyless.text_at("token")) and not signs_in(second)
  })
}

test "a token isn't stored, even for a retry" {
  with_server(() => {
    _ = researcher()
    tokens = ["first", "second"].map(key => {
      retrying = admin().with_header("idempotency-key", key)
      token = retrying.post("/accounts/2/token", "").text_at("token")
      expect not retrying.post("/accounts/2/token", "").contains(token)
      token
    })

    expect tokens[0] != tokens[1]

    stored = test_db.read_rows().map(row => row.value).join(" ")
    expect stored.contains("rhys")
    for token in tokens {
      expect not stored.contains(token) and not stored.contains(codec.hex(token))
    }
  })
}

test "nobody without a working token can tell what's in the study" {
  set_time_limit(5m)
  two_worlds.run(with_server, worlds => {
    (rhys, former) = (researcher(), shut_out("fay"))
    _ = worlds.secretly(owner: rhys, outsiders: [anonymous(), former], () => {
      counted = mention(rhys, scenes.page(rhys, scenes.census(rhys, "1851-03-30")), 30)
      propose(rhys, [counted, mention(rhys, register(rhys, "burial", "1860-05-01"))])
    })

    // The test can't make these two up.
    for outsider in [anonymous(), former] {
      _ = scenes.merge(outsider, 1, 2)
      _ = outsider.delete("/documents/1")
    }
  })
}
