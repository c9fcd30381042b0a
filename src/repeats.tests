// Each route that writes has to be in this test's list.
import keys
import server/scenarios
import server/test_db
import ./scenes { is_conflict, test_keys, with_server }

with scenarios
with Keys, keys.KeyChecks = test_keys()

test "a write that's sent again under its key is done once, on every route" {
  with_server(() => {
    by = scenes.admin()
    writes: List<(Str, Str, Text)> = [
      ("POST", "/accounts", `{"name":"vera","role":"volunteer"}`),
      ("POST", "/accounts/2/token", ""),
      ("POST", "/censuses", scenes.census_body("East 1851", "1851-03-30")),
      ("PUT", "/censuses/1/ages", `{"margin":1,"rounded_down":true}`),
      ("PUT", "/censuses/1/date", `{"date":"1851-03-31"}`),
      ("POST", "/documents", scenes.page_body("Folio 1", 1)),
      ("POST", "/documents/1/mentions", `{"name":"Ann Quill"}`),
      ("POST", "/mentions/1/rulings", `{"youngest":1,"oldest":2,"reason":"A slip"}`),
      ("POST", "/individuals", `{"name":"Ann Quill"}`),
      ("POST", "/individuals", `{"name":"Anne Quill"}`),
      ("PUT", "/individuals/2/mentions/1", ""),
      ("POST", "/individuals/1/merge", `{"absorb":2}`),
      ("DELETE", "/individuals/1/mentions/1", ""),
      ("DELETE", "/mentions/1", ""),
      ("DELETE", "/documents/1", ""),
      ("DELETE", "/censuses/1", ""),
    ]

    // Each is repeated at once, and again after each later write, which it mustn't undo.
    var sent = List<scenarios.Call>()
    for at, (method, path, body) in writes {
      sent.push(by.with_header("idempotency-key", "key {at}").new_request(method, path, body))
      expect sent[at].send().status() is 200 | 201 | 204
      saved = test_db.read_rows()
      for repeat in sent {
        reply = repeat.send()
        expect reply.status() is 200 | 201 | 204 or is_conflict(reply, "already_done")
      }

      expect test_db.read_rows() == saved
    }
  })
}
