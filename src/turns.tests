import keys
import tasks
import server/scenarios { anonymous, wait }
import server/test_db
import ./scenes { admin, census_body, mention, register, test_keys, volunteer, with_server }

with scenarios
with Keys, keys.KeyChecks = test_keys()

test "each kind of caller's write waits for its turn and then succeeds, and a read doesn't wait" {
  with_server(() => {
    vera = volunteer()
    (burial, spare) =
      (register(vera, "burial", "1860-05-01"), register(vera, "burial", "1860-05-02"))
    buried = mention(vera, burial)
    write = each(
      admin().new_request("POST", "/individuals", `{"name":"Ann Quill"}`),
      vera.new_request("POST", "/documents/{burial}/mentions", `{"name":"Ann Quill"}`),
      vera.new_request("DELETE", "/mentions/{buried}", ""),
      vera.new_request("DELETE", "/documents/{spare}", ""),
    )

    began = Clock.monotonic()
    _ = tasks.map_index(2, at => {
      if at == 0 {
        with db.Pool = db.new_pool(), db.Db = test_db.of_scene() {
          db.transaction_no_retry(tx => {
            take_alone(edit tx)
            wait(2s)
            expect vera.get("/mentions/{buried}").status() == 200
          })
        }
      } else {
        wait(1s)
        expect write.send().status() is 201 | 204
        expect Clock.monotonic() - began >= 2s
      }
    })
  })
}

test "those who are slow to send a write hold up nobody else's" {
  with_server(() => {
    (vera, slowly) = (volunteer(), admin().with_slow_body(20s))
    burial = register(vera, "burial", "1860-05-01")
    _ = tasks.map_index(max_writers + 2, at => {
      if at > 0 {
        expect slowly.post("/censuses", census_body("East {at}", "1851-03-30")).status() == 201
      } else {
        wait(1s)
        _ = mention(vera.with_timeout(1s), burial)
      }
    })
  })
}

test "a write is refused for its caller, then for their role, and then for its size" {
  with_server(() => {
    too_long = census_body("x".repeat(65_536), "1851-03-30")
    expect [anonymous(), volunteer(), admin()].map(
      by => by.put("/censuses/1/date", too_long).status()
    ) == [401, 403, 413]
  })
}
