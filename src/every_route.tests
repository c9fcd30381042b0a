// Two searches, which try every route with requests that nobody thought of. Both begin from
// `set_up`, and learn from its requests how to call the routes.
import keys
import server/access_test { Customer }
import server/request_search
import server/scenarios { TestClient }
import server/test_db
import ./scenes {
  attach, created, detach, individual, mention, merge, page, researcher, test_keys, volunteer,
  with_server,
}

with scenarios
with Keys, keys.KeyChecks = test_keys()

test "no route lets a volunteer group mentions, or a stranger in" {
  set_time_limit(5m)
  access_test.run(with_server, set_up, [:shared("/*")], read_rows: test_db.rows)
}

test "no request breaks a rule or gets a 500" (seed: request_search.Seed) {
  set_time_limit(5m)
  admin_routes = ["POST /accounts", "POST /accounts/:id/token"]
  request_search.run(with_server, seed, set_up, except: admin_routes, requests: 100)
}

// ## What's checked

// The texts that are saved have `name` in them, since that's how a search knows a leak.
data Study {
  name: Text,
  rhys: TestClient,
  vera: TestClient,
  burial: Int,
  found: List<Int>,  // four of the volunteer's mentions, the first and last of them in the census
}

fn set_up(name: Str) -> Customer {
  study = Study(name)
  study.show_grouping()
  study.show_withdrawing_a_mention()
  vera_id = study.vera.get("/mentions/{study.found[0]}").int_at("added_by")
  hannah = study.show_a_new_individual()
  study.show_rulings()
  study.show_paging(hannah)
  study.show_near_misses()
  study.show_a_new_document()
  study.limits(vera_id)
}

// Who is refused, and the rows that they mustn't change.
fn Study.limits(self, vera_id: Int) -> Customer {
  (rhys, vera) = (@rhys, @vera)
  Customer {
    people: [rhys, vera],
    staff: [scenes.admin()],
    staff_only: ["/accounts/*"],
    refused: [
      (vera, "POST PUT PATCH DELETE /* except /documents/* /mentions/*"),
      (vera, "POST /mentions/:id/rulings"),
      (scenes.shut_out("{@name} junior"), "/* except /healthz"),
    ],
    never_changes: [
      ([vera], "select * from attachment"),
      ([vera], "select * from individual"),
      ([vera], "select * from census"),
      ([vera], "select * from ruling"),
      ([vera], "select * from latest_ruling"),
      ([vera], "select * from document where added_by <> {vera_id}"),
      ([vera], "select * from mention where added_by <> {vera_id}"),
      ([rhys, vera], "select id, name, role, token_hash::text from account"),
    ],
  }
}

// The limits only mean something while the study has rows that the volunteer mustn't change. So
// keep the researcher's page and mention, and the ruling on the volunteer's.
fn Study.new(name: Str) -> Study {
  (rhys, vera) = (researcher("{name} senior"), volunteer(name))
  census_id = show_censuses(rhys, name)
  folio = page(vera, census_id, name)

  // These two stay empty, so only whose they are decides who may withdraw them.
  _ = page(vera, census_id, "{name}'s spare")
  _ = page(rhys, census_id, "{name} senior's spare")
  burial = created(
    vera.post("/documents", scenes.register_body("burial", "{name}'s burial", "1860-05-01"))
  )

  // The volunteer mustn't withdraw these two. They come first, since the test only tries a few
  // mentions, and stops at one that she may withdraw.
  _ = mention(rhys, burial, name: "{name} senior")
  _ = scenes.rule(rhys, mention(vera, burial, name: name), 20, 30, name)
  found = [folio, burial, burial, folio].map(document_id => mention(vera, document_id, name: name))
  Study { name, rhys, vera, burial, found }
}

// ## Showing the searches how to reach each route
//
// No limit depends on the details of these, so they can be changed, as long as they leave a census,
// an individual and an attachment. A new route may need one of its own. Even their order changes
// what the searches try, so afterwards see that `stet test` lists no route under "Not tested".

// Returns a census to add pages to. The spare one has none, so it can be withdrawn.
fn show_censuses(rhys: TestClient, name: Str) -> Int {
  census_id = created(rhys.post("/censuses", scenes.census_body(name, "1851-03-30")))
  _ = created(rhys.post("/censuses", scenes.census_body("{name}'s spare", "1861-04-07")))
  _ = scenes.set_ages(rhys, census_id, 1, true)
  _ = scenes.set_date(rhys, census_id, "1851-03-31")
  census_id
}

fn Study.show_grouping(self) {
  (ann, anne) = (individual(@rhys, @found[..1]), individual(@rhys, @found[1..2]))
  _ = attach(@rhys, ann, @found[2])
  _ = detach(@rhys, ann, @found[2])
  _ = attach(@rhys, ann, @found[2])
  _ = merge(@rhys, ann, anne)

  // A merge only works once, so the searches need some who are still apart.
  apart = List.filled_by(4, _ => individual(@rhys, []))
  _ = merge(@rhys, apart[0], apart[1])
}

fn Study.show_withdrawing_a_mention(self) {
  _ = @vera.delete("/mentions/{mention(@vera, @burial)}")
}

// Their mentions end up unattached, so a search can copy the request that grouped them.
fn Study.show_a_new_individual(self) -> Int {
  pair = [mention(@vera, @burial, name: @name), mention(@vera, @burial, name: @name)]
  hannah = individual(@rhys, pair)
  for mention_id in pair { _ = detach(@rhys, hannah, mention_id) }

  hannah
}

fn Study.entries(self) -> Text { "/mentions/{@found[0]}/rulings" }

fn Study.show_rulings(self) {
  _ = scenes.rule(@rhys, @found[0], 20, 30, @name)
  _ = scenes.lift(@rhys, @found[0])
  _ = @rhys.post(@entries(), `{"lift":false,"youngest":20,"oldest":40,"reason":"A slip"}`)
}

// A search can't make up a cursor. Each list needs two items by now, and the person two
// suggestions.
fn Study.show_paging(self, person: Int) {
  for list in ["/censuses", "/documents", "/mentions", "/individuals", @entries()] {
    _ = @vera.get("{list}?after={@vera.get("{list}?limit=1").text_at("next")}")
  }

  next = @vera.get("/individuals/{person}?limit=1").text_at("suggestions.next")
  _ = @vera.get("/individuals/{person}?after={next}")
}

fn Study.show_near_misses(self) {
  aged = [30, 33, 34].map(age => mention(@vera, @burial, age, @name))
  near = "/individuals/{individual(@rhys, aged[..1])}/near_misses"
  _ = @vera.get("{near}?within=9&after={@vera.get("{near}?limit=1").text_at("next")}")
}

// Its title is free again, so a search can copy the request that added it.
fn Study.show_a_new_document(self) {
  mistake = scenes.register_body("baptism", "{@name}'s mistake", "1820-09-10")
  _ = @vera.delete("/documents/{created(@vera.post("/documents", mistake))}")
}
