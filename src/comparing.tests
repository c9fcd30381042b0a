// Compares the server's replies with the model.
import json { Json }
import server/scenarios { Reply, TestClient }
import ./model { Answer, Model }
import ./plain { Ruled, Settings, is_possible }
import ./scenes { ids, is_conflict, missed }

// ## The answer to a change

// Whether the reply is this answer. It doesn't look at a contradiction's clashes.
pub fn is_answer(reply: Reply, answer: Answer) -> Bool {
  match answer {
    :status(status) => reply.status() == status
    :conflict(code) => is_conflict(reply, code)
    :contradiction(_, _) => is_conflict(reply, "contradiction")
    :would_contradict(people) => is_conflict(reply, "would_contradict")
      and reply.int_at("individual_count") == people.size
      and reply.json_at("individual_ids") == json.encode(people)
  }
}

// The same, and a contradiction has to name the right documents too.
pub fn expect_answer(model: Model, answer: Answer, reply: Reply) {
  expect is_answer(reply, answer)
  if answer is :contradiction(group, tried) {
    expect_clashes(Model { ..model, mentions: tried }, group, json.decode<Refusal>(reply.body))
  }
}

pub data ShownDocument { kind: Text, title: Text, date: Text }
data Side { id: Int, birth_range: plain.Range, document: ShownDocument }
data NamedClash { reason: Text, mentions: [Side; 2] }
data Refusal is Json { clash_count: Int, clashes: List<NamedClash> }

fn side_of(model: Model, at: Int) -> Side {
  (source, date) = (model.mentions[at].source, model.mentions[at].date())
  Side {
    id: at + 1,
    birth_range: plain.birth_range([model.mentions[at]]),
    document: ShownDocument { kind: source.kind, title: source.name, date },
  }
}

// No group here has more than 50 pairs, so each that clashes has to be listed.
fn expect_clashes(model: Model, group: [Int], refusal: Refusal) {
  var named = List<(Int, Int)>()
  for clash in refusal.clashes {
    (a, b) = (clash.mentions[0].id - 1, clash.mentions[1].id - 1)
    expect clash.mentions == [side_of(model, a), side_of(model, b)]
    expect plain.broken_rules([model.mentions[a], model.mentions[b]]).has(clash.reason)
    named.push((min(a, b), max(a, b)))
  }

  clashing = group.flat_map(
    a => group
      .filter(b => a < b and not is_possible([model.mentions[a], model.mentions[b]]))
      .map(b => (a, b))
  )
  expect named.sorted() == clashing.sorted() and refusal.clash_count == clashing.size
}

// ## What the study shows

pub data ShownMention is Json {
  id: Int,
  name: Text,
  age: Int?,
  age_margin: Int,
  individual_id: Int?,
  birth_range: plain.Range,
  ruling: Ruled?,
  document: ShownDocument,
}

data ShownMentions is Json { items: List<ShownMention> }

pub fn shown_mentions(by: TestClient) -> List<ShownMention> {
  json.decode<ShownMentions>(by.get("/mentions").body).items
}

data ShownPerson is Json { id: Int, birth_range: plain.Range, mentions: List<ShownMention> }

pub fn as_shown(model: Model, at: Int) -> ShownMention {
  (seen, side) = (model.mentions[at], side_of(model, at))
  ShownMention {
    id: side.id,
    name: seen.name.text,
    age: seen.age?.years,
    age_margin: seen.age?.margin else 0,
    individual_id: model.owners[at],
    birth_range: side.birth_range,
    ruling: seen.ruled,
    document: side.document,
  }
}

pub fn expect_page(model: Model, by: TestClient, person: Int) {
  shown = by.get("/individuals/{person}")
  if model.merged.has(person) {
    expect shown.status() == 308
      and shown.header("location") == "/individuals/{model.last_survivor(person)}"
    return
  }

  evidence = model.evidence(person)
  expect json.decode<ShownPerson>(shown.body) == ShownPerson {
    id: person,
    birth_range: plain.birth_range(evidence),
    mentions: model.held_by(person)
      .sorted_by(at => model.mentions[at].date())
      .map(at => as_shown(model, at)),
  }

  expect ids(shown, "suggestions.items") == model.suggestions(person)
  expect missed(by, person) == model.near_misses(person)
}

data ShownCensus { ages: Settings }
data ShownCensuses is Json { items: List<ShownCensus> }

pub fn shown_settings(by: TestClient) -> List<Settings> {
  json.decode<ShownCensuses>(by.get("/censuses").body).items.map(shown => shown.ages)
}

data Dated { date: Text }
data ShownDates is Json { items: List<Dated> }

// Returns the date of each census, and then of each document.
pub fn shown_dates(by: TestClient) -> List<Text> {
  ["/censuses", "/documents"].flat_map(
    list => json.decode<ShownDates>(by.get(list).body).items.map(shown => copy shown.date)
  )
}

data ShownEntry { youngest: Int?, oldest: Int? }
data ShownEntries is Json { items: List<ShownEntry> }

pub fn expect_rulings(model: Model, by: TestClient, at: Int) {
  made = model.rulings.filter(((ruled_on, _)) => ruled_on == at)
  expect json.decode<ShownEntries>(by.get("/mentions/{at + 1}/rulings").body).items
    == made.map(((_, ruled)) => ShownEntry { youngest: ruled?.youngest, oldest: ruled?.oldest })
}
