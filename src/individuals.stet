// An individual is a person whom researchers have put together from mentions.
import error
import format
import json { Json }
import sql { Row }
import server/db { Page, Tx }
import server/http { Created, SignedIn }
import server/row
import server/row_ids { Id }
import server/verbs { Verbs }
import ./access { Individuals, Researcher }
import ./attachments
import ./candidates { Subject }
import ./fields { Name, Paging }
import ./mentions { Mention }
import ./near_misses { Reach }
import ./sightings { BirthRange }
import ./suggestions

pub fn add_routes(edit router: http.Router<Text>) {
  router.read("GET /individuals", list_individuals)
  router.query("GET /individuals/:id", show_individual)
  router.query("GET /individuals/:id/near_misses", list_near_misses)
  router.change("POST /individuals", add_individual)
  router.change("PUT /individuals/:id/mentions/:mention_id", attach_mention)
  router.change("DELETE /individuals/:id/mentions/:mention_id", detach_mention)
  router.change("POST /individuals/:id/merge", merge_individuals)
}

// ## Reading

data Individual is Json, Row { id: Id<Individuals>, name: Text }

// One who has been merged keeps their row, so that a link to them still leads to their evidence.
data Stored is Row { individual: Individual, name_key: Text, merged_into: Int? }

fn find_stored(edit tx: Tx, id: Int) -> Stored {
  tx.find<Stored>(access.individuals(), id) else fail error.not_found("There's no individual {id}.")
}

// A change isn't passed on to the survivor of a merge, whose evidence the caller hasn't seen.
fn find(edit tx: Tx, id: Int) -> Individual {
  stored = find_stored(edit tx, id)
  if stored.merged_into is some(survivor) {
    fail error.conflict("Individual {id} was merged into {survivor}.", code: "merged")
  }

  stored.individual
}

data Filter is http.Query { name: Name? = none }

fn list_individuals(_: SignedIn<Text>, filter: Filter, paging: Paging) -> Page<Individual> {
  rows = fields.search_by_name(access.individuals().where("merged_into is null"), filter.name)
  db.page<Individual>(rows, "id", paging.page())
}

// The birth range is never stored, so it can't fall behind the mentions.
data Person is Json {
  id: Id<Individuals>,
  name: Text,
  birth_range: BirthRange,
  mentions: List<mentions.View>,
}

fn Person.new(individual: Individual, evidence: [Mention]) -> Person {
  // The range that's shown is exactly the overlap of those that are shown beside it.
  claim result.mentions.size == evidence.size
  claim every year: Int {
    result.birth_range.includes(year)
      == every shown in result.mentions { shown.birth_range.includes(year) }
  }

  // It shows the mentions as they were transcribed, and the range follows from their ages and
  // dates, and their censuses' settings.
  claim every at in 0..evidence.size { result.mentions[at].shows(evidence[at]) }
  claim every year: Int {
    result.birth_range.includes(year)
      == every at, shown in result.mentions { shown.allows(evidence[at].census_ages, year) }
  }

  Person {
    id: individual.id,
    name: individual.name,
    birth_range: sightings.birth_range(evidence.map(mention => mention.sighting())),
    mentions: evidence.map(mention => mention.view()),
  }
}

fn Individual.with_evidence(self, edit tx: Tx) -> Person {
  Person(self, attachments.evidence_for(edit tx, @id.value))
}

// The paging is for the suggestions.
fn show_individual(
  _: SignedIn<Text>,
  edit tx: Tx,
  request: http.Request,
  id: Int,
  paging: Paging,
) -> http.Response {
  show_or_redirect(edit tx, request, id, :page, paging)
}

data Nearness is http.Query { within: Reach = 5 }

fn list_near_misses(
  _: SignedIn<Text>,
  edit tx: Tx,
  request: http.Request,
  id: Int,
  nearness: Nearness,
  paging: Paging,
) -> http.Response {
  show_or_redirect(edit tx, request, id, :near_misses(nearness.within), paging)
}

// What can be read about one person.
type Topic = page | near_misses(Reach)

fn Topic.path(self, id: Int) -> Href {
  match self {
    :page => "/individuals/{id}"
    :near_misses(_) => "/individuals/{id}/near_misses"
  }
}

data PersonPage is Json { person: format.Flat<Person>, suggestions: Page<mentions.View> }

// A request about someone who was merged is sent on to the survivor.
fn show_or_redirect(
  edit tx: Tx,
  request: http.Request,
  id: Int,
  topic: Topic,
  paging: Paging,
) -> http.Response {
  stored = find_stored(edit tx, id)
  if stored.merged_into is some(survivor) {
    return http.redirect_with_query(topic.path(survivor), request, 308)
  }

  evidence = attachments.evidence_for(edit tx, id)
  subject = Subject(stored.name_key, evidence)
  body = match topic {
    :page => json.encode(PersonPage {
      person: format.Flat(Person(stored.individual, evidence)),
      suggestions: suggestions.for_person(edit tx, subject, paging.page()),
    })
    :near_misses(reach) =>
      json.encode(near_misses.for_person(edit tx, subject, reach, paging.page()))
  }

  http.json(200, body)
}

// ## Grouping

type MentionIds = List<Int> where it.size <= attachments.max_mentions
data NewIndividual is Json { name: Name, mention_ids: MentionIds = [] }

fn add_individual(researcher: Researcher, edit tx: Tx, new: NewIndividual) -> Created<Person> {
  error.check(Set.of(new.mention_ids).size == new.mention_ids.size, "A mention is listed twice.")
  joining = new.mention_ids.map(mention_id => mentions.find(edit tx, mention_id))
  individual = row.required(tx.execute_one<Individual>("""
    insert into {access.individuals_to_change(researcher)} (name, name_key)
    values ({new.name}, {fields.person_key(new.name)}) returning *
    """))
  attachments.add(edit tx, researcher, individual.id.value, joining)
  Created(individual.with_evidence(edit tx))
}

// Attaching a mention that they already have changes nothing.
fn attach_mention(researcher: Researcher, edit tx: Tx, id: Int, mention_id: Int) -> Person {
  individual = find(edit tx, id)
  mention = mentions.find(edit tx, mention_id)
  if mention.individual_id != some(id) { attachments.add(edit tx, researcher, id, [mention]) }
  individual.with_evidence(edit tx)
}

fn detach_mention(researcher: Researcher, edit tx: Tx, id: Int, mention_id: Int) -> Person {
  individual = find(edit tx, id)
  attachments.remove(edit tx, researcher, id, mention_id)
  individual.with_evidence(edit tx)
}

data Merge is Json { absorb: Int }

fn merge_individuals(researcher: Researcher, edit tx: Tx, id: Int, asked: Merge) -> Person {
  error.check(asked.absorb != id, "An individual can't be merged with themselves.")
  survivor = find(edit tx, id)
  absorbed = find(edit tx, asked.absorb)
  attachments.merge(edit tx, researcher, id, absorbed.id.value)

  // Those whom they had absorbed move too, so that an old link never takes more than one hop.
  tx.must_change("""
    update {access.individuals_to_change(researcher)} set merged_into = {id}
    where id = {absorbed.id} or merged_into = {absorbed.id}
    """)
  survivor.with_evidence(edit tx)
}
