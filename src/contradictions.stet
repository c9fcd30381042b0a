// The refusal of a grouping, which names the documents that clash, and of a change to a census,
// which names the people whom it would rule out.
import error
import json { Json }
import server/http
import ./documents { Document }
import ./grouping { Clash, Reason }
import ./mentions { Mention, sightings_of }
import ./sightings { BirthRange }

// Every pair in a large grouping may clash, so a reply lists the first few and counts them all.
pub const max_listed = 50

const attachment_name: Str = "contradiction"

data Side is Json { id: Int, name: Text, birth_range: BirthRange, document: Document }
data NamedClash is Json { reason: Reason, mentions: [Side; 2] }
data Body is Json { error: Text, code: Text, clash_count: Int, clashes: List<NamedClash> }

fn Side.new(mention: Mention) -> Side {
  Side {
    id: mention.mention_id.value,
    name: mention.name,
    birth_range: mention.sighting().births(),
    document: mention.document,
  }
}

table explain(reason: Reason) -> Str {
  :same_census          => "nobody appears twice in one census"
  :buried_twice         => "nobody is buried on two different days"
  :alive_after_burial   => "nobody is alive after their burial"
  :no_common_birth_year => "no birth year fits both"
}

fn NamedClash.sentence(self) -> Text {
  [a, b] = @mentions
  "Mention {a.id} ({a.document.title}) and mention {b.id} ({b.document.title}) can't be one person: {explain(@reason)}."
}

spec fn Side.is_of(self, mention: Mention) -> Bool {
  @id == mention.mention_id.value
    and @name == mention.name
    and @document == mention.document
    and @birth_range == mention.view().birth_range
}

fn Body.new(group: [Mention], clashes: [Clash]) -> Body {
  require not clashes.is_empty()
  proved require grouping.are_the_clashes_of(clashes, sightings_of(group))
  proved require clashes.size == grouping.clash_count(sightings_of(group))

  // It counts every pair that clashes, and lists them all if there are no more than 50.
  claim result.clash_count == grouping.clash_count(sightings_of(group))
  claim result.clashes.size == min(result.clash_count, 50)

  // Each names its own pair's documents, with a reason that's true of them.
  claim every at, named in result.clashes {
    (a, b) = (group[clashes[at].first], group[clashes[at].second])
    named.mentions[0].is_of(a)
      and named.mentions[1].is_of(b)
      and named.reason.is_true_of(a.sighting(), b.sighting())
  }

  named = clashes.first_items(max_listed).map(clash => NamedClash {
    reason: clash.reason,
    mentions: [Side(group[clash.first]), Side(group[clash.second])],
  })

  Body {
    error: named[0].sentence(),
    code: "contradiction",
    clash_count: clashes.size,
    clashes: named,
  }
}

// The clashes' positions are in `group`, so it has to be the very list that was judged.
pub fn refusal(group: [Mention], clashes: [Clash]) -> error.Error {
  require not clashes.is_empty()
  proved require grouping.are_the_clashes_of(clashes, sightings_of(group))
  proved require clashes.size == grouping.clash_count(sightings_of(group))

  body = Body(group, clashes)

  // An error's own message is logged, so it can't hold what people have typed.
  conflict = error.conflict("These mentions can't be one person.", code: "contradiction")
  error.with_attachment(conflict, attachment_name, json.encode(body).into_bytes())
}

pub table CensusChange | subject: Str     | harm: Str {
  settings             | "Those settings" | "no birth year"
  date                 | "That date"      | "no birth year, or alive after their burial"
}

data ChangeBody is Json {
  error: Text,
  code: Text,
  individual_count: Int,
  individual_ids: List<Int>,
}

pub fn refusal_of_change(
  change: CensusChange,
  individual_count: Int,
  take individual_ids: List<Int>,
) -> error.Error {
  people = individual_count.with_noun("individual", "individuals")
  body = ChangeBody {
    error: "{change.subject} would leave {people} {change.harm}.",
    code: "would_contradict",
    individual_count,
    individual_ids,
  }

  conflict = error.conflict("That change would rule someone out.", code: "would_contradict")
  error.with_attachment(conflict, attachment_name, json.encode(body).into_bytes())
}

// Makes the response for any of the server's errors.
pub fn respond(request: http.Request, failure: error.Error) -> http.Response {
  for (name, body) in failure.attachments() {
    if name == attachment_name { return http.json(failure.status, body.utf8_lossy()) }
  }

  http.json_errors(request, failure)
}
