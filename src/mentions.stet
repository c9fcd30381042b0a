// A mention is what one document says about one person, as a volunteer transcribed it.
import error
import json { Json }
import sql { Row }
import server/db { Page, Tx }
import server/http { Created, SignedIn }
import server/row
import server/row_ids { Id }
import server/verbs { Verbs }
import ./access { Mentions, Transcriber, Withdrawer }
import ./documents { Document }
import ./fields { Name, Paging }
import ./rulings { LatestEntry, Ruling }
import ./sightings { Age, BirthRange, CensusAges, RuledAges, Sighting, Years, max_unstated_age }

pub fn add_routes(edit router: http.Router<Text>) {
  router.read("GET /mentions", list_mentions)
  router.query("GET /mentions/:id", show_mention)
  router.change("POST /documents/:id/mentions", transcribe)
  router.change("DELETE /mentions/:id", withdraw_mention)
}

// ## Reading

// A row of `with_documents`. The column `id` is the document's.
pub data Mention is Row {
  mention_id: Id<Mentions>,
  name: Text,
  name_key: Text,
  age: Years?,
  age_margin: Years,
  text: Text,
  added_by: Int,
  individual_id: Int?,
  document: Document,
  census_ages: CensusAges,
  latest_entry: LatestEntry,
}

pub fn with_documents() -> sql.Rows<Mention> {
  """
    select m.id as mention_id, m.name, m.name_key, m.age, m.age_margin, m.text, m.added_by,
      a.individual_id, d.id, d.kind, d.title, d.place, d.date, d.census_id,
      coalesce(c.margin, 0) as margin, coalesce(c.rounded_down, false) as rounded_down,
      r.youngest, r.oldest, r.reason, r.ruled_by, r.ruled_at
    from {access.mentions()} m
    join {access.documents()} d on d.id = m.document_id
    left join {access.censuses()} c on c.id = d.census_id
    left join (
      {access.latest_rulings()} l
      join {access.rulings()} r on r.mention_id = l.mention_id and r.id = l.ruling_id
    ) on l.mention_id = m.id
    left join {access.attachments()} a on a.mention_id = m.id
    """
}

// Use this in place of `individual_id is null`. Postgres expects almost no rows to pass that test,
// so it would look up every mention's document before it returned the first.
pub fn unattached() -> sql.Rows<Mention> {
  """
    select * from {with_documents()} m
    where not exists (select 1 from {access.attachments()} held where held.mention_id = m.mention_id)
    """
}

pub data WithBirths is Row { mention: Mention, earliest_birth: Int, latest_birth: Int }

// This is `Sighting.births` in SQL, for searches. `greatest` skips a null, so a mention with no age
// allows a birth up to its own year.
pub fn with_births(rows: sql.Rows<Mention>) -> sql.Rows<WithBirths> {
  """
    select *,
      date_part('year', date)::int - 1 - coalesce(
        oldest,
        age + greatest(age_margin, margin)
          + case when rounded_down and age >= 15 and age % 5 = 0 then 4 else 0 end,
        {max_unstated_age}) as earliest_birth,
      date_part('year', date)::int - coalesce(
        youngest, greatest(age - greatest(age_margin, margin), 0)) as latest_birth
    from {rows} m
    """
}

pub fn find(edit tx: Tx, id: Int) -> Mention {
  tx.one<Mention>("select * from {with_documents()} m where mention_id = {id}")
    else fail error.not_found("There's no mention {id}.")
}

pub fn Mention.check_unattached(self) {
  if @individual_id is some(owner) {
    fail error.conflict(
      "Mention {@mention_id.value} belongs to individual {owner}.",
      code: "already_attached",
    )
  }
}

pub fn Mention.sighting(self) -> Sighting {
  // The rules are given this mention's own census, date and age.
  claim result.mention_id == @mention_id.value and result.date == @document.date
  claim match result.occasion {
    :census(id) => @document.kind is :census and @document.census_id == some(id)
    :baptism => @document.kind is :baptism
    :burial => @document.kind is :burial
  }

  claim if result.age is some(age) {
    @age == some(age.years) and age.margin == @age_margin
  } else {
    @age is none
  }

  // And its census's settings, and the ruling in force.
  claim result.census_ages == @census_ages
  claim if result.ruled is some(ages) {
    @latest_entry.youngest == some(ages.youngest) and @latest_entry.oldest == some(ages.oldest)
  } else {
    @latest_entry.youngest is none
  }

  Sighting {
    mention_id: @mention_id.value,
    occasion: @document.occasion(),
    date: @document.date,
    age: @age.map(years => Age { years, margin: @age_margin }),
    census_ages: @census_ages,
    ruled: @latest_entry.ruling()
      .map(ruling => RuledAges { youngest: ruling.youngest, oldest: ruling.oldest }),
  }
}

pub spec fn sightings_of(group: [Mention]) -> [Sighting] {
  group.map(mention => mention.sighting())
}

// A mention as a reply shows it.
pub data View {
  id: Id<Mentions>,
  name: Text,
  age: Years?,
  age_margin: Years,
  text: Text,
  added_by: Int,
  individual_id: Int?,
  birth_range: BirthRange,
  ruling: Ruling?,
  document: Document,
}

pub View is Json { writes_null = true }
pub View is row_ids.Searchable { skip ruling }  // It's only deleted with the mention.

// Whether everything but the birth range is the mention's own, unchanged.
pub spec fn View.shows(self, mention: Mention) -> Bool {
  @id == mention.mention_id
    and @name == mention.name
    and @age == mention.age
    and @age_margin == mention.age_margin
    and @text == mention.text
    and @added_by == mention.added_by
    and @individual_id == mention.individual_id
    and @ruling == mention.latest_entry.ruling()
    and @document == mention.document
}

// Whether a reader who has only what's shown, and the census's settings, could accept this birth
// year. The person was one of two ages on that date, depending on their birthday.
pub spec fn View.allows(self, census: CensusAges, birth_year: Int) -> Bool {
  after_birthday = @document.date.year - birth_year
  any age in [after_birthday - 1, after_birthday] {
    age >= 0
      and if @ruling is some(ruling) {
        ruling.youngest <= age <= ruling.oldest
      } else if @age is some(stated) {
        margin = max(@age_margin, census.margin)
        top = if census.rounded_down and stated >= 15 and stated % 5 == 0 {
          stated + 4
        } else {
          stated
        }

        stated - margin <= age <= top + margin
      } else {
        age <= 125
      }
  }
}

pub fn Mention.view(self) -> View {
  claim result.shows(self)
  claim every year: Int {
    result.birth_range.includes(year) == result.allows(@census_ages, year)
  }

  View {
    id: @mention_id,
    name: @name,
    age: @age,
    age_margin: @age_margin,
    text: @text,
    added_by: @added_by,
    individual_id: @individual_id,
    birth_range: @sighting().births(),
    ruling: @latest_entry.ruling(),
    document: @document,
  }
}

fn show_mention(_: SignedIn<Text>, edit tx: Tx, id: Int) -> View { find(edit tx, id).view() }

data Filter is http.Query { document_id: Int? = none, name: Name? = none, attached: Bool? = none }

fn list_mentions(_: SignedIn<Text>, filter: Filter, paging: Paging) -> Page<View> {
  var rows = match filter.attached {
    none => with_documents()
    some(true) => with_documents().where("individual_id is not null")
    some(false) => unattached()
  }

  if filter.document_id is some(document_id) { rows = rows.where("id = {document_id}") }
  page = db.page<Mention>(fields.search_by_name(rows, filter.name), "mention_id", paging.page())
  Page { items: page.items.map(mention => mention.view()), next: page.next }
}

// ## Transcribing

type Wording = Text where it.char_count() <= 2000, "must have at most 2000 characters"

data Transcription is Json {
  name: Name,
  age: Years? = none,
  age_margin: Years = 0,
  text: Wording = "",
}

fn transcribe(caller: Transcriber, edit tx: Tx, id: Int, new: Transcription) -> Created<View> {
  document = error.found(tx.find<Document>(access.documents(), id))
  error.check(new.age is not none or new.age_margin == 0, "An age_margin needs an age.")

  mention_id = row.required(tx.execute_one<Int>("""
    insert into {access.own_mentions(caller)}
      (document_id, name, name_key, age, age_margin, text, added_by)
    values ({document.id}, {new.name}, {fields.person_key(new.name)}, {new.age}, {new.age_margin},
      {new.text}, {caller.account_id})
    returning id
    """))
  Created(find(edit tx, mention_id).view())
}

// A transcription is never edited. To correct one, withdraw it and transcribe it again.
fn withdraw_mention(caller: Withdrawer, edit tx: Tx, id: Int) {
  mention = find(edit tx, id)
  mention.check_unattached()
  deleted =
    tx.execute_and_count("delete from {access.mentions_to_withdraw(caller)} where id = {id}")
  if deleted > 0 { return }
  if mention.added_by == caller.account_id {
    fail error.forbidden("Only a researcher can withdraw a mention that has been ruled on.")
  }

  fail error.forbidden("Someone else transcribed that mention.")
}
