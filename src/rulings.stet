// A ruling says which ages a mention really allows, and leaves its transcription alone. Each ruling
// or lift adds an entry that's never changed, and the latest entry decides.
import error
import json { Json }
import sql { Row }
import server/db { Page, Tx }
import server/http { Created, SignedIn }
import server/row
import server/verbs { Verbs }
import ./access { Researcher }
import ./attachments
import ./fields { Explanation, Paging }
import ./mentions
import ./sightings { RuledAges, Years }

pub fn add_routes(edit router: http.Router<Text>) {
  router.query("GET /mentions/:id/rulings", list_entries)
  router.change("POST /mentions/:id/rulings", add_entry)
}

// ## Reading

// An entry that isn't a lift.
pub data Ruling { youngest: Years, oldest: Years, reason: Text, by: Int, at: Moment }
  where youngest <= oldest

pub Ruling is Json

// It has no ages if it's a lift, and nothing at all if the mention has no entries.
pub data LatestEntry is Row {
  youngest: Years?,
  oldest: Years?,
  reason: Text?,
  ruled_by: Int?,
  ruled_at: Moment?,
}

// Returns the ruling in force.
pub fn LatestEntry.ruling(self) -> Ruling? {
  youngest = try @youngest
  (some(oldest), some(reason), some(by), some(at)) =
    (@oldest, @reason, @ruled_by, @ruled_at) else panic("constraints give each ruling all of these")
  Ruling { youngest, oldest, reason, by, at }
}

data Entry { youngest: Years?, oldest: Years?, reason: Text, by: Int, at: Moment }
Entry is Json { writes_null = true }

Entry is Row {
  by as "ruled_by"
  at as "ruled_at"
}

data Stored is Row { id: Int, entry: Entry }

fn list_entries(_: SignedIn<Text>, edit tx: Tx, id: Int, paging: Paging) -> Page<Entry> {
  _ = mentions.find(edit tx, id)
  page = tx.page<Stored>(access.rulings().where("mention_id = {id}"), "id", paging.page())
  Page { items: page.items.map(stored => copy stored.entry), next: page.next }
}

// ## Ruling and lifting

data NewEntry is Json {
  youngest: Years? = none,
  oldest: Years? = none,
  lift: Bool = false,
  reason: Explanation,
}

// Returns none for a lift.
fn NewEntry.ages(self) -> RuledAges? {
  if @lift {
    error.check(@youngest is none and @oldest is none, "A lift can't give ages.")
    return none
  }

  youngest = error.check_field("youngest", @youngest, "is needed")
  oldest = error.check_field("oldest", @oldest, "is needed")
  if youngest > oldest {
    fail error.bad_request("youngest can't be more than oldest.")
  }

  RuledAges { youngest, oldest }
}

// It saves the entry and then judges the person as they've become, since a refusal undoes it.
fn add_entry(
  researcher: Researcher,
  edit tx: Tx,
  id: Int,
  new: NewEntry,
) -> Created<mentions.View> {
  // If the mention is someone's, it only succeeds once they've been judged with the new entry.
  claim before attachments.check_still_fits(_, _) { save(mention_id: id) returned _ }
  claim if succeeds {
    any mentions.find(_, found) returned mention {
      found == id
        and if mention.individual_id is some(owner) {
          attachments.check_still_fits(_, owner) returned _
        }
    }
  }

  ages = new.ages()
  mention = mentions.find(edit tx, id)
  if ages is none and mention.latest_entry.ruling() is none {
    fail error.conflict("Mention {id} has no ruling to lift.", code: "no_ruling")
  }

  save(edit tx, researcher, id, ages, new.reason)
  if mention.individual_id is some(owner) { attachments.check_still_fits(edit tx, owner) }
  Created(mentions.find(edit tx, id).view())
}

// `now()` is when the transaction began, which may be before the entry that this one follows.
fn save(edit tx: Tx, researcher: Researcher, mention_id: Int, ages: RuledAges?, reason: Str) {
  ruling_id = row.required(tx.execute_one<Int>("""
    insert into {access.own_rulings(researcher)}
      (mention_id, youngest, oldest, reason, ruled_by, ruled_at)
    values ({mention_id}, {ages?.youngest}, {ages?.oldest}, {reason}, {researcher.account_id},
      clock_timestamp())
    returning id
    """))
  tx.execute("""
    insert into {access.latest_rulings_to_change(researcher)} (mention_id, ruling_id)
    values ({mention_id}, {ruling_id})
    on conflict (mention_id) do update set ruling_id = excluded.ruling_id
    """)
}
