// Finds the unattached mentions that a person could still be given. The database does the search,
// since a study may have too many to load, and the rules then have the last word on what it found.
import sql { Row }
import server/db { Page, Tx }
import ./attachments
import ./criteria { Criteria }
import ./grouping
import ./mentions { Mention }
import ./sightings { Sighting }

// The lowest rank comes first. A name isn't evidence, since spellings vary, so it only sets the
// order.
data Candidate is Row { mention: Mention, rank: Int }

pub fn for_person(
  edit tx: Tx,
  name_key: Str,
  evidence: [Mention],
  wanted: db.PageRequest,
) -> Page<mentions.View> {
  if evidence.size >= attachments.max_mentions { return Page { items: [], next: none } }

  known = evidence.map(mention => mention.sighting())
  name_keys = known_names(name_key, evidence)
  found = tx.page<Candidate>(candidates(Criteria(known), name_keys), "rank, mention_id", wanted)
  Page {
    items: found.items.map(candidate => confirmed(known, candidate.mention)),
    next: found.next,
  }
}

// Returns the key of a person's name, and of the name in each of their mentions.
pub fn known_names(name_key: Str, evidence: [Mention]) -> List<Text> {
  evidence.map(mention => copy mention.name_key) + [copy name_key]
}

fn confirmed(known: [Sighting], mention: Mention) -> mentions.View {
  fits = grouping.judge(known + [mention.sighting()]) is :fits(_)
  if not fits or mention.individual_id is not none { panic("the search disagrees with the rules") }
  mention.view()
}

fn candidates(wanted: Criteria, name_keys: [Text]) -> sql.Rows<Candidate> {
  """
    select *,
      case when name_key = any({name_keys}) then 0 else 2 end + (age is null)::int as rank
    from {admitted_by(wanted)} m
    """
}

// The conditions are those of `Criteria.admits`, one for one.
pub fn admitted_by(wanted: Criteria) -> sql.Rows<mentions.WithBirths> {
  var rows = mentions.with_births(mentions.unattached())
  rows = rows.where("census_id is null or census_id <> all({wanted.census_ids})")
  if wanted.buried_on is some(buried_on) { rows = rows.where("date <= {buried_on}") }
  if wanted.last_seen is some(last_seen) {
    rows = rows.where("kind <> 'burial' or date >= {last_seen}")
  }

  if wanted.births.earliest is some(earliest) { rows = rows.where("latest_birth >= {earliest}") }
  if wanted.births.latest is some(latest) { rows = rows.where("earliest_birth <= {latest}") }
  rows
}
