// What the searches for a person's suggestions and near misses share. The database does a search,
// since a study may have too many mentions to load, and the rules then have the last word on what
// it found.
import sql { Row }
import ./attachments
import ./criteria { Criteria }
import ./mentions { Mention, WithBirths }
import ./sightings { Sighting }

// The person whom a search is for. `name_keys` has their own name, and each of their mentions'.
pub type Subject { pub readonly known: List<Sighting>, name_keys: List<Text> }

pub fn Subject.new(name_key: Str, evidence: [Mention]) -> Subject {
  Subject {
    known: evidence.map(mention => mention.sighting()),
    name_keys: evidence.map(mention => copy mention.name_key) + [copy name_key],
  }
}

// Someone who can't be given another mention is offered none.
pub fn Subject.is_full(self) -> Bool { @known.size >= attachments.max_mentions }

// A name isn't evidence, since spellings vary, so sharing one only sets the order.
pub data Admitted is Row { mention: WithBirths, shares_a_name: Bool }

// Returns the unattached mentions within these bounds. The conditions are those of
// `Criteria.admits`, one for one.
pub fn Subject.admitted_by(self, wanted: Criteria) -> sql.Rows<Admitted> {
  var rows = mentions.with_births(mentions.unattached())
  rows = rows.where("census_id is null or census_id <> all({wanted.census_ids})")
  if wanted.buried_on is some(buried_on) { rows = rows.where("date <= {buried_on}") }
  if wanted.last_seen is some(last_seen) {
    rows = rows.where("kind <> 'burial' or date >= {last_seen}")
  }

  if wanted.births.earliest is some(earliest) { rows = rows.where("latest_birth >= {earliest}") }
  if wanted.births.latest is some(latest) { rows = rows.where("earliest_birth <= {latest}") }
  "select *, name_key = any({@name_keys}) as shares_a_name from {rows} m"
}

// Returns what to show of a mention that a search found. It panics unless the mention is
// unattached, and the proved rules say of it what the search did.
pub fn confirmed(found: Mention, rules_agree: Bool) -> mentions.View {
  if not rules_agree or found.individual_id is not none {
    panic("the search disagrees with the rules")
  }

  found.view()
}
