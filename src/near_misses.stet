// Finds the unattached mentions that only their age keeps off a person's page. As with suggestions,
// the database does the search, and the rules have the last word on what it found.
import format
import json { Json }
import sql { Row }
import server/db { Page, Tx }
import ./attachments
import ./criteria { Criteria }
import ./grouping
import ./mentions { Mention }
import ./sightings { Sighting }
import ./suggestions

// How many years out a near miss may be.
pub type Reach = Int where 1 <= it <= 20

pub data NearMiss is Json { mention: format.Flat<mentions.View>, years_out: Int }

// The lowest rank comes first.
data Candidate is Row { mention: Mention, rank: Int, years_out: Int }

pub fn for_person(
  edit tx: Tx,
  name_key: Str,
  evidence: [Mention],
  reach: Reach,
  wanted: db.PageRequest,
) -> Page<NearMiss> {
  if evidence.is_empty() or evidence.size >= attachments.max_mentions {
    return Page { items: [], next: none }
  }

  known = evidence.map(mention => mention.sighting())
  rows = candidates(Criteria(known), reach, suggestions.known_names(name_key, evidence))
  found = tx.page<Candidate>(rows, "rank, years_out, mention_id", wanted)
  Page { items: found.items.map(candidate => confirmed(known, candidate)), next: found.next }
}

fn confirmed(known: [Sighting], found: Candidate) -> NearMiss {
  years_out = grouping.years_out(known, found.mention.sighting())
  if years_out != some(found.years_out) or found.mention.individual_id is not none {
    panic("the search disagrees with the rules")
  }

  NearMiss { mention: format.Flat(found.mention.view()), years_out: found.years_out }
}

// Those that would fit if the person's birth range were wider, and don't as it is.
fn candidates(fitting: Criteria, reach: Reach, name_keys: [Text]) -> sql.Rows<Candidate> {
  births = fitting.births
  rows: sql.Rows<Candidate> = """
    select *,
      case when name_key = any({name_keys}) then 0 else 1 end as rank,
      greatest({births.earliest} - latest_birth, earliest_birth - {births.latest}, 0) as years_out
    from {suggestions.admitted_by(fitting.widened(reach))} m
    """

  // Postgres expects few rows to pass `> 0`, and would then look up each one's attachment.
  rows.where("years_out <> 0")
}
