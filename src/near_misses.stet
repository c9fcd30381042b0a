// Finds the unattached mentions that only their age keeps off a person's page.
import format
import json { Json }
import sql { Row }
import server/db { Page, Tx }
import ./candidates { Subject }
import ./criteria { Criteria }
import ./grouping
import ./mentions { Mention }
import ./sightings { Sighting }

// How many years out a near miss may be.
pub type Reach = Int where 1 <= it <= 20

pub data NearMiss is Json { mention: format.Flat<mentions.View>, years_out: Int }

// The lowest rank comes first.
data Candidate is Row { mention: Mention, rank: Int, years_out: Int }

pub fn for_person(
  edit tx: Tx,
  person: Subject,
  reach: Reach,
  wanted: db.PageRequest,
) -> Page<NearMiss> {
  if person.known.is_empty() or person.is_full() { return Page { items: [], next: none } }

  found = tx.page<Candidate>(ranked(person, reach), "rank, years_out, mention_id", wanted)
  Page { items: found.items.map(candidate => shown(person.known, candidate)), next: found.next }
}

fn shown(known: [Sighting], found: Candidate) -> NearMiss {
  years_out = grouping.years_out(known, found.mention.sighting())
  view = candidates.confirmed(found.mention, rules_agree: years_out == some(found.years_out))
  NearMiss { mention: format.Flat(view), years_out: found.years_out }
}

// Those that would fit if the person's birth range were wider, and don't as it is.
fn ranked(person: Subject, reach: Reach) -> sql.Rows<Candidate> {
  fitting = Criteria(person.known)
  births = fitting.births
  rows: sql.Rows<Candidate> = """
    select *,
      case when shares_a_name then 0 else 1 end as rank,
      greatest({births.earliest} - latest_birth, earliest_birth - {births.latest}, 0) as years_out
    from {person.admitted_by(fitting.widened(reach))} m
    """

  // Postgres expects few rows to pass `> 0`, and would then look up each one's attachment.
  rows.where("years_out <> 0")
}
