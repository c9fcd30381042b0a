// Finds the unattached mentions that a person could still be given.
import sql { Row }
import server/db { Page, Tx }
import ./candidates { Subject }
import ./criteria { Criteria }
import ./grouping
import ./mentions { Mention }
import ./sightings { Sighting }

// The lowest rank comes first.
data Candidate is Row { mention: Mention, rank: Int }

pub fn for_person(edit tx: Tx, person: Subject, wanted: db.PageRequest) -> Page<mentions.View> {
  if person.is_full() { return Page { items: [], next: none } }

  found = tx.page<Candidate>(ranked(person), "rank, mention_id", wanted)
  Page {
    items: found.items.map(candidate => shown(person.known, candidate.mention)),
    next: found.next,
  }
}

fn shown(known: [Sighting], found: Mention) -> mentions.View {
  candidates.confirmed(found, rules_agree: grouping.judge(known + [found.sighting()]) is :fits(_))
}

// Those that share a name come first, and within each half, those that state an age.
fn ranked(person: Subject) -> sql.Rows<Candidate> {
  """
    select *,
      case when shares_a_name
        then case when age is not null then 0 else 1 end
        else case when age is not null then 2 else 3 end
      end as rank
    from {person.admitted_by(Criteria(person.known))} m
    """
}
