// Which individual each mention belongs to. Only this module writes that, and it never writes the
// mentions themselves.
import error
import server/db { Tx }
import ./access { Researcher }
import ./contradictions
import ./grouping { Grouping }
import ./mentions { Mention, sightings_of }

// Far more than one life leaves. It bounds a page's size, and the pairs that a change has to test.
pub const max_mentions = 200

// Returns an individual's mentions, oldest first.
pub fn evidence_for(edit tx: Tx, individual_id: Int) -> List<Mention> {
  tx.all<Mention>("""
    select * from {mentions.with_documents()} m where individual_id = {individual_id}
    order by date, mention_id
    """)
}

// Fails with 409 unless one individual may have all of these.
fn as_grouping(group: [Mention]) -> Grouping {
  claim succeeds == (group.size <= 200 and grouping.could_be_one_person(sightings_of(group)))
  claim if succeeds { result.members == sightings_of(group) }

  if group.size > max_mentions {
    fail error.conflict(
      "An individual can have at most {max_mentions} mentions.",
      code: "too_many_mentions",
    )
  }

  match grouping.judge(group.map(mention => mention.sighting())) {
    :fits(fitting) => fitting
    :clashes(clashes) => fail contradictions.refusal(group, clashes)
  }
}

// Fails with 409 unless an individual's mentions still fit, after a change to what one allows.
pub fn check_still_fits(edit tx: Tx, individual_id: Int) {
  claim if succeeds {
    any evidence_for(_, whose) returned held {
      whose == individual_id and grouping.could_be_one_person(sightings_of(held))
    }
  }

  _ = as_grouping(evidence_for(edit tx, individual_id))
}

// Gives `joining` to an individual. It fails with 409 if one of them is already someone's, or if
// they contradict each other or the individual's own mentions.
pub fn add(edit tx: Tx, researcher: Researcher, individual_id: Int, joining: [Mention]) {
  // What's saved is the person's own mentions and some that were nobody's, judged together.
  claim before save(_, _, owner, fitting) {
    owner == individual_id
      and every mention in joining { mention.individual_id is none }
      and any evidence_for(_, whose) returned held {
        whose == owner and fitting.members == sightings_of(held + joining)
      }
  }

  claim if succeeds { save returned _ }
  claim never uses access.attachments_to_change except [save]

  for mention in joining { mention.check_unattached() }
  fitting = as_grouping(evidence_for(edit tx, individual_id) + joining)
  save(edit tx, researcher, individual_id, fitting)
}

// It only inserts, so the table's key refuses a mention that's someone else's.
fn save(edit tx: Tx, researcher: Researcher, individual_id: Int, fitting: Grouping) {
  mention_ids = fitting.members.map(member => member.mention_id)
  tx.execute("""
    insert into {access.attachments_to_change(researcher)} (mention_id, individual_id)
    select joining, {individual_id} from unnest({mention_ids}::bigint[]) joining
    where joining not in (
      select held.mention_id from {access.attachments()} held
      where held.individual_id = {individual_id})
    """)
}

// Gives all of one individual's mentions to another, which is the only way that a mention moves. It
// fails with 409 if the two contradict each other.
pub fn merge(edit tx: Tx, researcher: Researcher, survivor_id: Int, absorbed_id: Int) {
  // What's saved is both people's mentions, judged together.
  claim before move(_, _, from, to, fitting) {
    from == absorbed_id and to == survivor_id and any evidence_for(_, survivor) returned held {
      any evidence_for(_, absorbed) returned joining {
        survivor == to and absorbed == from and fitting.members == sightings_of(held + joining)
      }
    }
  }

  claim if succeeds { move returned _ }
  claim never uses access.attachments_to_change except [move]

  fitting = as_grouping(evidence_for(edit tx, survivor_id) + evidence_for(edit tx, absorbed_id))
  move(edit tx, researcher, absorbed_id, survivor_id, fitting)
}

fn move(edit tx: Tx, researcher: Researcher, from: Int, to: Int, fitting: Grouping) {
  mention_ids = fitting.members.map(member => member.mention_id)
  tx.execute("""
    update {access.attachments_to_change(researcher)} set individual_id = {to}
    where individual_id = {from} and mention_id = any({mention_ids})
    """)
}

// This needs no test of the rules, since part of a possible person is still possible.
pub fn remove(edit tx: Tx, researcher: Researcher, individual_id: Int, mention_id: Int) {
  tx.must_change("""
    delete from {access.attachments_to_change(researcher)}
    where mention_id = {mention_id} and individual_id = {individual_id}
    """)
}
