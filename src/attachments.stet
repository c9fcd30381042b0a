// Which individual each mention belongs to. Only this module writes that, and it never writes the
// mentions themselves.
import error
import server/db { Tx }
import ./access { Researcher }
import ./contradictions
import ./grouping { Grouping }
import ./mentions { Mention }

// Far more than one life leaves. It bounds a page's size, and the pairs that a change has to test.
pub const max_mentions = 200

// Returns an individual's mentions, oldest first.
pub fn evidence_for(edit tx: Tx, individual_id: Int) -> List<Mention> {
  tx.all<Mention>("""
    select * from {mentions.with_documents()} m where individual_id = {individual_id}
    order by date, mention_id
    """)
}

// Gives `joining` to an individual who has none of them yet, whoever has them now. It fails with
// 409 if they contradict each other or the individual's own mentions.
pub fn add(edit tx: Tx, researcher: Researcher, individual_id: Int, joining: [Mention]) {
  group = evidence_for(edit tx, individual_id) + joining
  if group.size > max_mentions {
    fail error.conflict(
      "An individual can have at most {max_mentions} mentions.",
      code: "too_many_mentions",
    )
  }

  match grouping.judge(group.map(mention => mention.sighting())) {
    :fits(fitting) => save(edit tx, researcher, individual_id, fitting)
    :clashes(clashes) => fail contradictions.refusal(group, clashes)
  }
}

fn save(edit tx: Tx, researcher: Researcher, individual_id: Int, fitting: Grouping) {
  mention_ids = fitting.members.map(member => member.mention_id)
  tx.execute("""
    insert into {access.attachments_to_change(researcher)} (mention_id, individual_id)
    select unnest({mention_ids}::bigint[]), {individual_id}
    on conflict (mention_id) do update set individual_id = excluded.individual_id
      where attachment.individual_id <> excluded.individual_id
    """)
}

// This needs no test of the rules, since part of a possible person is still possible.
pub fn remove(edit tx: Tx, researcher: Researcher, individual_id: Int, mention_id: Int) {
  tx.must_change("""
    delete from {access.attachments_to_change(researcher)}
    where mention_id = {mention_id} and individual_id = {individual_id}
    """)
}
