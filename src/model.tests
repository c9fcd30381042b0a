// A model of a study: who has which mention, and how its age is weighed. It judges by the rules in
// plain.tests, and like them shares no code with the server.
import ./plain { Mention, Night, Ruled, Settings, is_possible }

// What's added to each age that's drawn. Only a teenager's may have been rounded down.
pub table Generation | years: Int {
  infants            | 0
  teenagers          | 14
}

// Mentions are numbered from 0 here, and from 1 by the server. People go by the server's ids.
pub data Model {
  generation: Generation,
  mentions: List<Mention>,
  owners: List<Int?>,
  withdrawn: Set<Int> = Set(),
  people: List<Int> = [],
  merged: Map<Int, Int> = Map(),  // to whoever absorbed them
  settings: List<Settings> = plain.censuses.map(_ => plain.as_written),
  corrections: Map<Text, Night> = Map(),  // by the census's name
  rulings: List<(Int, Ruled?)> = [],      // each mention that was ruled on or lifted, oldest first
}

pub fn Model.held_by(self, owner: Int?) -> List<Int> {
  List
    .filled_by(@owners.size, at => at)
    .filter(at => @owners[at] == owner and not @withdrawn.has(at))
}

pub fn Model.evidence(self, person: Int) -> List<Mention> {
  @held_by(person).map(at => @mentions[at])
}

pub fn Model.suggestions(self, person: Int) -> List<Int> {
  plain.suggestions(@evidence(person), @mentions, @held_by(none))
}

pub fn Model.near_misses(self, person: Int) -> List<(Int, Int)> {
  plain.near_misses(@evidence(person), @mentions, @held_by(none), 5)
}

pub fn Model.last_survivor(self, person: Int) -> Int {
  @last_survivor(@merged.get(person) else return person)
}

// Returns the date of each census, and then of each document.
pub fn Model.dates(self) -> List<Text> {
  first_pages =
    plain.censuses.filter_map(name => plain.Source.all.first_where(source => source.census == name))
  (first_pages + plain.Source.all).map(
    source => @corrections.get(source.census)?.date() else source.date()
  )
}

// A contradiction holds all of the mentions that would have been one person's, and every mention
// as it would have been.
pub type Answer =
  | status(Int)
  | conflict(Text)
  | contradiction(List<Int>, List<Mention>)
  | would_contradict(List<Int>)

// ## Changes
//
// Each of these returns the answer that the server should give.

fn Model.give(edit self, person: Int, joining: [Int]) -> Answer {
  group = @held_by(person) + joining
  if not is_possible(group.map(at => @mentions[at])) { return :contradiction(group, @mentions) }
  for at in joining { @owners[at] = person }
  :status(200)
}

pub fn Model.create(edit self, person: Int, joining: [Int]) -> Answer {
  if Set.of(joining).size < joining.size { return :status(400) }
  if joining.any(at => @withdrawn.has(at)) { return :status(404) }
  if joining.any(at => @owners[at] is not none) { return :conflict("already_attached") }
  answer = @give(person, joining)
  if answer is not :status(200) { return answer }
  @people.push(person)
  :status(201)
}

pub fn Model.attach(edit self, person: Int, at: Int) -> Answer {
  if @merged.has(person) { return :conflict("merged") }
  if @withdrawn.has(at) { return :status(404) }
  if @owners[at] is some(owner) {
    return if owner == person { :status(200) } else { :conflict("already_attached") }
  }

  @give(person, [at])
}

pub fn Model.detach(edit self, person: Int, at: Int) -> Answer {
  if @merged.has(person) { return :conflict("merged") }
  if @owners[at] != some(person) { return :status(404) }
  @owners[at] = none
  :status(200)
}

pub fn Model.merge(edit self, survivor: Int, absorbed: Int) -> Answer {
  if survivor == absorbed { return :status(400) }
  if @merged.has(survivor) or @merged.has(absorbed) { return :conflict("merged") }
  answer = @give(survivor, @held_by(absorbed))
  if answer is :status(200) { @merged[absorbed] = survivor }
  answer
}

pub fn Model.withdraw(edit self, at: Int) -> Answer {
  if @withdrawn.has(at) { return :status(404) }
  if @owners[at] is not none { return :conflict("already_attached") }
  @withdrawn.add(at)
  :status(204)
}

// It's a lift if `ruled` is none.
pub fn Model.rule(edit self, at: Int, ruled: Ruled?) -> Answer {
  if @withdrawn.has(at) { return :status(404) }
  if ruled is none and @mentions[at].ruled is none { return :conflict("no_ruling") }
  var after = copy self
  after.mentions[at].ruled = ruled
  if @owners[at] is some(owner) and not is_possible(after.evidence(owner)) {
    return :contradiction(@held_by(owner), after.mentions)
  }

  @mentions = after.mentions
  @rulings.push((at, ruled))
  :status(201)
}

pub fn Model.weigh(edit self, pick: Int, settings: Settings) -> Answer {
  var after = copy self
  for edit seen in after.mentions {
    if seen.source.census == plain.censuses[pick] { seen.settings = settings }
  }

  after.settings[pick] = settings
  @change_census(after)
}

pub fn Model.correct(edit self, pick: Int, night: Night) -> Answer {
  var after = copy self
  for edit seen in after.mentions {
    if seen.source.census == plain.censuses[pick] { seen.corrected_to = night }
  }

  after.corrections[plain.censuses[pick]] = night
  @change_census(after)
}

fn Model.change_census(edit self, take after: Model) -> Answer {
  ruled_out = @people.filter(person => not is_possible(after.evidence(person)))
  if not ruled_out.is_empty() { return :would_contradict(ruled_out.sorted()) }
  self = after
  :status(200)
}
