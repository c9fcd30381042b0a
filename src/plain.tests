// The rules again, plainly and from the spec's words, for a few documents. It shares no code with
// the server, so that tests can compare the two.
import json { Json }
import server/scenarios { Reply, TestClient }
import ./scenes { census_body, created, page_body, register_body }

// They're close together, so that mentions often clash and often only just fit. The two pages are
// of one census, and its rival is another that was taken on the same night. The distant baptism is
// the longest life before 1851.
pub table Source  | kind: Str | census: Str | year: Int | day: Str {
  distant_baptism | "baptism" | ""          | 1725      | "07-01"
  early_baptism   | "baptism" | ""          | 1848      | "12-31"
  late_baptism    | "baptism" | ""          | 1851      | "03-31"
  first_page      | "census"  | "East 1851" | 1851      | "03-30"
  second_page     | "census"  | "East 1851" | 1851      | "03-30"
  rival_census    | "census"  | "West 1851" | 1851      | "03-30"
  next_census     | "census"  | "East 1852" | 1852      | "01-01"
  early_burial    | "burial"  | ""          | 1851      | "03-30"
  copied_burial   | "burial"  | ""          | 1851      | "03-30"
  late_burial     | "burial"  | ""          | 1853      | "06-01"
}

pub fn Source.date(self) -> Text { "{@year}-{@day}" }

// In the order that they're added, so their ids are from 1 up.
pub const censuses: [Str] = ["East 1851", "West 1851", "East 1852"]

// What a census's date may be corrected to: the other documents' days, and the days next to them.
pub table Night        | year: Int | day: Str {
  before_early_baptism | 1847      | "12-31"
  year_before          | 1850      | "03-30"
  early_burial_day     | 1851      | "03-30"
  after_early_burial   | 1851      | "03-31"
  year_after           | 1852      | "01-01"
  late_burial_day      | 1853      | "06-01"
  after_late_burial    | 1853      | "06-02"
}

pub fn Night.date(self) -> Text { "{@year}-{@day}" }

pub data Stated { years: Int, margin: Int }
pub data Settings is Json { margin: Int, rounded_down: Bool }
pub data Ruled is Json { youngest: Int, oldest: Int }

pub const as_written = Settings { margin: 0, rounded_down: false }

// Two people share a name if it reads the same, whatever its case, accents and apostrophes.
pub table Name | text: Str      | reads_as: Str {
  ann          | "Ann Quill"    | "ann quill"
  accented_ann | "ÁNN Quıll"    | "ann quill"
  hannah       | "Hannah Quill" | "hannah quill"
  john         | "John O'Quill" | "john o'quill"
  curly_john   | "John O’Quill" | "john o'quill"
}

pub data Mention {
  source: Source,
  age: Stated?,
  name: Name = :ann,
  settings: Settings = as_written,
  ruled: Ruled? = none,
  corrected_to: Night? = none,
}

pub fn Mention.date(self) -> Text { @corrected_to?.date() else @source.date() }

fn Mention.allows(self, born: Int) -> Bool {
  year = @corrected_to?.year else @source.year
  [year - born, year - born - 1].any(age => {
    if @ruled is some(ruled) { return ruled.youngest <= age <= ruled.oldest }
    stated = @age else return 0 <= age <= 125
    is_rounded = @settings.rounded_down and stated.years >= 15 and stated.years % 5 == 0
    meant = List.filled_by(if is_rounded { 5 } else { 1 }, more => stated.years + more)
    age >= 0 and meant.any(years => (age - years).abs() <= max(stated.margin, @settings.margin))
  })
}

// No mention allows a year outside these.
const years_to_try: List<Int> = List.filled_by(270, i => 1590 + i)

fn birth_years(group: [Mention]) -> List<Int> {
  years_to_try.filter(year => group.all(seen => seen.allows(year)))
}

pub data Range is Json { earliest: Int?, latest: Int? }

pub fn birth_range(group: [Mention]) -> Range {
  if group.is_empty() { return Range { earliest: none, latest: none } }
  years = birth_years(group)
  Range { earliest: years[0], latest: years[years.size - 1] }
}

// Returns the name of each rule that one person with these mentions would break.
pub fn broken_rules(group: [Mention]) -> List<Text> {
  var broken = List<Text>()
  counted_in = group.filter(seen => seen.source.kind == "census").map(seen => seen.source.census)
  if Set.of(counted_in).size < counted_in.size { broken.push("same_census") }
  for burial in group.filter(seen => seen.source.kind == "burial") {
    for later in group.filter(seen => seen.date() > burial.date()) {
      broken.push(if later.source.kind == "burial" { "buried_twice" } else { "alive_after_burial" })
    }
  }

  if birth_years(group).is_empty() { broken.push("no_common_birth_year") }
  broken
}

pub fn is_possible(group: [Mention]) -> Bool { broken_rules(group).is_empty() }

// Each source with no age, and with a spread of ages and margins.
pub fn every_mention() -> List<Mention> {
  var mentions = List<Mention>()
  for source in Source.all {
    mentions.push(Mention { source, age: none })
    for years in [0, 1, 2, 5] {
      for margin in [0, 1, 3] {
        mentions.push(Mention { source, age: Stated { years, margin } })
      }
    }
  }

  mentions
}

// Ages in one census on each side of the rule for rounding, and rulings that go against what's
// stated.
pub fn weighed_mentions(settings: Settings) -> List<Mention> {
  stated = [10, 15, 16, 20].flat_map(years => [0, 3].map(margin => some(Stated { years, margin })))
  unruled = (stated + [none]).map(age => Mention { source: :first_page, age, settings })
  unruled
    + unruled.last_items(2).map(seen => Mention { ..seen, ruled: Ruled { youngest: 3, oldest: 5 } })
}

// A baptism at each age that could be near one of `weighed_mentions`.
pub fn yardsticks() -> List<Mention> {
  List.filled_by(30, years => Mention { source: :late_baptism, age: Stated { years, margin: 0 } })
}

fn Mention.shares_a_name_with(self, evidence: [Mention]) -> Bool {
  (evidence.map(seen => seen.name) + [Name.ann]).any(name => name.reads_as == @name.reads_as)
}

// Returns the ids of the `free` mentions that should be suggested for an Ann Quill, best first.
pub fn suggestions(evidence: [Mention], mentions: [Mention], free: [Int]) -> List<Int> {
  free
    .filter(at => is_possible(evidence + [mentions[at]]))
    .sorted_by(at => (not mentions[at].shares_a_name_with(evidence), mentions[at].age is none, at))
    .map(at => at + 1)
}

// Returns the id of each of the `free` mentions that's a near miss for an Ann Quill, best first,
// and how many years out it is.
pub fn near_misses(
  evidence: [Mention],
  mentions: [Mention],
  free: [Int],
  reach: Int,
) -> List<(Int, Int)> {
  theirs = birth_years(evidence)
  free
    .filter(at => broken_rules(evidence + [mentions[at]]) == ["no_common_birth_year"])
    .map(at => {
      distances =
        birth_years([mentions[at]]).flat_map(year => theirs.map(other => (year - other).abs()))
      (at, distances.min() else panic("each allows some year"))
    })
    .filter(((_, years_out)) => years_out <= reach)
    .sorted_by(((at, years_out)) => (not mentions[at].shares_a_name_with(evidence), years_out, at))
    .map(((at, years_out)) => (at + 1, years_out))
}

pub fn Settings.send(self, by: TestClient, census: Str) -> Reply {
  census_id = (censuses.find(census) else panic("there's no such census")) + 1
  scenes.set_ages(by, census_id, @margin, @rounded_down)
}

// Adds every source, with its name as its title, and then the mentions. They get the ids from 1 up.
pub fn transcribe_all(by: TestClient, mentions: [Mention]) {
  var census_ids = Map<Text, Int>()
  var document_ids = List<Int>()
  for source in Source.all {
    body = if source.kind == "census" {
      census_id = census_ids.get_or_insert_by(
        source.census,
        () => created(by.post("/censuses", census_body(source.census, source.date()))),
      )
      page_body(source.name, census_id)
    } else {
      register_body(source.kind, source.name, source.date())
    }

    document_ids.push(created(by.post("/documents", body)))
  }

  for at, seen in mentions {
    var body = json.object().put("name", seen.name.text)
    if seen.age is some(age) {
      body = body.put("age", age.years).put("age_margin", age.margin)
    }

    path = "/documents/{document_ids[Int(seen.source)]}/mentions"
    expect created(by.post(path, body.finish())) == at + 1
    if seen.settings != as_written {
      expect seen.settings.send(by, seen.source.census).status() == 200
    }

    if seen.ruled is some(ruled) {
      _ = created(scenes.rule(by, at + 1, ruled.youngest, ruled.oldest))
    }
  }
}
