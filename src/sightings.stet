// What one mention says about a person, and the birth years that several leave open.
import json { Json }
import sql { Row }
import time { Date }

// Documents claim some unlikely ages, and a volunteer copies them all the same.
pub type Years = Int where 0 <= it <= 200

// The oldest that someone can be at a mention that gives no age.
pub const max_unstated_age = 125

// A stated age in completed years, which may be out by `margin` years either way.
pub data Age { years: Years, margin: Years = 0 }

// How far a researcher trusts a census's stated ages.
pub data CensusAges { margin: Years, rounded_down: Bool }
pub CensusAges is Json
pub CensusAges is Row

// A new census's settings, which also suit a mention that isn't from a census.
pub const as_written = CensusAges { margin: 0, rounded_down: false }

// The ages that a researcher has ruled a mention to allow, including both ends.
pub data RuledAges { youngest: Years, oldest: Years } where youngest <= oldest

// A census's number is its id.
pub type Occasion = census(Int) | baptism | burial

// A mention, with only the facts that can contradict another.
pub data Sighting {
  mention_id: Int,
  occasion: Occasion,
  date: Date,
  age: Age?,
  census_ages: CensusAges = as_written,
  ruled: RuledAges? = none,
}

// The years from `earliest` to `latest`, including both. An end that's none is open.
pub data BirthRange { earliest: Int? = none, latest: Int? = none }
pub BirthRange is Json { writes_null = true }

pub spec fn BirthRange.includes(self, year: Int) -> Bool {
  (@earliest else year) <= year <= (@latest else year)
}

pub fn BirthRange.is_empty(self) -> Bool {
  @earliest is some(earliest) and @latest is some(latest) and earliest > latest
}

// Whether the person could have been this old on the document's date.
pub spec fn Sighting.could_be_aged(self, true_age: Int) -> Bool {
  if @ruled is some(ruled) { return ruled.youngest <= true_age <= ruled.oldest }
  age = @age else return 0 <= true_age <= 125

  is_rounded = @census_ages.rounded_down and age.years >= 15 and age.years % 5 == 0
  years_off = if is_rounded and true_age > age.years {
    true_age - age.years - 4
  } else {
    (true_age - age.years).abs()
  }

  true_age >= 0 and (years_off <= age.margin or years_off <= @census_ages.margin)
}

// Whether someone born in `birth_year` could be this person. They may or may not have had that
// year's birthday yet.
pub spec fn Sighting.allows(self, birth_year: Int) -> Bool {
  turning = @date.year - birth_year
  @could_be_aged(turning) or @could_be_aged(turning - 1)
}

// Returns the youngest and the oldest that the person could have been.
pub fn Sighting.ages(self) -> (Int, Int) {
  claim every age: Int { (result.0 <= age <= result.1) == @could_be_aged(age) }
  claim 0 <= result.0 <= result.1

  if @ruled is some(ruled) { return (ruled.youngest, ruled.oldest) }
  age = @age else return (0, max_unstated_age)
  margin = max(age.margin, @census_ages.margin)
  rounding = if @census_ages.rounded_down and age.years >= 15 and age.years % 5 == 0 {
    4
  } else {
    0
  }

  (max(age.years - margin, 0), age.years + margin + rounding)
}

pub fn Sighting.births(self) -> BirthRange {
  claim every year: Int { result.includes(year) == @allows(year) }

  (youngest, oldest) = @ages()
  BirthRange { earliest: @date.year - oldest - 1, latest: @date.year - youngest }
}

pub fn BirthRange.overlap(self, other: BirthRange) -> BirthRange {
  claim every year: Int {
    result.includes(year) == (@includes(year) and other.includes(year))
  }

  BirthRange {
    earliest: if @earliest is some(year) {
      max(year, other.earliest else year)
    } else {
      other.earliest
    },
    latest: if @latest is some(year) { min(year, other.latest else year) } else { other.latest },
  }
}

pub fn birth_range(sightings: [Sighting]) -> BirthRange {
  // It's exactly the years that every mention allows.
  claim every year: Int {
    result.includes(year) == every sighting in sightings { sighting.allows(year) }
  }

  // Only someone with no mentions has an open end. Anyone else's are those of their mentions.
  claim if sightings.is_empty() {
    result == BirthRange {}
  } else {
    sightings.any(sighting => sighting.births().earliest == result.earliest)
      and sightings.any(sighting => sighting.births().latest == result.latest)
  }

  var range = BirthRange {}
  for sighting in sightings { range = range.overlap(sighting.births()) }

  range
}

// An age that's worked out from a real birthday never rules that birthday's year out.
pub proof fn a_true_age_allows_the_true_year(born: Date, sighting: Sighting) {
  require is_true_of(sighting, born)
  claim sighting.births().includes(born.year)
}

// Whether the person had been born by then, and a ruling is right about their age. Without one, a
// stated age has to be right to within its margin or its census's, or else rounded down as its
// census says. With neither, they were no older than 125.
pub spec fn is_true_of(sighting: Sighting, born: Date) -> Bool {
  on = sighting.date
  has_had_birthday = on.month > born.month or (on.month == born.month and on.day >= born.day)
  true_age = on.year - born.year - if has_had_birthday { 0 } else { 1 }
  if sighting.ruled is some(ruled) { return ruled.youngest <= true_age <= ruled.oldest }
  age = sighting.age else return 0 <= true_age <= 125

  census = sighting.census_ages
  true_age >= 0
    and (age.years - age.margin <= true_age <= age.years + age.margin
      or age.years - census.margin <= true_age <= age.years + census.margin
      or (census.rounded_down and true_age >= 15 and age.years == true_age - true_age % 5))
}

// A census's settings never rule out a year that a mention allows as it was written. They do
// nothing to one that has a ruling, or that states no age.
pub proof fn settings_only_widen_stated_ages(sighting: Sighting, settings: CensusAges, year: Int) {
  require sighting.census_ages == as_written
  claim if sighting.allows(year) { Sighting { ..sighting, census_ages: settings }.allows(year) }
  claim if sighting.ruled is not none or sighting.age is none {
    Sighting { ..sighting, census_ages: settings }.births() == sighting.births()
  }
}

// Correcting a date moves a mention's birth years by as many calendar years, however it's weighed.
pub proof fn a_new_date_moves_the_births(sighting: Sighting, date: Date, year: Int) {
  claim Sighting { ..sighting, date }.births().includes(year + date.year - sighting.date.year)
    == sighting.births().includes(year)
}
