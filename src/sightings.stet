// What one mention says about a person, and the birth years that several leave open.
import json { Json }
import time { Date }

// Documents claim some unlikely ages, and a volunteer copies them all the same.
pub type Years = Int where 0 <= it <= 200

// The oldest that someone can be at a mention that gives no age.
pub const max_unstated_age = 125

// A stated age in completed years, which may be out by `margin` years either way.
pub data Age { years: Years, margin: Years = 0 }

// A census's number is its id.
pub type Occasion = census(Int) | baptism | burial

// A mention, with only the facts that can contradict another.
pub data Sighting { mention_id: Int, occasion: Occasion, date: Date, age: Age? }

// The years from `earliest` to `latest`, including both. An end that's none is open.
pub data BirthRange { earliest: Int? = none, latest: Int? = none }
pub BirthRange is Json { writes_null = true }

pub spec fn BirthRange.includes(self, year: Int) -> Bool {
  (@earliest else year) <= year <= (@latest else year)
}

pub fn BirthRange.is_empty(self) -> Bool {
  @earliest is some(earliest) and @latest is some(latest) and earliest > latest
}

pub spec fn Age.could_be(self, true_age: Int) -> Bool {
  true_age >= 0 and (true_age - @years).abs() <= @margin
}

// Whether someone born in `birth_year` could be this person. They may or may not have had that
// year's birthday yet.
pub spec fn Sighting.allows(self, birth_year: Int) -> Bool {
  turning = @date.year - birth_year
  age = @age else return 0 <= turning <= 125 or 0 <= turning - 1 <= 125
  age.could_be(turning) or age.could_be(turning - 1)
}

pub fn Sighting.births(self) -> BirthRange {
  claim every year: Int { result.includes(year) == @allows(year) }

  (youngest, oldest) = if @age is some(age) {
    (max(age.years - age.margin, 0), age.years + age.margin)
  } else {
    (0, max_unstated_age)
  }

  BirthRange { earliest: @date.year - oldest - 1, latest: @date.year - youngest }
}

pub fn BirthRange.overlap(self, other: BirthRange) -> BirthRange {
  claim every year: Int {
    result.includes(year) == (@includes(year) and other.includes(year))
  }

  BirthRange {
    earliest: if @earliest is some(year) {
      max(year, other.earliest else year)
    } else {
      other.earliest
    },
    latest: if @latest is some(year) { min(year, other.latest else year) } else { other.latest },
  }
}

pub fn birth_range(sightings: [Sighting]) -> BirthRange {
  // It's exactly the years that every mention allows.
  claim every year: Int {
    result.includes(year) == every sighting in sightings { sighting.allows(year) }
  }

  var range = BirthRange {}
  for sighting in sightings { range = range.overlap(sighting.births()) }

  range
}

// An age that's worked out from a real birthday never rules that birthday's year out.
pub proof fn a_true_age_allows_the_true_year(born: Date, sighting: Sighting) {
  require is_true_of(sighting, born)
  claim sighting.births().includes(born.year)
}

// Whether the person had been born by then, and a stated age is right to within its margin. If
// there isn't one, they were no older than 125.
pub spec fn is_true_of(sighting: Sighting, born: Date) -> Bool {
  on = sighting.date
  has_had_birthday = on.month > born.month or (on.month == born.month and on.day >= born.day)
  true_age = on.year - born.year - if has_had_birthday { 0 } else { 1 }
  age = sighting.age else return 0 <= true_age <= 125
  true_age >= 0 and age.years - age.margin <= true_age <= age.years + age.margin
}
