// What one more mention has to be like to fit a person, as a few bounds that a database can search
// by.
import time { Date }
import ./grouping { could_be_one_person }
import ./sightings { BirthRange, Sighting, Years }

pub data Criteria {
  census_ids: List<Int>,  // those that the person is already in
  buried_on: Date?,
  last_seen: Date?,
  births: BirthRange,
}

// The search in candidates.stet has these same five conditions, in SQL.
pub spec fn Criteria.admits(self, other: Sighting) -> Bool {
  is_in_new_census = if other.occasion is :census(id) { not @census_ids.has(id) }
  is_not_after_burial = if @buried_on is some(buried_on) { other.date <= buried_on }
  is_not_buried_early = if @last_seen is some(last_seen) {
    other.occasion is not :burial or other.date >= last_seen
  }

  (youngest, oldest) = other.ages()
  is_not_too_old = if @births.earliest is some(earliest) { other.date.year - youngest >= earliest }
  is_not_too_young = if @births.latest is some(latest) { other.date.year - oldest - 1 <= latest }

  is_in_new_census
    and is_not_after_burial
    and is_not_buried_early
    and is_not_too_old
    and is_not_too_young
}

pub fn Criteria.new(known: [Sighting]) -> Criteria {
  // They let through every mention that would fit, and no other.
  claim every other: Sighting {
    if could_be_one_person(known) { result.admits(other) == could_be_one_person(known + [other]) }
  }

  births = sightings.birth_range(known)

  // If a birth year suits them all, then so does the last one that both ranges reach.
  prove every other: Sighting {
    common = births.overlap(other.births())
    if not common.is_empty() {
      every seen in known + [other] { seen.allows(common.latest else 0) }
    }
  }

  Criteria {
    census_ids: known.filter_map(seen => if seen.occasion is :census(id) {
      some(id)
    } else {
      none
    }),
    buried_on: known.first_where(seen => seen.occasion is :burial)?.date,
    last_seen: known.max_by(seen => seen.date)?.date,
    births,
  }
}

// Returns the same bounds, with so many more birth years at each end.
pub fn Criteria.widened(self, years: Years) -> Criteria {
  Criteria {
    ..self,
    births: BirthRange {
      earliest: @births.earliest.map(year => year - years),
      latest: @births.latest.map(year => year + years),
    },
  }
}

// The search for near misses takes what only the wider bounds admit. That's every mention that's so
// many years out or fewer, and no other, and none of them could be suggested.
pub proof fn wider_bounds_find_the_near_misses(known: [Sighting], other: Sighting, years: Years) {
  require could_be_one_person(known)
  claim (Criteria(known).widened(years).admits(other) and not Criteria(known).admits(other))
    == (grouping.years_out(known, other) is some(distance) and distance <= years)
  claim if grouping.years_out(known, other) is not none { not could_be_one_person(known + [other]) }
}
