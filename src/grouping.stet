// Decides whether some mentions could all be one person, and if not, which of them clash.
import json { Json }
import time { Date }
import ./sightings { Sighting }

// ## The rules

spec fn is_once_in_each_census(group: [Sighting]) -> Bool {
  every j in 0..group.size {
    every i in 0..j {
      not (group[i].occasion is :census(_) and group[i].occasion == group[j].occasion)
    }
  }
}

spec fn is_never_after_burial(group: [Sighting]) -> Bool {
  every burial in group {
    if burial.occasion is :burial {
      every other in group { other.date <= burial.date }
    }
  }
}

spec fn has_a_birth_year(group: [Sighting]) -> Bool {
  any year: Int {
    every sighting in group { sighting.allows(year) }
  }
}

pub spec fn could_be_one_person(group: [Sighting]) -> Bool {
  is_once_in_each_census(group) and is_never_after_burial(group) and has_a_birth_year(group)
}

pub spec fn is_kept_out_by_age_alone(known: [Sighting], other: Sighting) -> Bool {
  group = known + [other]
  is_once_in_each_census(group) and is_never_after_burial(group) and not has_a_birth_year(group)
}

pub spec fn cannot_be_one_person(a: Sighting, b: Sighting) -> Bool {
  not could_be_one_person([a, b])
}

// How many pairs of these mentions can't be one person.
pub spec fn clash_count(group: [Sighting]) -> Int {
  range_list(0, group.size).sum(
    second => range_list(0, second)
      .count(first => cannot_be_one_person(group[first], group[second]))
  )
}

// ## Clashes

pub type Reason = same_census | buried_twice | alive_after_burial | no_common_birth_year
pub Reason is Json

// What each reason tells a researcher about two mentions.
pub spec fn Reason.is_true_of(self, a: Sighting, b: Sighting) -> Bool {
  match self {
    :same_census => a.occasion is :census(one) and b.occasion is :census(other) and one == other
    :buried_twice => a.occasion is :burial and b.occasion is :burial and a.date != b.date
    :alive_after_burial => (a.occasion is :burial and b.occasion is not :burial and b.date > a.date)
      or (b.occasion is :burial and a.occasion is not :burial and a.date > b.date)
    :no_common_birth_year => every year: Int { not (a.allows(year) and b.allows(year)) }
  }
}

// Two mentions that can't be one person, by their positions in the list that was tested.
pub data Clash { reason: Reason, first: Size, second: Size }

spec fn repeats_no_pair(clashes: [Clash]) -> Bool {
  every j in 0..clashes.size {
    every i in 0..j {
      clashes[i].first != clashes[j].first or clashes[i].second != clashes[j].second
    }
  }
}

spec fn has_pair(clashes: [Clash], first: Int, second: Int) -> Bool {
  any clash in clashes { clash.first == first and clash.second == second }
}

// Whether `clashes` has every pair that can't be one person, once, with a reason that's true of it,
// and has nothing else.
pub spec fn are_the_clashes_of(clashes: [Clash], group: [Sighting]) -> Bool {
  are_real = every clash in clashes {
    clash.first < clash.second < group.size
      and cannot_be_one_person(group[clash.first], group[clash.second])
      and clash.reason.is_true_of(group[clash.first], group[clash.second])
  }

  are_all = every j in 0..group.size {
    every i in 0..j {
      if cannot_be_one_person(group[i], group[j]) { has_pair(clashes, i, j) }
    }
  }

  are_real and are_all and repeats_no_pair(clashes)
}

fn is_same_census(a: Sighting, b: Sighting) -> Bool {
  a.occasion is :census(_) and a.occasion == b.occasion
}

// Documents have no time of day, so one from the day of the burial may have come before it.
fn is_buried_before(a: Sighting, b: Sighting) -> Bool { a.occasion is :burial and a.date < b.date }

// Returns the first reason that applies, or none if the two could be one person.
pub fn reason_against(a: Sighting, b: Sighting) -> Reason? {
  claim (result is not none) == cannot_be_one_person(a, b)
  claim if result is some(reason) { reason.is_true_of(a, b) }

  if is_same_census(a, b) { return :same_census }
  if is_buried_before(a, b) or is_buried_before(b, a) {
    return if a.occasion == b.occasion { :buried_twice } else { :alive_after_burial }
  }

  common = a.births().overlap(b.births())

  // Every mention's range has a last year, so that's one that suits both.
  prove if not common.is_empty() {
    a.allows(common.latest else 0) and b.allows(common.latest else 0)
  }

  if common.is_empty() { :no_common_birth_year } else { none }
}

spec fn has_no_clash(group: [Sighting]) -> Bool {
  every j in 0..group.size {
    every i in 0..j { reason_against(group[i], group[j]) is none }
  }
}

// If each two ranges overlap, they all do, since each has the last year of the one that ends first.
proof fn pairs_are_enough(group: [Sighting]) {
  require has_no_clash(group)
  claim has_a_birth_year(group)

  if group.find_min_by(sighting => sighting.births().latest else 0) is some(first_to_end) {
    year = group[first_to_end].births().latest else 0
    prove every i in 0..group.size { group[i].allows(year) }
  }
}

// Whether `clashes` is complete up to the pair (first, second), in the order that pairs are tried.
spec fn is_done_up_to(clashes: [Clash], group: [Sighting], first: Int, second: Int) -> Bool {
  are_earlier = every clash in clashes {
    clash.second < second or (clash.second == second and clash.first < first)
  }

  are_all = every j in 0..group.size {
    every i in 0..j {
      if (j < second or (j == second and i < first)) and cannot_be_one_person(group[i], group[j]) {
        has_pair(clashes, i, j)
      }
    }
  }

  are_earlier and are_all and repeats_no_pair(clashes)
}

fn clashes_in(group: [Sighting]) -> List<Clash> {
  claim result.is_empty() == has_no_clash(group)
  claim every clash in result {
    clash.first < clash.second < group.size
      and reason_against(group[clash.first], group[clash.second]) == some(clash.reason)
  }

  claim are_the_clashes_of(result, group)
  claim result.size == clash_count(group)

  var clashes = List<Clash>()
  for second in 0..group.size {
    invariant clashes.size == range_list(0, second)
      .sum(j => range_list(0, j).count(i => cannot_be_one_person(group[i], group[j])))

    spec earlier = clashes.size
    for first in 0..second {
      invariant is_done_up_to(clashes, group, first, second)
      invariant clashes.size
        == earlier + range_list(0, first).count(i => cannot_be_one_person(group[i], group[second]))

      if reason_against(group[first], group[second]) is some(reason) {
        clashes.push(Clash { reason, first, second })
      }
    }
  }

  clashes
}

// ## Groupings

// Mentions that could all be one person. Only this module can make one.
pub type Grouping { pub readonly members: List<Sighting> }
  claim could_be_one_person(@members)

pub type Verdict = fits(Grouping) | clashes(List<Clash>)

pub fn judge(group: [Sighting]) -> Verdict {
  claim (result is :fits(_)) == could_be_one_person(group)
  claim if result is :fits(grouping) { grouping.members == group }

  // A refusal names at least one pair. It has each pair that can't be one person, once, and no
  // other, so its size is how many there are.
  claim if result is :clashes(clashes) { not clashes.is_empty() }
  claim if result is :clashes(clashes) { are_the_clashes_of(clashes, group) }
  claim if result is :clashes(clashes) { clashes.size == clash_count(group) }

  clashes = clashes_in(group)
  if not clashes.is_empty() { return :clashes(clashes) }
  proof pairs_are_enough(group)
  :fits(Grouping { members: copy group })
}

// The truthful records of a life of up to 125 years are never refused, whichever order they come
// in. Nor are those of a longer one, if the records from after that give an age or have a ruling.
pub proof fn a_real_life_fits(group: [Sighting], born: Date, buried: Date) {
  require is_once_in_each_census(group)
  require every sighting in group {
    sightings.is_true_of(sighting, born)
      and if sighting.occasion is :burial {
        sighting.date == buried
      } else {
        sighting.date <= buried
      }
  }

  claim judge(group) is :fits(_)
}

// Nobody who's accepted is older at a mention than its ruling says, or else its age with its
// census's settings, or else 125. Their other mentions show how old they must be, to within the
// year that a birthday may make up.
pub proof fn no_life_is_endless(group: [Sighting], earlier: Sighting, later: Sighting) {
  require judge(group) is :fits(_), group.has(earlier), group.has(later)
  claim later.date.year - earlier.date.year - 1
    <= if later.ruled is some(ruled) {
      ruled.oldest
    } else if later.age is some(age) {
      census = later.census_ages
      age.years + max(age.margin, census.margin) + if census.rounded_down { 4 } else { 0 }
    } else {
      125
    }
}

// However two mentions' ages are weighed, nobody is in one census twice or alive after their
// burial.
pub proof fn weighing_excuses_only_ages(a: Sighting, b: Sighting, weighed: [Sighting; 2]) {
  require reason_against(a, b) is some(reason) and reason is not :no_common_birth_year
  require weighed[0].occasion == a.occasion and weighed[0].date == a.date
  require weighed[1].occasion == b.occasion and weighed[1].date == b.date
  claim reason_against(weighed[0], weighed[1]) == reason_against(a, b)
}

// Detaching a mention never makes the rest contradict each other.
pub proof fn any_part_fits(group: [Sighting], at: Size) {
  require could_be_one_person(group), at < group.size
  claim could_be_one_person(group[..at] + group[at + 1..])
}

// ## Near misses

// Returns how far `other` is from a person's birth range, or none if it fits them or has a clash
// that isn't about age.
pub fn years_out(known: [Sighting], other: Sighting) -> Int? {
  claim if could_be_one_person(known) {
    (result is not none) == is_kept_out_by_age_alone(known, other)
  }

  // It's the distance between the nearest years of the two ranges.
  claim if could_be_one_person(known) and result is some(distance) {
    person = sightings.birth_range(known)
    is_least = every theirs: Int, its: Int {
      if person.includes(theirs) and other.allows(its) { (theirs - its).abs() >= distance }
    }

    is_reached = any theirs: Int {
      person.includes(theirs)
        and (other.allows(theirs - distance) or other.allows(theirs + distance))
    }

    distance >= 1 and is_least and is_reached
  }

  if known.any(
    seen => reason_against(seen, other) is some(reason) and reason is not :no_common_birth_year
  ) {
    return none
  }

  // Where two ranges don't meet, their overlap runs backward, across the gap between them.
  common = sightings.birth_range(known).overlap(other.births())
  (first, last) = (try common.earliest, try common.latest)
  distance = first - last

  // If they do meet, the last year of the overlap suits everyone. If not, one of its ends is the
  // person's, and the other is the mention's.
  prove if distance <= 0 {
    every seen in known + [other] { seen.allows(last) }
  }

  prove if could_be_one_person(known) and distance > 0 {
    theirs = sightings.birth_range(known)
    (theirs.includes(first) and other.allows(first - distance))
      or (theirs.includes(last) and other.allows(last + distance))
  }

  if distance > 0 { distance } else { none }
}
