fn seen(year: Int, age: Age?) -> Sighting {
  Sighting { mention_id: 1, occasion: :baptism, date: Date { year, month: 3, day: 30 }, age }
}

fn between(earliest: Int, latest: Int) -> BirthRange { BirthRange { earliest, latest } }

test "a stated age leaves two years, and a margin widens them" {
  expect seen(1851, Age { years: 30 }).births() == between(1820, 1821)
  expect seen(1851, Age { years: 0 }).births() == between(1850, 1851)
  expect seen(1851, Age { years: 30, margin: 2 }).births() == between(1818, 1823)
}

test "nobody is born after they're mentioned" {
  expect seen(1851, Age { years: 1, margin: 5 }).births() == between(1844, 1851)
  expect seen(1851, none).births() == between(1725, 1851)
}

test "each mention narrows the range, in any order" {
  sightings = [
    seen(1841, Age { years: 20, margin: 4 }),
    seen(1851, Age { years: 30 }),
    seen(1820, none),
  ]
  expect birth_range([]) == BirthRange {}
  expect birth_range(sightings[..1]) == between(1816, 1825)
  expect birth_range(sightings[..2]) == between(1820, 1821)
  expect birth_range(sightings) == between(1820, 1820)
  expect birth_range(sightings.reversed()) == between(1820, 1820)
}

fn counted(age: Age?, margin: Years, rounded_down: Bool) -> Sighting {
  Sighting {
    ..seen(1841, age),
    occasion: :census(1),
    census_ages: CensusAges { margin, rounded_down },
  }
}

test "the larger of a census's margin and a mention's own applies" {
  expect counted(Age { years: 20, margin: 1 }, 3, false).ages() == (17, 23)
  expect counted(Age { years: 20, margin: 3 }, 1, false).ages() == (17, 23)
  expect counted(Age { years: 2 }, 200, false).ages() == (0, 202)
  expect counted(none, 200, true).ages() == (0, 125)
}

test "rounding down adds four years to 15, 20, 25 and so on, on top of any margin" {
  for years in [15, 20, 200] {
    expect counted(Age { years }, 0, true).ages() == (years, years + 4)
  }

  for years in [0, 10, 14, 16, 22] {
    expect counted(Age { years }, 0, true).ages() == (years, years)
  }

  expect counted(Age { years: 15 }, 2, true).ages() == (13, 21)
}

test "a ruling allows exactly its ages, whatever else is said" {
  age = each(none, some(Age { years: 20, margin: 3 }))
  ruled = Sighting { ..counted(age, 9, true), ruled: RuledAges { youngest: 130, oldest: 131 } }
  expect ruled.births() == between(1709, 1711)
}
