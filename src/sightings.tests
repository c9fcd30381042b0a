fn seen(year: Int, age: Age?) -> Sighting {
  Sighting { mention_id: 1, occasion: :baptism, date: Date { year, month: 3, day: 30 }, age }
}

fn between(earliest: Int, latest: Int) -> BirthRange { BirthRange { earliest, latest } }

test "a stated age leaves two years, and a margin widens them" {
  expect seen(1851, Age { years: 30 }).births() == between(1820, 1821)
  expect seen(1851, Age { years: 0 }).births() == between(1850, 1851)
  expect seen(1851, Age { years: 30, margin: 2 }).births() == between(1818, 1823)
}

test "nobody is born after they're mentioned" {
  expect seen(1851, Age { years: 1, margin: 5 }).births() == between(1844, 1851)
  expect seen(1851, none).births() == between(1725, 1851)
}

test "each mention narrows the range, in any order" {
  sightings = [
    seen(1841, Age { years: 20, margin: 4 }),
    seen(1851, Age { years: 30 }),
    seen(1820, none),
  ]
  expect birth_range([]) == BirthRange {}
  expect birth_range(sightings[..1]) == between(1816, 1825)
  expect birth_range(sightings[..2]) == between(1820, 1821)
  expect birth_range(sightings) == between(1820, 1820)
  expect birth_range(sightings.reversed()) == between(1820, 1820)
}
