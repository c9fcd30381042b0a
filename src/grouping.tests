import ./sightings { Age, Occasion }

fn seen(occasion: Occasion, date: Str, age: Age? = none) -> Sighting {
  Sighting { mention_id: 1, occasion, date: Date.parse(date) else panic("a test's date"), age }
}

fn aged(years: sightings.Years) -> Age { Age { years } }

test "nobody is in one census twice, but two censuses may share a night" {
  counted = seen(:census(1), "1851-03-30")
  expect reason_against(counted, counted) == :same_census
  expect reason_against(counted, seen(:census(2), "1851-03-30")) is none
}

test "nobody is seen after the day of their burial" {
  (burial, occasion) = (seen(:burial, "1851-03-30"), each(Occasion.census(1), :baptism))
  expect reason_against(burial, seen(occasion, "1851-03-29")) is none
  expect reason_against(burial, seen(occasion, "1851-03-30")) is none
  expect reason_against(burial, seen(occasion, "1851-03-31")) == :alive_after_burial
  expect reason_against(seen(occasion, "1852-01-01"), burial) == :alive_after_burial
}

test "two burials have to be on one day, and two baptisms needn't be" {
  burial = seen(:burial, "1851-03-30")
  expect reason_against(burial, burial) is none
  expect reason_against(burial, seen(:burial, "1851-03-29")) == :buried_twice
  expect reason_against(seen(:baptism, "1820-01-01"), seen(:baptism, "1840-01-01")) is none
}

test "ages have to leave a birth year in common" {
  counted = seen(:census(1), "1851-03-30", aged(30))
  expect reason_against(counted, seen(:census(2), "1861-04-07", aged(41))) is none
  expect reason_against(counted, seen(:census(2), "1861-04-07", aged(42))) == :no_common_birth_year
  expect reason_against(counted, seen(:baptism, "1820-01-01")) is none
  expect reason_against(counted, seen(:baptism, "1819-12-31")) == :no_common_birth_year
}

test "a refusal has each pair that clashes, and no bystander" {
  group = [
    seen(:census(1), "1851-03-30", aged(30)),
    seen(:census(2), "1861-04-07", aged(41)),
    seen(:census(3), "1871-04-02", aged(52)),
    seen(:burial, "1870-01-01"),
  ]

  expect judge([]) is :fits(_) and judge(group[..2]) is :fits(_) and judge(group[1..3]) is :fits(_)
  expect judge(group) is :clashes(clashes)
    and clashes == [
      Clash { reason: :no_common_birth_year, first: 0, second: 2 },
      Clash { reason: :alive_after_burial, first: 2, second: 3 },
    ]
}

test "a mention is years out only if nothing but its age clashes" {
  known = [seen(:census(1), "1851-03-30", aged(30)), seen(:burial, "1880-02-02")]
  expect years_out(known, seen(:census(2), "1861-04-07", aged(45))) == 4
  expect years_out(known, seen(:census(2), "1861-04-07", aged(38))) == 1
  expect years_out(known, seen(:census(2), "1861-04-07", aged(39))) is none
  expect years_out(known, seen(:census(1), "1851-03-30", aged(32))) is none
  expect years_out(known, seen(:census(3), "1881-04-03", aged(58))) is none
  expect years_out([], known[0]) is none
}
