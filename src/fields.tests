// Which names count as the same, where one has to be unique, and among people's names.
import keys
import sql
import tasks
import server/scenarios { Reply }
import server/test_db
import ./releases { upgrade, with_old_study }
import ./scenes {
  admin, census_body, created, is_conflict, mention, missed, propose, register, register_body,
  searched, suggested, test_keys, with_server,
}

with scenarios
with Keys, keys.KeyChecks = test_keys()

// ## Censuses' names and documents' titles

table Unique     | field: Str | code: Str {
  census_name    | "name"     | "name_taken"
  document_title | "title"    | "title_taken"
}

fn Unique.add(self, name: Str) -> Reply {
  match self {
    :census_name => admin().post("/censuses", census_body(name, "1851-03-30"))
    :document_title => admin().post("/documents", register_body("burial", name, "1851-03-30"))
  }
}

// The first release's keys kept apostrophes, and the space between words, as they were typed.
fn Unique.add_as_first_release(self, name: Str) {
  key = unicode.name_key(name)
  adding: sql.Statement = match self {
    :census_name => "insert into census (name, name_key, date) values ({name}, {key}, '1851-03-30')"
    :document_title => """
      insert into document (kind, title, title_key, place, date, added_by)
      values ('burial', {name}, {key}, 'Alderby', '1851-03-30', 1)
      """
  }

  scenes.execute([adding])
}

test "an apostrophe's shape doesn't make a name new, but an accent does" {
  with_server(() => {
    unique = each(Unique.all)
    expect unique.add("St John's 1851").status() == 201
    for twin in ["St John’s 1851", "st john‘s  1851", "St Johnʼs 1851"] {
      expect is_conflict(unique.add(twin), unique.code)
    }

    for name in ["St Johns 1851", "Müll 1851", "Mull 1851", "St John’s burials"] {
      added = unique.add(name)
      expect added.status() == 201 and added.text_at(unique.field) == name
    }

    expect is_conflict(unique.add("St John's burials"), unique.code)
  })
}

const gaps: List<Text> = ["", " ", "  ", "\t", "\u{a0}", " \u{3000}\n"]

// All that a reader can see of a gap is whether there is one.
test "a name is refused exactly when it looks like a saved one, whichever version saved that" {
  with_server(() => {
    (unique, is_old) = (each(Unique.all), each(false, true))
    for i, saved_gap in gaps {
      for j, typed_gap in gaps {
        saved = ["à", "b", "{i}.{j}"].join(saved_gap)
        if is_old {
          unique.add_as_first_release(saved)
        } else {
          expect unique.add(saved).status() == 201
        }

        typed = ["", "À", "B", "{i}.{j}", ""].join(typed_gap)
        reply = unique.add(typed)
        if saved_gap.is_empty() == typed_gap.is_empty() {
          expect is_conflict(reply, unique.code)
        } else {
          expect reply.status() == 201 and reply.text_at(unique.field) == typed
        }
      }
    }
  })
}

// The four apostrophes, and then some marks that are like them but stay apart.
const marks: List<Text> = ["'", "‘", "’", "ʼ", "`", "´", "ʻ", "‛", "′"]

test "two marks make the same name exactly when both are apostrophes, whichever version saved one" {
  with_server(() => {
    (unique, is_old, gap) = (each(Unique.all), each(false, true), each(" ", "  "))
    for i, saved_mark in marks {
      for j, typed_mark in marks {
        saved = "{saved_mark}t John{saved_mark}s{gap}{i}.{j}"
        if is_old {
          unique.add_as_first_release(saved)
        } else {
          expect unique.add(saved).text_at(unique.field) == saved
        }

        typed = "{typed_mark}T JOHN{typed_mark}S {i}.{j}"
        reply = unique.add(typed)
        if i == j or max(i, j) < 4 {
          expect is_conflict(reply, unique.code)
        } else {
          expect reply.status() == 201 and reply.text_at(unique.field) == typed
        }
      }
    }
  })
}

test "each of Unicode's white spaces counts as a space, and the characters beside them don't" {
  with_server(() => {
    unique = each(Unique.all)
    expect unique.add("East 1851").status() == 201
    for code in 1..0xffff {
      near = [code - 1, code, code + 1].filter_map(other => Char.of(u32(other)))
      if not near.any(other => other.is_space()) { continue }

      // It's tried in a new name, and in one that the first release saved.
      between = near[1]
      unique.add_as_first_release("West{between}{code}")
      for reply in [unique.add("East{between}1851"), unique.add("West {code}")] {
        expect if between.is_space() {
          is_conflict(reply, unique.code)
        } else {
          reply.status() == 201
        }
      }
    }
  })
}

test "when three ways of typing a name are added at once, one is" {
  with_server(() => {
    unique = each(Unique.all)
    names = each(["East  1851", "East\t1851", "East\u{a0}1851"], ["John‘s", "John’s", "Johnʼs"])
    replies = simulate(only: [], () => tasks.map_index(3, i => unique.add(names[i])))
    expect replies.count(reply => reply.status() == 201) == 1
    expect replies.count(reply => is_conflict(reply, unique.code)) == 2
  })
}

// ## People's names

const one_baptism: Sql = """
  insert into document (kind, title, title_key, place, date, added_by)
  values ('baptism', 'a', 'a', 'Alderby', '1700-01-01', 1)
  """

// Runs a scene in a study that has an individual and an unattached mention of each name, with the
// ids from 1 up. If `are_old`, the version before this rule saved them.
fn with_people(names: [Text], are_old: Bool, scene: fn()) {
  with_old_study(:corrected_dates, [one_baptism], () => {
    if are_old {
      save_with_old_keys(names)
      upgrade()
    } else {
      upgrade()
      for name in names {
        _ = (mention(admin(), 1, 0, name), created(propose(admin(), [], name)))
      }
    }

    scene()
  })
}

fn save_with_old_keys(names: [Text]) {
  old_keys = names.map(name => unicode.name_key(name))
  scenes.execute([
    """
      insert into individual (name, name_key)
      select * from unnest({names}::text[], {old_keys}::text[])
      """,
    """
      insert into mention (document_id, name, name_key, age, age_margin, text, added_by)
      select 1, name, name_key, 0, 0, '', 1 from individual order by id
      """,
  ])
}

test "a search ignores case, accents and an apostrophe's shape, but not spacing or spelling" {
  names: List<Text> = [
    "O’Neil", "Müller", "Muller", "Mueller", "ΠΑΠΑΔΟΠΟΥΛΟΣ", "IŞIK", "Ann  Quill",
  ]
  with_people(names, are_old: each(false, true), () => {
    expect searched("o'neil") == ["O’Neil"]
    for typed in ["muller", "MÜLLER"] { expect searched(typed) == ["Müller", "Muller"] }
    expect searched("παπαδόπουλος") == ["ΠΑΠΑΔΟΠΟΥΛΟΣ"]
    for typed in ["işık", "isik"] { expect searched(typed) == ["IŞIK"] }
    for typed in ["oneil", "Ann Quill"] { expect searched(typed).is_empty() }
  })
}

test "the iota under a letter is an accent, and a search for nothing but accents finds everyone" {
  names: List<Text> = ["xᾳz", "xαz", "xαιz"]
  with_people(names, are_old: each(false, true), () => {
    expect searched("xᾳz") == ["xᾳz", "xαz"]
    expect searched("\u{301}") == names
    for list in ["/individuals", "/mentions"] {
      expect admin().get("{list}?name=%20").status() == 400
    }
  })
}

test "suggestions and near misses that share a name come first, however it's typed" {
  with_server(() => {
    [in_1700, in_1702, in_1704] = [1700, 1702, 1704].map(
      year => register(admin(), "baptism", "{year}-01-01")
    ) else panic("there are three")
    pat = created(propose(admin(), [mention(admin(), in_1700, 0, "Pat O'Hara")], "Pat O'Hara"))
    added = [
      mention(admin(), in_1700, 0, "Ann Quill"),
      mention(admin(), in_1700, 0, "Pat O’Hara"),
      mention(admin(), in_1702, 0, "Ann Quill"),
      mention(admin(), in_1704, 0, "Pát O’Hara"),
    ]

    expect suggested(admin(), pat) == [added[1], added[0]]
    expect missed(admin(), pat) == [(added[3], 3), (added[2], 1)]
  })
}

// Each list has ways of typing one name, which isn't part of any other.
const spellings: List<List<Text>> = [
  ["O'Neil", "o‘neil", "O’NEIL", "OʼNéil"],
  ["Oʻneil"],
  ["ONeil"],
  ["van 't Hof", "VAN ’T HOF"],
  ["Müller", "Mu\u{308}ller", "MULLER", "\u{301} muller \u{301}"],
  ["Mueller"],
  ["Nguyễn", "NGUYE\u{302}\u{303}N", "nguyen"],
  ["Işık", "IŞIK", "İŞİK", "isik"],
  ["Παπαδόπουλος", "ΠΑΠΑΔΟΠΟΥΛΟΣ"],
  ["Ἰῴδης", "ΙΩ\u{345}ΔΗΣ", "ιωδης"],
  ["Ιωιδης", "ΙΩΪΔΗΣ"],
  ["Ёлкин", "ЕЛКИН"],
  ["Strauß", "STRAUSS"],
  ["Ann Quill", " ann quill "],
  ["Ann  Quill"],
  ["Ann\u{a0}Quill"],

  // A stroke isn't an accent, and nor is a mark of another script or the end of a syllable.
  ["Løken", "LØKEN"],
  ["Loken"],
  ["なかた"],
  ["なかだ", "なかた\u{3099}"],
  ["이하"],
  ["이한", "이\u{1112}\u{1161}\u{11ab}"],
]

test "one rule decides searches and the order of suggestions, whichever version saved the names" {
  names = spellings.flat_map(same => copy same)
  with_people(names, are_old: each(false, true), () => {
    all = List.filled_by(names.size, at => at + 1)
    for same in spellings {
      for typed in same {
        expect searched(typed) == same
        expect suggested(admin(), (names.find(typed) else panic("it's one of them")) + 1)
          == all.sorted_by(id => not same.has(names[id - 1]))
      }
    }
  })
}

test "each mark from U+0300 to U+036F is ignored, and the characters beside them aren't" {
  codes = List.filled_by(0x72, at => 0x2ff + at)
  names = codes.map(code => "a{Char.of(u32(code)) else panic("it's a character")}z {code}")
  with_people(names, are_old: each(false, true), () => {
    for at, code in codes {
      expect searched(names[at]) == [copy names[at]]
      expect searched("az {code}").size == if 0x300 <= code <= 0x36f { 1 } else { 0 }
    }
  })
}

// The upgrade has the rule in SQL, whose Unicode is Postgres's own.
test "an upgrade gives each character that has a case or parts the key that it would get now" {
  var names = List<Text>()
  for code in 0x80..0x30000 {
    character = "{Char.of(u32(code)) else continue}"
    if unicode.nfd(character) == character
        and unicode.upper(character) == character
        and unicode.name_key(character) == character {
      continue
    }

    // It's enough to try one of Korean's 11,172 syllables in each hundred.
    if code is not 0xac00..=0xd7a3 or code % 100 == 0 { names.push("{character}ι{character}") }
  }

  with_people(names, are_old: true, () => {
    saved = test_db.rows(
      "select name, name_key from mention union all select name, name_key from individual"
    )
    expect saved.size == 2 * names.size
    for row in saved {
      expect row[1] == some(person_key(row[0] else panic("it has a name")))
    }
  })
}
