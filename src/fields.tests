// Which names count as the same, where one has to be unique, and among people's names.
import keys
import tasks
import server/db
import server/scenarios { Reply }
import server/test_db
import ./scenes {
  admin, census_body, created, entry, entry_body, is_conflict, mention, missed, propose, searched,
  suggested, test_keys, with_server,
}

with scenarios
with Keys, keys.KeyChecks = test_keys()

// ## Censuses' names and documents' titles

table Unique     | field: Str | code: Str {
  census_name    | "name"     | "name_taken"
  document_title | "title"    | "title_taken"
}

fn Unique.add(self, name: Str) -> Reply {
  match self {
    :census_name => admin().post("/censuses", census_body(name, "1851-03-30"))
    :document_title => admin().post("/documents", entry_body("burial", name, "1851-03-30"))
  }
}

// The first release's keys kept apostrophes, and the space between words, as they were typed.
fn Unique.add_as_first_release(self, name: Str) {
  key = unicode.name_key(name)
  with db.Pool = db.new_pool(), db.Db = test_db.of_scene() {
    db.transaction(tx => match self {
      :census_name => tx.execute("""
        insert into census (name, name_key, date) values ({name}, {key}, '1851-03-30')
        """)
      :document_title => tx.execute("""
        insert into document (kind, title, title_key, place, date, added_by)
        values ('burial', {name}, {key}, 'Alderby', '1851-03-30', 1)
        """)
    })
  }
}

test "an apostrophe's shape doesn't make a name new, but an accent does" {
  with_server(() => {
    unique = each(Unique.all)
    expect unique.add("St John's 1851").status() == 201
    for twin in ["St John’s 1851", "st john‘s  1851", "St Johnʼs 1851"] {
      expect is_conflict(unique.add(twin), unique.code)
    }

    for name in ["St Johns 1851", "Müll 1851", "Mull 1851", "St John’s burials"] {
      added = unique.add(name)
      expect added.status() == 201 and added.text_at(unique.field) == name
    }

    expect is_conflict(unique.add("St John's burials"), unique.code)
  })
}

const gaps: List<Text> = ["", " ", "  ", "\t", "\u{a0}", " \u{3000}\n"]

// All that a reader can see of a gap is whether there is one.
test "a name is refused exactly when it looks like a saved one, whichever version saved that" {
  with_server(() => {
    (unique, is_old) = (each(Unique.all), each(false, true))
    for i, saved_gap in gaps {
      for j, typed_gap in gaps {
        saved = ["à", "b", "{i}.{j}"].join(saved_gap)
        if is_old {
          unique.add_as_first_release(saved)
        } else {
          expect unique.add(saved).status() == 201
        }

        typed = ["", "À", "B", "{i}.{j}", ""].join(typed_gap)
        reply = unique.add(typed)
        if saved_gap.is_empty() == typed_gap.is_empty() {
          expect is_conflict(reply, unique.code)
        } else {
          expect reply.status() == 201 and reply.text_at(unique.field) == typed
        }
      }
    }
  })
}

// The four apostrophes, and then some marks that are like them but stay apart.
const marks: List<Text> = ["'", "‘", "’", "ʼ", "`", "´", "ʻ", "‛", "′"]

test "two marks make the same name exactly when both are apostrophes, whichever version saved one" {
  with_server(() => {
    (unique, is_old, gap) = (each(Unique.all), each(false, true), each(" ", "  "))
    for i, saved_mark in marks {
      for j, typed_mark in marks {
        saved = "{saved_mark}t John{saved_mark}s{gap}{i}.{j}"
        if is_old {
          unique.add_as_first_release(saved)
        } else {
          expect unique.add(saved).text_at(unique.field) == saved
        }

        typed = "{typed_mark}T JOHN{typed_mark}S {i}.{j}"
        reply = unique.add(typed)
        if i == j or max(i, j) < 4 {
          expect is_conflict(reply, unique.code)
        } else {
          expect reply.status() == 201 and reply.text_at(unique.field) == typed
        }
      }
    }
  })
}

test "each of Unicode's white spaces counts as a space, and the characters beside them don't" {
  with_server(() => {
    unique = each(Unique.all)
    expect unique.add("East 1851").status() == 201
    for code in 1..0xffff {
      near = [code - 1, code, code + 1].filter_map(other => Char.of(u32(other)))
      if not near.any(other => other.is_space()) { continue }

      // It's tried in a new name, and in one that the first release saved.
      between = near[1]
      unique.add_as_first_release("West{between}{code}")
      for reply in [unique.add("East{between}1851"), unique.add("West {code}")] {
        expect if between.is_space() {
          is_conflict(reply, unique.code)
        } else {
          reply.status() == 201
        }
      }
    }
  })
}

test "when three ways of typing a name are added at once, one is" {
  with_server(() => {
    unique = each(Unique.all)
    names = each(["East  1851", "East\t1851", "East\u{a0}1851"], ["John‘s", "John’s", "Johnʼs"])
    replies = simulate(only: [], () => tasks.map_index(3, i => unique.add(names[i])))
    expect replies.count(reply => reply.status() == 201) == 1
    expect replies.count(reply => is_conflict(reply, unique.code)) == 2
  })
}

// ## People's names

// Adds a mention and an individual of this name, and returns the individual's id.
fn add_person(document_id: Int, name: Str) -> Int {
  _ = mention(admin(), document_id, 0, name)
  created(propose(admin(), [], name))
}

test "a search ignores case, accents and an apostrophe's shape, but not spacing or spelling" {
  with_server(() => {
    baptism = entry(admin(), "baptism", "1700-01-01")
    for name in ["O’Neil", "Müller", "Muller", "Mueller", "ΠΑΠΑΔΟΠΟΥΛΟΣ", "IŞIK", "Ann  Quill"] {
      _ = add_person(baptism, name)
    }

    expect searched("o'neil") == ["O’Neil"]
    for typed in ["muller", "MÜLLER"] { expect searched(typed) == ["Müller", "Muller"] }
    expect searched("παπαδόπουλος") == ["ΠΑΠΑΔΟΠΟΥΛΟΣ"]
    for typed in ["işık", "isik"] { expect searched(typed) == ["IŞIK"] }
    for typed in ["oneil", "Ann Quill"] { expect searched(typed).is_empty() }
  })
}

test "suggestions and near misses that share a name come first, however it's typed" {
  with_server(() => {
    [in_1700, in_1702, in_1704] = [1700, 1702, 1704].map(
      year => entry(admin(), "baptism", "{year}-01-01")
    ) else panic("there are three")
    pat = created(propose(admin(), [mention(admin(), in_1700, 0, "Pat O'Hara")], "Pat O'Hara"))
    added = [
      mention(admin(), in_1700, 0, "Ann Quill"),
      mention(admin(), in_1700, 0, "Pat O’Hara"),
      mention(admin(), in_1702, 0, "Ann Quill"),
      mention(admin(), in_1704, 0, "Pát O’Hara"),
    ]

    expect suggested(admin(), pat) == [added[1], added[0]]
    expect missed(admin(), pat) == [(added[3], 3), (added[2], 1)]
  })
}
