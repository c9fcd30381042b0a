// The values that several routes read from a request, with their limits.
import sql
import time { Date }
import unicode
import server/owned

// The name of a person, a census or a place, or an archive's reference.
pub type Name = Text
  where it.char_count() <= 200 and not unicode.trim(it).is_empty(), "must have 1 to 200 characters"

// Why a researcher made a ruling, or lifted one.
pub type Explanation = Text
  where it.char_count() <= 2000 and not unicode.trim(it).is_empty(),
    "must have 1 to 2000 characters"

// Two censuses' names, or two documents' titles, are the same if they have the same words, in any
// case and with any apostrophes.
pub fn unique_key(name: Str) -> Text {
  unicode.words(with_plain_apostrophes(unicode.name_key(name))).join(" ")
}

// What a person's name is searched for and compared by. It ignores case, accents, an apostrophe's
// shape and the dot of an i. Accents go first, since folding the case turns U+0345 into a letter.
pub fn person_key(name: Str) -> Text {
  var bare = ""
  for character in unicode.nfd(name).chars {
    if character is not '\u{300}'..='\u{36f}' { bare.push_char(character) }
  }

  with_plain_apostrophes(unicode.name_key(bare)).replace("ı", "i")
}

// Keeps the mentions or individuals whose name has `part` in it, or all of them if it's none.
pub fn search_by_name<T: sql.Named>(take rows: sql.Rows<T>, part: Name?) -> sql.Rows<T> {
  typed = part else return rows
  rows.where("strpos(name_key, {person_key(typed)}) > 0")
}

fn with_plain_apostrophes(text: Str) -> Text {
  text.replace("\u{2018}", "'").replace("\u{2019}", "'").replace("\u{2bc}", "'")
}

// A Date may be in the year 0, which the calendar and Postgres don't have.
pub type RecordDate = Date where it.year >= 1, "must be in the year 1 or later"

// A list's `after` and `limit`, from the query string.
pub type Paging = owned.Wanted<100>
