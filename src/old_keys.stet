// Earlier versions saved a census's or a document's unique key with its spacing and apostrophes as
// they were typed. Those keys stay as they are, since some may be twins, so the tables' unique keys
// don't see that a new name matches one.
import sql { Row }

// A pattern for a run of Unicode's white space. What `\s` matches depends on the database's locale.
// Migrations have this and the next two in them, so they can't be edited.
pub const white_space: Sql = """
  '[' || chr(9) || '-' || chr(13) || ' ' || chr(133) || chr(160) || chr(5760) || chr(8192) || '-'
    || chr(8202) || chr(8232) || chr(8233) || chr(8239) || chr(8287) || chr(12288) || ']+'
  """

// The arguments of `translate` that make each apostrophe the plain one.
pub const plain_apostrophes: Sql = "chr(8216) || chr(8217) || chr(700), repeat(chr(39), 3)"

// Returns the SQL for what `fields.unique_key` would now make of the key in this column.
pub fn brought_up_to_date(column: Sql) -> Sql {
  "translate(regexp_replace({column}, {white_space}, ' ', 'g'), {plain_apostrophes})"
}

pub data SavedKey is Row { saved_key: Text }

const current_key: Sql = brought_up_to_date("saved_key")

// Returns the old keys that would now be `key`. Postgres only uses the indexes
// census_with_old_key and document_with_old_key while these conditions match theirs.
pub fn twins_of(key: Str, saved: sql.Rows<SavedKey>) -> sql.Rows<SavedKey> {
  saved.where("saved_key <> {current_key} and {current_key} = {key}")
}
