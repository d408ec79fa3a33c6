// The page's searches. Stet's own ignore case in every alphabet but the syllabary, so these add
// that.
import fields
import text_search
import unicode
import extra/data_table
import extra/data_table { Column, Query }

fn has_syllabary(text: Str) -> Bool {
  text.chars.any(c => c is '\u{13a0}'..='\u{13ff}' | '\u{ab70}'..='\u{abbf}')
}

pub fn contains(text: Str, typed: Str) -> Bool {
  if not has_syllabary(typed) { return text_search.contains(text, typed) }
  text_search.contains(unicode.fold_simple(text), unicode.fold_simple(typed))
}

// A table can't be given another way to search. So each row carries, as they were typed, the
// search's words that it has in either case, and the table then finds them there.
pub data Found<T> { row: T, words: Text }

pub Found<T: fields.Fields> is fields.Fields

fn Found.new<T: fields.Fields + Owned + Copy>(row: T, words: [Text]) -> Found<T> {
  had = words.filter(word => fields.values(row).any(it => contains(it.text, word)))
  Found { row, words: had.join(" ") }
}

// Stands in for `data_table.table`. A column names its field as in "row.title".
pub helper table<T: fields.Fields + Owned + Copy>(
  rows: List<T>?,
  id_of: fn(T) -> Text,
  columns: [Column],
  default_sort: Str = "",
  is_paged: Bool = true,
) {
  var query = Query {}
  live words = @query.search_words().filter(word => has_syllabary(word))
  live found = rows.map(all => all.map(row => Found(row, @words)))
  live searched = columns.map(it => Column { ..it, also_shows: it.also_shows + ["words"] })
  pub live table = data_table.table(
    @found,
    it => id_of(it.row),
    @searched,
    @query,
    default_sort: default_sort,
    is_paged: is_paged,
    on.query: @query = value,
  )
}
