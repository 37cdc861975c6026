// A table in pages, whose buttons for paging appear only when there's more than one.
import fields
import extra/data_table { Column }

// data_table takes only records of plain fields, which an Amount isn't. So it's given each item's
// place in the list, and what the item can be sorted by.
data Place<SortKeys> { index: Size, keys: SortKeys }
Place<SortKeys: fields.Fields> is fields.Fields

// The keys of a table that can't be sorted.
pub data Unsorted {}
pub Unsorted is fields.Fields

// `kinds` has a case for each column, which tells `cell` what to draw. A column that can be sorted
// names a field of `SortKeys`. With no items it draws nothing, but keeps its order and its page.
pub view PagedTable<Item: Owned + Copy, SortKeys: fields.Fields + Owned + Copy, Kind: Owned + Copy>(
  items: [Item],
  sort_keys: fn(Item) -> SortKeys,
  kinds: [Kind],
  column_for: fn(Kind) -> Column,
  page_size: Int,
  label: Str,
  pages_label: Str,
  cell: view(Item, Kind),
) {
  var query = data_table.Query { page_size }
  live places = List.filled_by(items.size, index => Place { index, keys: sort_keys(items[index]) })
  live columns = kinds.map(kind => within_keys(column_for(kind)))
  live kinds_by_field = Map.of(kinds, kind => (within_keys(column_for(kind)).field, kind))
  live table =
    data_table.table(@places, place => "{place.index}", @columns, @query, on.query: @query = value)

  if not items.is_empty() {
    <data_table.Table table={@table} label={label} cards={false}>
      view cell(place, field) {
        if items.get(place.index) is some(item) and @kinds_by_field.get(field) is some(kind) {
          cell(item, kind)
        }
      }
    </data_table.Table>
  }
  if items.size > page_size { <data_table.Footer table={@table} label={pages_label}/> }
}

fn within_keys(column: Column) -> Column { Column { ..column, field: "keys.{column.field}" } }
