// Every table is drawn through here, as package.stet requires, so that none hides rows unannounced.
import fields
import extra/data_table

// The count and the buttons show whenever there's another page. A long table has them even when it
// fits on one, so that another page size can be chosen, unless that `has_fixed_size`.
pub view PagedTable<T: fields.Fields + Owned + Copy>(
  table: data_table.table<T>,
  label: Str,
  empty: Str = "",
  has_fixed_size: Bool = false,
  cell: view(T, Text),
) {
  <data_table.Table table={table} label={label} empty={empty} cell={cell}/>
  if table.page_count > 1 or (table.records.size > 25 and not has_fixed_size) {
    <data_table.Footer table={table}/>
  }
}
