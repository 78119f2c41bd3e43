import fields
import extra/data_table

// A table with its heading. Its children go between the two.
pub view Sheet<T: fields.Fields + Owned + Copy>(
  name: Literal,
  title: Str,
  table: data_table.table<T>,
  cell: view(T, Text),
  children: view(),
  ...section,
) {
  <section class="sheet sheet-{name}" ...>
    <h2>{title}</h2>
    children()
    <data_table.Table table={table} label={title} empty="Nobody is racing." cell={cell}/>
  </section>
}

// A column of a table whose rows have an order of their own.
pub fn fixed_column(field: Str, label: Str, numeric: Bool = false) -> data_table.Column {
  data_table.column(field, label, sortable: false, numeric: numeric)
}
