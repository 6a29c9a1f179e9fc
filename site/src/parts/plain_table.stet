// Settings for a data table that always shows every row, in the order that they're given.
import extra/data_table { Column, Query }

pub const all_rows = Query { page_size: 100_000 }

pub fn fixed(field: Str, label: Str) -> Column { data_table.column(field, label, sortable: false) }
