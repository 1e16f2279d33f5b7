// The table that a chart of years is drawn in, both in the planner and side by side.
import fields
import extra/data_table { Column }
import ./year_strip { Axis, AxisLabels }

// The column for a row's strips, whose field is "years". Its heading is the axis.
pub fn years_column() -> Column {
  data_table.column("years", "Years", cell_class: "years-cell", has_data: false)
}

// With `is_lettered`, the axis leaves room for the letter that comes before each strip.
pub view YearsTable<T: fields.Fields + Owned + Copy>(
  table: data_table.table<T>,
  axis: Axis,
  label: Str,
  empty: Str,
  is_lettered: Bool = false,
  cell: view(T, Text),
) {
  // On a phone the rows are cards, which have no headings.
  <div class="narrow-only phone-axis"><Heading axis={axis} is_lettered={is_lettered}/></div>
  <data_table.Table table={table} label={label} class="chart" empty={empty} cell={cell}>
    view header(index, column) {
      if column.field == "years" {
        <th scope="col" class="years-cell" aria-label="Years">
          <Heading axis={axis} is_lettered={is_lettered}/>
        </th>
      } else {
        <data_table.Header table={table} index={index} column={column}/>
      }
    }
  </data_table.Table>
  <data_table.Footer table={table}/>
}

view Heading(axis: Axis, is_lettered: Bool) {
  if is_lettered {
    <div class="lettered"><span></span><AxisLabels axis={axis}/></div>
  } else {
    <AxisLabels axis={axis}/>
  }
}
