// The frame of the chart, which the notebook and the verdict each fill in.
import fields
import extra/data_table
import ../play/chart { Column, Square }
import ../rules/household { Resident, pair_of }

data Row { resident: Resident }
Row is fields.Fields

pub view Squares(label: Str, content: view(Square)) {
  live columns = [data_table.column("resident", "Who", sortable: false)] + Column.all.map(
    it => data_table.column(it.name, it.label, cell_class: "wrap", has_data: false)
  )
  live table = data_table.table(
    Resident.all.map(resident => Row { resident }),
    it => it.resident.name,
    @columns,
  )

  <div class="squares">
    <data_table.Table table={@table} label={label} cards={false}>
      view cell(row, field) {
        if Column.from_name(field) is some(column) {
          content(Square { resident: row.resident, column })
        } else {
          pair = pair_of(row.resident)
          <div class="who">
            <b>{row.resident.label}</b>
            <small>" {pair.build.name}"</small>
            <small>" {pair.footwear.name}"</small>
          </div>
        }
      }
    </data_table.Table>
  </div>
}
