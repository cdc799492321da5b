// A table of which regions are under wax in each bath, and of the color that the others come out.
import fields
import extra/data_table
import ../art/motif { Motif }
import ../rules/plan { Plan }
import ../wording
import ./swatch { Swatch }

data Row { name: Text, region: Int }
pub Row is fields.Fields

// A bath's column is named for the position of its step.
fn columns_for(planned: Plan) -> List<data_table.Column> {
  var columns: List<data_table.Column> = [data_table.column("name", "Region", sortable: false)]
  for at, step in planned.steps {
    :dip(bath) = step else continue
    columns.push(drawn_column("{at}", "{columns.size}. {wording.mix_name([bath])}"))
  }

  columns + [drawn_column("target", "Target")]
}

fn drawn_column(field: Str, label: Str) -> data_table.Column {
  data_table.column(field, label, sortable: false, has_data: false)
}

pub view BathChart(shown: Motif, planned: Plan) {
  live stages = planned.stages()
  live columns = columns_for(planned)
  live rows =
    List.filled_by(shown.regions.size, region => Row { name: shown.regions[region].name, region })
  live chart = data_table.table(@rows, row => "{row.region}", @columns)

  <data_table.Table
    table={@chart}
    label="Each region in each bath"
    cards={false}
    class="chart pin-first"
    class.long={planned.bath_count() > 5}
  >
    view cell(row, field) {
      <span class="cell">
        if field.to_int() is some(at) {
          if @stages[at].patches[row.region].is_waxed {
            <span class="waxed">"Waxed"</span>
          } else {
            <Swatch shown={@stages[at].color_of(row.region)}/>
            "Dyed"
          }
        } else if field == "target" {
          <Swatch shown={shown.regions[row.region].target}/>
          if planned.flagged.has(row.region) {
            <strong class="flagged">"Off target"</strong>
          } else {
            "Met"
          }
        } else {
          <strong>{row.name}</strong>
        }
      </span>
    }
  </data_table.Table>
}
