// The tables of mean ratings.
import fields
import extra/data_table
import ../../share/scale { Measure, Scores }
import ../../share/square { Index }
import ../../src/results { Results }
import ./charts { mean_text, ordinal, Spread }
import ./tiles { Tile }

// What the table can be sorted by.
data PrototypeRow { prototype: Index, name: Text, answers: Int, sharpness: F64?, comfort: F64? }

PrototypeRow is fields.Fields

pub view PrototypeTable(found: Results) {
  live rows = found.by_prototype.map(it => PrototypeRow {
    prototype: it.prototype,
    name: it.name,
    answers: it.overall.answer_count(),
    sharpness: it.overall.mean(:sharpness),
    comfort: it.overall.mean(:comfort),
  })

  live columns = [
    data_table.column("name", "Prototype"),
    data_table.column("sharpness", "Sharpness", cell_class: "own-line"),
    data_table.column("comfort", "Comfort", cell_class: "own-line"),
    data_table.column("answers", "Answers", cell_class: "own-line"),
  ]
  live table = data_table.table(@rows, row => "{row.prototype}", @columns)

  <data_table.Table table={@table} label="Scores by prototype">
    view cell(row, field) {
      about = found.by_prototype.get(row.prototype) else return
      if Measure.from_name(field) is some(measure) {
        <span class="score">
          <Spread ratings={about.overall.ratings(measure)} measure={measure}/>
          <strong>{mean_text(about.overall.mean(measure))}</strong>
        </span>
      } else if field == "answers" {
        "{row.answers}"
      } else {
        <span class="named"><Tile prototype={row.prototype}/>{about.name}</span>
      }
    }
  </data_table.Table>
}

// The last row is for all the prototypes together.
data PositionRow { name: Text, prototype: Index? }

PositionRow is fields.Fields

pub view PositionTable(found: Results, measure: Measure) {
  live rows = found.by_prototype.map(it => PositionRow { name: it.name, prototype: it.prototype })
    + [PositionRow { name: "All", prototype: none }]
  live table = data_table.table(@rows, row => "{row.prototype else -1}", position_columns(found))

  <data_table.Table
    table={@table}
    label="{measure.label} by position"
    cards={false}
    class="pin-first"
  >
    view cell(row, field) {
      if field.to_int() is some(position) {
        scores = scores_at(found, row, position) else return
        <Shaded mean={scores.mean(measure)} measure={measure}/>

        // In the balanced comparison they're all alike, and the screen gives that number once.
        if found.scope is :everyone { <small class="count">"n={scores.answer_count()}"</small> }
      } else {
        <span class="named">
          if row.prototype is some(prototype) {
            <Tile prototype={prototype}/><span class="tile-name">{row.name}</span>
          } else {
            "{row.name}"
          }
        </span>
      }
    }
  </data_table.Table>
}

// A position's column has its number as its field.
fn position_columns(found: Results) -> List<data_table.Column> {
  var columns: List<data_table.Column> = [data_table.column("name", "Prototype", sortable: false)]
  for position in 0..found.by_position.size {
    columns.push(data_table.column("{position}", ordinal(position), numeric: true, has_data: false))
  }

  columns
}

fn scores_at(found: Results, row: PositionRow, position: Int) -> Scores? {
  prototype = row.prototype else return copy found.by_position.get(position)
  copy found.by_prototype.get(prototype)?.by_position.get(position)
}

// A higher mean has a deeper shade.
view Shaded(mean: F64?, measure: Measure) {
  <span class="shaded {measure.name}" style.--mean="{mean else 1.0}">{mean_text(mean)}</span>
}
