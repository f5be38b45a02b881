// The table of intervals, read from the same Harmony that judges the round.
import fields
import extra/data_table
import ../rules/harmony { Harmony, Interval }
import ../rules/knots { KnotKind }
import ../state/game

data Row { id: Text, interval: Text, apart: Text, together: Text, leap: Text }
Row is fields.Fields

pub view IntervalTable() {
  live columns = [
    data_table.column("interval", "Interval", sortable: false),
    data_table.column("apart", "Rings apart", sortable: false),
    data_table.column("together", "Together", sortable: false),
    data_table.column("leap", "As a leap", sortable: false),
  ]
  live rows = Interval.all.map(interval => row_of(game.setting.harmony, interval))
  live table = data_table.table(@rows, row => row.id, @columns)

  <data_table.Table table={@table} label="This table's intervals" cards={false} class="intervals">
    view cell(row, field) {
      text = @table.cell_text(row, field)
      match field {
        "together" => <Ruling text={text} is_broken={has_knot(row, :clash)}/>
        "leap" => <Ruling text={text} is_broken={has_knot(row, :leap)}/>
        else => "{text}"
      }
    }
  </data_table.Table>
}

view Ruling(text: Str, is_broken: Bool) {
  <span class="ruling" class.broken={is_broken} data-ruling={text}>{text}</span>
}

fn row_of(harmony: Harmony, interval: Interval) -> Row {
  Row {
    id: interval.name,
    interval: interval.label,
    apart: if interval.rings is some(rings) { "{rings}" } else { "fa and ti" },
    together: if harmony.is_clash(interval) { "clash" } else { "sweet" },
    leap: if harmony.is_too_far(interval) { "too far" } else { "fine" },
  }
}

fn has_knot(row: Row, kind: KnotKind) -> Bool {
  game.knots.any(knot => knot.interval.name == row.id and knot.cause.kind == kind)
}
