// Each named part, and its volume or why it has none.
import fields
import extra/data_table
import ../choosing
import ../inspection
import ../wording/measures { volume_text }
import ../wording/part_words { remark }

pub data PartRow { index: Size, name: Text, faces: Int, volume: F64?, remark: Text? }
pub PartRow is fields.Fields

pub view PartTable() {
  live rows = List.filled_by(inspection.parts.size, index => part_row(index))
  live columns = [
    data_table.column("name", "Part", width: 124, cell_class: "wrap"),
    data_table.column("faces", "Faces", width: 68),
    data_table.column("volume", "Volume", width: 128),
  ]

  live table = data_table.table(@rows, row => "{row.index}", @columns, is_paged: false)

  <data_table.Table table={@table} label="Parts" cards={false} class="parts">
    view cell(row, field) {
      match field {
        "name" => <button
          class="link"
          aria-pressed={inspection.chosen == :part(row.index)}
          on.click={choosing.choose(:part(row.index), :findings)}
        >
          {row.name}
        </button>
        "volume" => {
          if row.volume is some(volume) {
            {volume_text(volume)}
          } else {
            <span class="muted">"None"</span>
          }
          if row.remark is some(words) { " " <small>{words}</small> }
        }
        else => "{@table.cell_text(row, field)}"
      }
    }
  </data_table.Table>
}

fn part_row(index: Size) -> PartRow {
  part = inspection.parts[index]
  PartRow {
    index,
    name: part.name,
    faces: part.faces.size,
    volume: if part.figure is :given(volume, _) { volume } else { none },
    remark: remark(part.figure).map(words => Text(words)),
  }
}
