// Each shell, whether it's closed, and its volume if it has one.
import fields
import extra/data_table
import ../choosing
import ../inspection
import ../wording/measures { volume_text }
import ../wording/verdict_words { distrust, shell_state }

pub data ShellRow { index: Size, faces: Int, state: Text, volume: F64? }
pub ShellRow is fields.Fields

pub view ShellTable() {
  live rows = List.filled_by(inspection.findings.model.shells.size, index => shell_row(index))
  live crossed = inspection.findings.crossed_shells()
  live columns = [
    data_table.column("index", "Shell", width: 72),
    data_table.column("faces", "Faces", width: 68),
    data_table.column("state", "State", width: 96, cell_class: "wrap"),
    data_table.column("volume", "Volume", width: 104),
  ]

  live table = data_table.table(@rows, row => "{row.index}", @columns, is_paged: false)

  <data_table.Table
    table={@table}
    label="Shells"
    empty="No face is left."
    cards={false}
    class="shells"
  >
    view cell(row, field) {
      match field {
        "index" => <button
          class="link"
          aria-pressed={inspection.chosen == :shell(row.index)}
          on.click={choosing.choose(:shell(row.index), :findings)}
        >
          "Shell {row.index + 1}"
        </button>
        "volume" => if row.volume is some(volume) {
          {volume_text(volume)}
          if @crossed.has(row.index) { " " <small class="distrust">{distrust}</small> }
        } else {
          <span class="muted">"None"</span>
        }
        else => "{@table.cell_text(row, field)}"
      }
    }
  </data_table.Table>
}

fn shell_row(index: Size) -> ShellRow {
  shell = inspection.findings.model.shells[index]
  ShellRow {
    index,
    faces: shell.faces.size,
    state: shell_state(shell),
    volume: shell.volume?.abs(),
  }
}
