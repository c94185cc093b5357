// The threads that are still in the running.
import fields
import extra/data_table
import ../job
import ../rules/length { in_unit }
import ../rules/thread { Thread }
import ../wording { per_inch }
import ./thread_chart { ThreadChart }

data Row { name: Text, millimeters: F64, inches: F64, pitch: F64, per_inch: F64 }
pub Row is fields.Fields

fn row_for(thread: Thread) -> Row {
  Row {
    name: thread.name,
    millimeters: in_unit(thread.diameter, :millimeters),
    inches: in_unit(thread.diameter, :inches),
    pitch: in_unit(thread.pitch.step(), :millimeters),
    per_inch: per_inch(thread.pitch),
  }
}

pub view RunningCard() {
  <section id="running" class="card stack">
    <h2 aria-live="polite">"{job.running.size} of {job.threads.size} threads in the running"</h2>
    <ThreadChart/>
    if not job.evidence.readings.is_empty() and not job.running.is_empty() { <RunningTable/> }
  </section>
}

view RunningTable() {
  live columns = [
    data_table.column("name", "Thread"),
    data_table.column("millimeters", "Dia. mm"),
    data_table.column("inches", "Dia. inch"),
    data_table.column("pitch", "Pitch mm"),
    data_table.column("per_inch", "Per inch"),
  ]
  live table = data_table.table(job.running.map(row_for), row => row.name, @columns)

  <data_table.Table table={@table} label="Threads in the running" cards={false}>
    view cell(row, field) {
      match field {
        "millimeters" => "{row.millimeters.to_fixed(2)}"
        "inches" => "{row.inches.to_fixed(4)}"
        "pitch" => "{row.pitch.to_fixed(2)}"
        "per_inch" => "{row.per_inch.to_fixed(1)}"
        else => <strong>{row.name}</strong>
      }
    }
  </data_table.Table>
  if @table.page_count > 1 { <data_table.Footer table={@table}/> }
}
