// The near matches, and what each would do.
import fields
import extra/data_table
import ../job
import ../rules/lookalike { Lookalike, lookalikes }
import ../rules/nut { Pairing }
import ../rules/thread { Thread }
import ./cutaway { Cutaway }

type Part = its_nut | its_bolt

pub data Row { name: Text, its_nut: Text, its_bolt: Text }
pub Row is fields.Fields

fn row_for(lookalike: Lookalike) -> Row {
  Row {
    name: lookalike.thread.name,
    its_nut: fate(lookalike.its_nut),
    its_bolt: fate(lookalike.its_bolt),
  }
}

fn fate(pairing: Pairing) -> Text {
  may_go_on = pairing.most_travel() == :runs_on

  match pairing.usual_outcome() {
    :wont_start => if may_go_on { "Jams, or just goes on" } else { "Jams at once" }
    :binds(turns) if may_go_on => "Binds in {turns.with_noun("turn", "turns")}, or goes on"
    :binds(turns) => "Binds in {turns.with_noun("turn", "turns")}"
    :loose if pairing.grip() == 0 => "Slips over"
    :snug | :loose => if pairing.grip() < 100 {
      "Spins on, {pairing.grip()}% grip"
    } else {
      "Spins on, fits badly"
    }
  }
}

pub view LookalikesCard(own: Thread) {
  var chosen_name = ""
  var chosen_part: Part? = none
  live found = lookalikes(own, job.evidence.wear, job.threads.filter(it => not job.running.has(it)))
  live columns = [
    data_table.column("name", "Don’t buy", sortable: false),
    data_table.column("its_nut", "Its nut, your bolt", sortable: false, cell_class: "wrap"),
    data_table.column("its_bolt", "Its bolt, your nut", sortable: false, cell_class: "wrap"),
  ]
  live table = data_table.table(@found.map(row_for), row => row.name, @columns)
  live shown = @found.first_where(it => it.thread.name == @chosen_name) else @found.first()
  live part = @chosen_part
    else if @shown?.is_bolt_worse() == true { Part.its_bolt } else { :its_nut }

  fn show(name: Str, wanted: Part) {
    @chosen_name = name
    @chosen_part = wanted
    Window.scroll_into_view("cutaway")
  }

  <section id="lookalikes" class="card stack">
    <hgroup>
      <h2>"Lookalikes to avoid"</h2>
      if not @found.is_empty() {
        <p>"The most convincing come first. Pick a result to see it cut open."</p>
      }
    </hgroup>
    if @shown is some(lookalike) {
      <Cutaway
        key="{lookalike.thread.name} {@part.name}"
        pairing={if @part == :its_nut { lookalike.its_nut } else { lookalike.its_bolt }}
      />
    }
    <data_table.Table
      table={@table}
      label="Lookalikes"
      empty="No other listed thread looks like this one."
      cards={false}
    >
      view cell(row, field) {
        if Part.from_name(field) is some(column) {
          text = @table.cell_text(row, field)
          <button
            class="plain fate"
            aria-pressed={@shown?.thread.name == row.name and @part == column}
            on.click={show(row.name, column)}
          >
            {text}
          </button>
        } else {
          <strong>{row.name}</strong>
        }
      }
    </data_table.Table>
  </section>
}
