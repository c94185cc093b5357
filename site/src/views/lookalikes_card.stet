// The near matches, and what each would do.
import fields
import extra/data_table
import ../job
import ../rules/lookalike { Lookalike, lookalikes }
import ../rules/nut { Pairing }
import ../rules/thread { Thread }

pub data Row { name: Text, its_nut: Text, its_bolt: Text }
pub Row is fields.Fields

fn row_for(lookalike: Lookalike) -> Row {
  Row {
    name: lookalike.thread.name,
    its_nut: fate(lookalike.its_nut),
    its_bolt: fate(lookalike.its_bolt),
  }
}

fn fate(pairing: Pairing) -> Text {
  match pairing.usual_outcome() {
    :wont_start => if pairing.allows(:snug) { "Jams, or just goes on" } else { "Jams at once" }
    :binds(turns) => "Binds in {turns.with_noun("turn", "turns")}"
    :snug | :loose => if pairing.grip() < 100 {
      "Spins on, {pairing.grip()}% grip"
    } else {
      "Spins on, fits badly"
    }
  }
}

pub view LookalikesCard(own: Thread) {
  live found = lookalikes(own, job.evidence.wear, job.threads.filter(it => not job.running.has(it)))
  live columns = [
    data_table.column("name", "Don’t buy", sortable: false),
    data_table.column("its_nut", "Its nut, your bolt", sortable: false, cell_class: "wrap"),
    data_table.column("its_bolt", "Its bolt, your nut", sortable: false, cell_class: "wrap"),
  ]
  live table = data_table.table(@found.map(row_for), row => row.name, @columns)

  <section id="lookalikes" class="card stack">
    <hgroup>
      <h2>"Lookalikes to avoid"</h2>
      <p>"Any of these can strip a thread. The most convincing come first."</p>
    </hgroup>
    <data_table.Table
      table={@table}
      label="Lookalikes"
      empty="No other listed thread looks like this one."
      cards={false}
    />
  </section>
}
