// The shopping list.
import ../job
import ../rules/catalog
import ../rules/tray { Kept }
import ../wording { cut_text, kept_text, lacks_text, line_text }
import ./warnings { Warnings }

pub view ListCard() {
  <section id="list" class="card stack" tabindex="-1" aria-labelledby="list-heading">
    <h2 id="list-heading">"Shopping list"</h2>
    if job.kept.is_empty() {
      <p class="muted">"The bolts that you keep will be listed here."</p>
    }
    if not job.list.to_order.is_empty() {
      <h3>"To order"</h3>
      <ul id="to-order">
        for line in job.list.to_order key line.items[0].kept.bolt.number {
          <li>
            <h4>{line_text(line)}</h4>
            <ul>
              for item in line.items key item.kept.bolt.number {
                <li class="kept">
                  <Entry kept={item.kept} note={cut_text(item.order)}/>
                  <Warnings cautions={item.kept.bolt.cautions(catalog.all)}/>
                </li>
              }
            </ul>
          </li>
        }
      </ul>
    }
    if not job.list.not_ready.is_empty() {
      <h3>"Not ready"</h3>
      <ul id="not-ready">
        for kept in job.list.not_ready key kept.bolt.number {
          <li class="kept"><Entry kept={kept} note={lacks_text(kept.bolt.lacks(catalog.all))}/></li>
        }
      </ul>
    }
  </section>
}

view Entry(kept: Kept, note: Text?) {
  <div class="entry">
    <div>
      <p>{kept_text(kept)}</p>
      if note is some(text) { <p class="note">{text}</p> }
    </div>
  </div>
}
