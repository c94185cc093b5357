// The shopping list.
import icons { Icon }
import widgets/toasts
import ../copying { Copier }
import ../job
import ../rules/catalog
import ../rules/entry { Entry }
import ../wording { kept_text, list_text, note_text, refusal_text }
import ./choice { ChoiceMark }
import ./order_name { OrderName }
import ./put_down
import ./retry { RetryAdvice }
import ./warnings { Warnings }

pub view ListCard() {
  <section id="list" class="card stack" tabindex="-1" aria-labelledby="list-heading">
    <div class="row">
      <h2 id="list-heading">"Shopping list"</h2>
      if not job.kept.is_empty() {
        <button class="small end" on.click={copy_list()}>"Copy the list"</button>
      }
    </div>
    if job.kept.is_empty() {
      <p class="muted">"The bolts that you keep will be listed here."</p>
    }
    if not job.list.to_order.is_empty() {
      <h3>"To order"</h3>
      <ul id="to-order">
        for line in job.list.to_order key line.items[0].kept.bolt.number {
          <li>
            <h4>"{line.quantity()} of " <OrderName order={line.order}/></h4>
            <ul>
              for item in line.items key item.kept.bolt.number {
                <ListedBolt entry={Entry.to_order(item, catalog.all)}/>
              }
            </ul>
          </li>
        }
      </ul>
    }
    if not job.list.not_ready.is_empty() {
      <h3>"Not ready"</h3>
      <ul id="not-ready">
        for kept in job.list.not_ready key kept.bolt.number {
          <ListedBolt entry={Entry.not_ready(kept, catalog.all)}/>
        }
      </ul>
    }
  </section>
}

view ListedBolt(entry: Entry) {
  kept = entry.kept

  <li class="kept">
    <div class="entry" aria-current={kept.bolt.number == job.bolt.number}>
      <div>
        <p>{kept_text(kept)}</p>
        for position, note in entry.notes key position {
          match note {
            :choice(over) => <ChoiceMark over={over}/>
            :retry(nut) => <RetryAdvice nut={nut}/>
            :cut(_) | :lacks(_) => <p class="note">{note_text(note)}</p>
          }
        }
      </div>
      <button class="small" aria-label="Reopen {kept.name}" on.click={put_down.reopen(kept)}>
        "Reopen"
      </button>
      <button
        class="icon ghost"
        aria-label="Remove {kept.name}"
        on.click={remove(kept.bolt.number)}
      >
        <Icon name={icons.x}/>
      </button>
    </div>
    <Warnings warnings={entry.warnings}/>
  </li>
}

action copy_list() {
  skip if running

  if await Copier.write(list_text(job.list, catalog.all)) is :copied {
    toasts.show("The list is copied.", kind: :success)
  } else {
    toasts.show("This browser wouldn’t copy the list.", kind: :error)
  }
}

action remove(number: Int) {
  overlap if running

  removed = job.remove_kept(number) else return
  if not await toasts.show_with_button("Removed: {removed.name}", "Undo") { return }
  job.restore(removed) catch refusal { toasts.show(refusal_text(refusal)) }
}
