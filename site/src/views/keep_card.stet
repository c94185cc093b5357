// Puts the bolt in hand on the shopping list, or changes its name and quantity there.
import widgets/toasts
import ../job
import ../rules/tray { read_name, read_quantity }
import ../wording { refusal_text }
import ./bolt_card

pub view KeepCard() {
  live name = job.kept_as?.name else ""
  live quantity = job.kept_as?.quantity else 1

  <section id="keep" class="card stack" tabindex="-1" aria-labelledby="keep-heading">
    <h2 id="keep-heading">
      if job.kept_as is none { "Keep it for the list" } else { "It’s on the list" }
    </h2>
    if job.is_example {
      <p class="muted">"The example can’t be kept."</p>
    } else if job.kept_as is none and job.evidence.readings.is_empty() {
      <p class="muted">"Once its thread has a reading, you can keep this bolt."</p>
    } else {
      <KeepForm
        key="{job.bolt.number} {@quantity} {@name}"
        saved_name={@name}
        saved_quantity={@quantity}
      />
    }
  </section>
}

view KeepForm(saved_name: Str, saved_quantity: Int) {
  var typed_name = Text(saved_name)
  var typed_quantity = "{saved_quantity}"
  live name = read_name(@typed_name)
  live quantity = read_quantity(@typed_quantity)

  fn keep() {
    (some(given_name), some(given_quantity)) = (@name, @quantity) else return
    job.keep(given_name, given_quantity) catch refusal { toasts.show(refusal_text(refusal)) }
  }

  <form on.submit={keep()}>
    <div class="columns">
      <div class="entry">
        <label for="name">"Name"</label>
        <input id="name" autocomplete="off" aria-describedby="name-hint" value={edit @typed_name}/>
        <small id="name-hint">
          if @name is none { "Enter a name of 1 to 40 characters." } else { "Names may repeat." }
        </small>
      </div>
      <div class="entry">
        <label for="quantity">"Quantity"</label>
        <input
          id="quantity"
          inputmode="numeric"
          autocomplete="off"
          aria-describedby="quantity-hint"
          value={edit @typed_quantity}
        />
        <small id="quantity-hint">
          if @quantity is none {
            "Enter a whole number, from 1 to 99."
          } else {
            "How many you need."
          }
        </small>
      </div>
    </div>
    <footer>
      if job.kept_as is none {
        <button class="primary" disabled={@name is none or @quantity is none}>
          "Keep this bolt"
        </button>
      } else {
        <button disabled={@name is none or @quantity is none}>"Save name and quantity"</button>
        <button type="button" on.click={bolt_card.start_new_bolt()}>"Start the next bolt"</button>
      }
    </footer>
  </form>
}
