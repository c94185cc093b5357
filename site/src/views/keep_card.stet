// Puts the bolt in hand on the shopping list, or changes its name and quantity there.
import widgets/toasts
import ../job
import ../rules/tray { read_name, read_quantity }
import ../wording { refusal_text }
import ./bolt_card

live saved_name = job.kept_as?.name else ""
live saved_quantity = job.kept_as?.quantity else 1

// These are outside the form, since other cards' buttons put the bolt down too.
var typed_name = ""
var typed_quantity = ""
live name = read_name(@typed_name)
live quantity = read_quantity(@typed_quantity)

task show_what_is_saved {
  restart on job.bolt.number, @saved_name, @saved_quantity

  (@typed_name, @typed_quantity) = (@saved_name, "{@saved_quantity}")
}

// Saves what's typed for the bolt in hand, if that's kept. Returns false, and says why, if it isn't
// valid.
pub fn save_typed() -> Bool {
  if job.kept_as is none { return true }
  (some(given_name), some(given_quantity)) = (@name, @quantity) else {
    var why = "“{@saved_name}” is still in hand."
    if @name is none { why.add(" The name must be from 1 to 40 characters.") }
    if @quantity is none {
      why.add(" The quantity must be a whole number from 1 to 99.")
    }

    toasts.show(why, kind: :error)
    Window.focus(if @name is none { "name" } else { "quantity" })
    return false
  }

  // If nothing was typed, saving could only undo another tab's change.
  if given_name != @saved_name or given_quantity != @saved_quantity {
    job.relabel(job.bolt.number, given_name, given_quantity)
  }

  true
}

pub view KeepCard() {
  <section id="keep" class="card stack" tabindex="-1" aria-labelledby="keep-heading">
    <h2 id="keep-heading">
      if job.kept_as is none { "Keep it for the list" } else { "It’s on the list" }
    </h2>
    if job.is_example {
      <p class="muted">"The example can’t be kept."</p>
    } else if job.kept_as is none and job.evidence.readings.is_empty() {
      <p class="muted">"Once its thread has a reading, you can keep this bolt."</p>
    } else {
      <KeepForm key="{job.bolt.number} {@saved_quantity} {@saved_name}"/>
    }
  </section>
}

view KeepForm() {
  fn keep() {
    (some(given_name), some(given_quantity)) = (@name, @quantity) else return
    job.keep(given_name, given_quantity) catch refusal { toasts.show(refusal_text(refusal)) }
  }

  <form on.submit={keep()}>
    <div class="columns">
      <div class="entry">
        <label for="name">"Name"</label>
        <input id="name" autocomplete="off" aria-describedby="name-hint" value={edit @typed_name}/>
        <small id="name-hint">
          if @name is none { "Enter a name of 1 to 40 characters." } else { "Names may repeat." }
        </small>
      </div>
      <div class="entry">
        <label for="quantity">"Quantity"</label>
        <input
          id="quantity"
          inputmode="numeric"
          autocomplete="off"
          aria-describedby="quantity-hint"
          value={edit @typed_quantity}
        />
        <small id="quantity-hint">
          if @quantity is none {
            "Enter a whole number, from 1 to 99."
          } else {
            "How many you need."
          }
        </small>
      </div>
    </div>
    <footer>
      if job.kept_as is none {
        <button class="primary" disabled={@name is none or @quantity is none}>
          "Keep this bolt"
        </button>
      } else {
        <button disabled={@name is none or @quantity is none}>"Save name and quantity"</button>
        <button type="button" on.click={bolt_card.start_new_bolt()}>"Start the next bolt"</button>
      }
    </footer>
  </form>
}
