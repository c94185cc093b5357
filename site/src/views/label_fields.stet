// The name and the quantity of the bolt in hand, as they're typed. They count once they're saved.
import widgets/toasts
import ../job
import ../rules/tray { read_name, read_quantity }

pub live saved_name = job.kept_as?.name else ""
pub live saved_quantity = job.kept_as?.quantity else 1

// These are outside the view, since other cards' buttons put the bolt down too.
var typed_name = ""
var typed_quantity = ""
pub live name = read_name(@typed_name)
pub live quantity = read_quantity(@typed_quantity)

task show_what_is_saved {
  restart on job.bolt.number, @saved_name, @saved_quantity

  (@typed_name, @typed_quantity) = (@saved_name, "{@saved_quantity}")
}

// Saves what's typed for the bolt in hand, if that's kept. Returns false, and says why, if it isn't
// valid.
pub fn save_typed() -> Bool {
  if job.kept_as is none { return true }
  (some(given_name), some(given_quantity)) = (@name, @quantity) else {
    var why = "“{@saved_name}” is still in hand."
    if @name is none { why.add(" The name must be from 1 to 40 characters.") }
    if @quantity is none {
      why.add(" The quantity must be a whole number from 1 to 99.")
    }

    toasts.show(why, kind: :error)
    Window.focus(if @name is none { "name" } else { "quantity" })
    return false
  }

  // If nothing was typed, saving could only undo another tab's change.
  if given_name != @saved_name or given_quantity != @saved_quantity {
    job.relabel(job.bolt.number, given_name, given_quantity)
  }

  true
}

pub view LabelFields() {
  <div class="columns">
    <div class="entry">
      <label for="name">"Name"</label>
      <input id="name" autocomplete="off" aria-describedby="name-hint" value={edit @typed_name}/>
      <small id="name-hint">
        if @name is none { "Enter a name of 1 to 40 characters." } else { "Names may repeat." }
      </small>
    </div>
    <div class="entry">
      <label for="quantity">"Quantity"</label>
      <input
        id="quantity"
        inputmode="numeric"
        autocomplete="off"
        aria-describedby="quantity-hint"
        value={edit @typed_quantity}
      />
      <small id="quantity-hint">
        if @quantity is none { "Enter a whole number, from 1 to 99." } else { "How many you need." }
      </small>
    </div>
  </div>
}
