// Puts the bolt in hand on the shopping list, or changes its name and quantity there.
import widgets/toasts
import ../job
import ../wording { refusal_text }
import ./label_fields { LabelFields }
import ./put_down

pub view KeepCard() {
  <section id="keep" class="card stack" tabindex="-1" aria-labelledby="keep-heading">
    <h2 id="keep-heading">
      if job.kept_as is none { "Keep it for the list" } else { "It’s on the list" }
    </h2>
    if job.is_example {
      <p class="muted">"The example can’t be kept."</p>
    } else if job.kept_as is none and job.evidence.readings.is_empty() {
      <p class="muted">"Once its thread has a reading, you can keep this bolt."</p>
    } else {
      // The key replaces the form once it's saved, or its bolt is put down. The focus then leaves
      // the field or the button for this card, as it does when a bolt is first kept.
      <KeepForm key="{job.bolt.number} {label_fields.saved_quantity} {label_fields.saved_name}"/>
    }
  </section>
}

view KeepForm() {
  live is_valid = label_fields.name is not none and label_fields.quantity is not none

  fn keep() {
    (some(name), some(quantity)) = (label_fields.name, label_fields.quantity) else return
    job.keep(name, quantity) catch refusal { toasts.show(refusal_text(refusal)) }
  }

  <form on.submit={keep()}>
    <LabelFields/>
    <footer>
      if job.kept_as is none {
        <button class="primary" disabled={not @is_valid}>"Keep this bolt"</button>
      } else {
        <button disabled={not @is_valid}>"Save name and quantity"</button>
        <button type="button" on.click={put_down.start_new_bolt()}>"Start the next bolt"</button>
      }
    </footer>
  </form>
}
