// The bolt's head and length, which it takes to order one.
import ../job
import ../rules/bolt { Head }
import ./length_forms { BoltLengthForm }
import ./pictures { HeadIcon, LengthPicture }

pub view HeadCard() {
  live is_overall = job.bolt.is_measured_overall()
  live way = if @is_overall { "overall" } else { "under the head" }

  <section id="head" class="card stack" tabindex="-1" aria-labelledby="head-heading">
    <h2 id="head-heading">"Head and length"</h2>
    <div class="heads" role="radiogroup" aria-label="Head">
      for head in Head.all {
        <label>
          <HeadIcon head={head}/>
          <span>
            <input
              type="radio"
              name="head"
              checked={job.bolt.head == head}
              on.change={job.set_head(head)}
            />
            {head.label}
          </span>
        </label>
      }
    </div>
    <LengthPicture head={job.bolt.head else :hex}/>
    <p id="length-status" aria-live="polite">
      if job.bolt.length is some(length) {
        <strong>"{length.measure.text()} {@way}"</strong>
        ", by {length.tool.name}. A new length replaces it."
      } else if @is_overall {
        "Measure overall, from the top of the head to the tip."
      } else {
        "Measure from under the head to the tip."
      }
    </p>
    // The key drops a length that was typed for another bolt, or measured the other way.
    <BoltLengthForm
      key="{job.bolt.number} {@way}"
      label="Length {@way}"
      on.record={job.set_length(value)}
    />
  </section>
}
