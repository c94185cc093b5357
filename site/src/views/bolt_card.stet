// The readings so far, and what the person can tell by looking at the bolt.
import icons { Icon }
import widgets/toasts
import ../job
import ../rules/reading { Reading }
import ../rules/thread { Wear }
import ../wording { allowance_text, either, reading_text, retry_under_reading }
import ./put_down

pub view BoltCard() {
  <section id="bolt" class="card stack" tabindex="-1" aria-label="Your bolt">
    <div class="row">
      <h2>
        if job.kept_as is some(kept) { "Your bolt: {kept.name}" } else { "Your bolt" }
      </h2>
      if (job.bolt.is_begun() or job.kept_as is not none) and not job.is_example {
        <button class="small end" on.click={put_down.start_new_bolt()}>"New bolt"</button>
      }
    </div>
    if job.evidence.readings.is_empty() {
      <p class="muted">"Your readings will be listed here."</p>
    } else {
      <ul id="readings" class="list">
        // With its own key, the next row's button is another control, which a double press skips.
        for reading in job.evidence.readings key reading {
          <Entry reading={reading}/>
        }
      </ul>
    }
    <div class="row">
      <span id="wear-label">"Its ridges look"</span>
      <div class="segmented" role="group" aria-labelledby="wear-label">
        for wear in Wear.all {
          <button aria-pressed={wear == job.evidence.wear} on.click={job.set_wear(wear)}>
            {wear.label}
          </button>
        }
      </div>
    </div>
    <label>
      <input
        type="checkbox"
        checked={job.bolt.with_british}
        on.change={job.set_with_british(checked)}
      />
      "It could be British (BSW, BSF or BA)"
    </label>
    <label>
      <input type="checkbox" checked={job.bolt.with_rare} on.change={job.set_with_rare(checked)}/>
      "It could be a rare size (odd metric, UNS, UNEF or Cycle)"
    </label>
  </section>
}

view Entry(reading: Reading) {
  // When the readings conflict, this shows which of them could be the wrong one.
  live blocked = if job.running.is_empty() {
    job.evidence.running_without(reading, job.threads)
  } else {
    []
  }

  <li>
    <div>
      <strong>{reading_text(reading)}</strong>
      <small>{allowance_text(reading)}</small>
      if not @blocked.is_empty() {
        <small class="danger">"Without this, {either(@blocked)} would be in the running."</small>
      }
      if job.has_result and job.evidence.is_worth_retrying(reading) {
        <small class="retry danger">{retry_under_reading}</small>
      }
    </div>
    <button
      class="icon ghost"
      aria-label="Remove {reading_text(reading)}"
      on.click={remove(reading)}
    >
      <Icon name={icons.x}/>
    </button>
  </li>
}

action remove(reading: Reading) {
  overlap if running

  bolt_number = job.bolt.number
  job.remove(reading)
  if not await toasts.show_with_button("Removed: {reading_text(reading)}", "Undo") { return }
  if job.bolt.number == bolt_number {
    job.record(reading)
  } else {
    toasts.show("That reading was of the last bolt, so it wasn’t put back.")
  }
}
