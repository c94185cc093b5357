// The answer: a size to buy, or why there isn't one yet.
import ../job
import ../rules/bench { question_worth_a_trip }
import ../rules/catalog
import ../rules/length { Measure, Unit, decimal }
import ../rules/reading { Tool, shortest_span }
import ../rules/thread { Thread }
import ../wording { cut_text, either, per_inch, rounded }
import ./choice { ChoiceButtons, ChoiceMark, TakeBackButton }
import ./order_name { OrderName }
import ./retry { RetryAdvice }
import ./warnings { Warnings }

pub view VerdictCard() {
  if not job.has_result { return }

  <section
    id="verdict"
    class="card stack"
    class.found={job.verdict is :found(_)}
    tabindex="-1"
    aria-label="Result"
  >
    match job.verdict {
      :found(thread) => <Found thread={thread}/>
      :likely(thread) => <Likely thread={thread}/>
      :several => <Tie/>
      :nothing_fits => <NothingFits/>
    }
    for nut in job.evidence.nuts_to_retry() { <RetryAdvice nut={nut}/> }
    <Warnings warnings={job.bolt.warnings(catalog.all)}/>
  </section>
}

view Found(thread: Thread) {
  <hgroup><p>"The size to buy"</p><h2 class="size">{thread.name}</h2></hgroup>
  if job.standing_choice is not none {
    <div class="row"><ChoiceMark over={job.bolt.chosen_over(catalog.all)}/><TakeBackButton/></div>
  }
  if job.order is some(order) {
    <div id="order">
      <p><strong><OrderName order={order}/></strong></p>
      if order.supply is :cut(_, to) { <p>{cut_text(to)}</p> }
    </div>
  }
  <dl>
    <div>
      <dt>"Diameter"</dt>
      <dd>{rounded(thread.diameter, :millimeters)}</dd>
      <dd>{rounded(thread.diameter, :inches)}</dd>
    </div>
    <div>
      <dt>"Pitch"</dt>
      <dd>{rounded(thread.pitch.step(), :millimeters)}</dd>
      <dd>"{decimal(per_inch(thread.pitch), 1)} per inch"</dd>
    </div>
    <div>
      <dt>"Series"</dt>
      <dd>{thread.family.label}</dd>
      <dd>"{decimal(thread.family.angle, 1)}° ridges"</dd>
    </div>
  </dl>
  <p class="muted">
    match job.order?.head {
      none => "Take the old bolt along to match its length, head and strength. "
      some(:other) => "Take the old bolt along to match its head and strength. "
      some(_) => "Take the old bolt along to match its strength. "
    }
    "The new one should turn all the way in by hand."
  </p>
}

view Likely(thread: Thread) {
  <hgroup><p>"Likely, but not confirmed"</p><h2 class="size">{thread.name}</h2></hgroup>
  <p>
    "It’s the only thread left in the running. "
    "To be sure, it takes both a diameter and a pitch, or a nut that spins on snugly."
  </p>
  if job.evidence.has_pitch() and not job.evidence.has_sure_pitch() {
    <p id="errand">
      "Your count is too short to confirm it. "
      "Count along at least {how_far(:ruler, :millimeters)} on a metric ruler, "
      "{how_far(:ruler, :inches)} on an inch one, or {how_far(:calipers, :millimeters)} by calipers."
    </p>
  } else if job.question is none {
    <Errand/>
  }
}

fn how_far(tool: Tool, unit: Unit) -> Text {
  Measure { length: shortest_span(tool, unit), unit }.text()
}

view Tie() {
  <hgroup>
    <p>"Too close to call with what’s on your bench"</p><h2>{either(job.running)}</h2>
  </hgroup>
  if job.own_thread is none {
    <p>"Don’t guess. A near match can seem to go in, and then strip as it’s tightened."</p>
  }
  <Errand/>
  <ChoiceButtons/>
}

view Errand() {
  <p id="errand">
    match question_worth_a_trip(job.evidence, job.threads) {
      some(:diameter(_)) => "Borrow some calipers, and measure the diameter."
      some(:ridges(:ruler) | :leaf) => "Find a ruler, and count the ridges."
      some(:ridges(_)) => "Borrow some calipers, and count the ridges between their jaws."
      some(:trial(nut)) => "Get a single {nut.name} nut, add it to your bench, and try it."
      none => if job.running is [a, b] and a.is_same_size(b) {
        "They differ only in the angle of their ridges, which these tools can’t see. "
        "Go by where the machine was made."
      } else {
        "Count over more ridges if you can. Or buy one bolt of each, and try them by hand: "
        "use the thickest that turns all the way in."
      }
    }
  </p>
}

view NothingFits() {
  <hgroup><p>"No match"</p><h2>"No thread is left in the running"</h2></hgroup>
  <p>
    "Check your readings, and remove any that are wrong. If they’re right, it may be a pipe, "
    "bicycle, left-hand or special thread, or outside 1.5 to 30 mm."
  </p>
}
