// Asks for the most useful reading, and offers the others that the bench allows.
import widgets/tabs
import widgets/toasts
import ../job
import ../rules/bench { Bench, Question }
import ../rules/reading { Reading }
import ./length_forms { DiameterForm, RidgesForm }
import ./trial_forms { GaugeForm, NutForm }

table Method | label: Str | heading: Str {
  diameter   | "Diameter" | "How thick is the bolt?"
  ridges     | "Ridges"   | "Count the ridges"
  gauge      | "Gauge"    | "Which leaf of the gauge seats?"
  nut        | "Nut"      | "Try a nut on it"
}

table method_for(question: Question) -> Method {
  :diameter(_) => :diameter
  :ridges(_)   => :ridges
  :leaf        => :gauge
  :trial(_)    => :nut
}

fn is_possible(method: Method, bench: Bench) -> Bool {
  match method {
    :diameter => not bench.diameter_tools().is_empty()
    :ridges => not bench.ridge_tools().is_empty()
    :gauge => bench.has_gauge
    :nut => not bench.nuts.is_empty()
  }
}

pub view QuestionCard() {
  var answers_given = 0

  fn record(reading: Reading) {
    if job.evidence.readings.has(reading) { return toasts.show("That’s already recorded.") }
    job.record(reading)
    @answers_given += 1
    Window.focus(if job.question is none { "verdict" } else { "question" })
  }

  <section id="question" class="card stack" tabindex="-1" aria-label="Next reading">
    // The key empties the form and drops the chosen tab after each answer, and for a new bolt.
    <Asking key="{job.bolt.number} {@answers_given}" on.record={record(value)}/>
  </section>
}

view Asking(on.record: Reading) {
  var chosen: Method? = none

  // How many readings there were when an answer was begun.
  var begun_at: Int? = none
  live methods = Method.all.filter(method => is_possible(method, job.bench))
  live shown = if @chosen is some(method) and @methods.has(method) {
    method
  } else {
    job.question.map(method_for)
  }

  if @shown is some(method) {
    <h2>{method.heading}</h2>
    <tabs.Tabs
      id="methods"
      aria-label="Ways to measure"
      items={@methods}
      selected={method}
      on.select={@chosen = value}
    >
      view label(tab) { {tab.label} }
    </tabs.Tabs>
    // A form starts over with the new suggestion when a reading comes or goes. But once someone has
    // begun an answer, nothing may take their form away.
    <tabs.Panel
      id="methods"
      key={@begun_at else job.evidence.readings.size}
      on.input={
        @chosen = method
        @begun_at = @begun_at else job.evidence.readings.size
      }
    >
      match method {
        :diameter => <DiameterForm on.record={on.record(value)}/>
        :ridges => <RidgesForm on.record={on.record(value)}/>
        :gauge => <GaugeForm on.record={on.record(value)}/>
        :nut => <NutForm on.record={on.record(value)}/>
      }
    </tabs.Panel>
  } else {
    <div class="row">
      <p>"There’s nothing more to ask."</p>
      <button class="small end" on.click={@chosen = @methods.first()}>
        "Take another reading"
      </button>
    </div>
  }
}
