// The forms for trying something against the bolt.
import ../job
import ../rules/catalog
import ../rules/nut { Outcome, Turns }
import ../rules/reading { Reading }
import ../rules/thread { Thread }
import ../wording { pitch_text }
import ./reason { Reason }

table Feel   | label: Str           | detail: Str {
  wont_start | "Won’t start"        | "It doesn’t make one whole turn."
  binds      | "Starts, then binds" | "It gets tight before the bolt is through."
  snug       | "Spins on, snug"     | "It goes right on, with just a little play."
  loose      | "Goes on, but loose" | "It rocks, rattles or slips over the ridges."
}

pub view GaugeForm(on.record: Reading) {
  var chosen: Int? = none

  <form on.submit={if @chosen is some(position) { on.record(:leaf(catalog.leaves[position])) }}>
    <Reason answering={:leaf}/>
    <p>
      "Hold the bolt up to the light, and try both the metric and the inch leaves. "
      "The right one shows no gaps along its whole length."
    </p>
    <label>
      "The leaf that seats"
      <select value={edit @chosen}>
        <option value="">"Choose a leaf"</option>
        for position, leaf in catalog.leaves key position {
          <option value={position}>{pitch_text(leaf)}</option>
        }
      </select>
    </label>
    <footer><button class="primary" disabled={@chosen is none}>"Record"</button></footer>
  </form>
}

pub view NutForm(on.record: Reading) {
  var chosen = if job.question is some(:trial(suggested)) { suggested.name } else { "" }
  live nuts = job.bench.nuts

  nut = @nuts.first_where(it => it.name == @chosen) else @nuts.first() else return

  <div class="stack">
    <Reason answering={:trial(nut)}/>
    <label>
      "Nut to try"
      <select value={nut.name} on.change={@chosen = value}>
        for choice in @nuts { <option value={choice.name}>{choice.name}</option> }
      </select>
    </label>
    <OutcomeForm key={nut.name} on.answer={on.record(:trial(nut, value))}/>
  </div>
}

view OutcomeForm(on.answer: Outcome) {
  var feel: Feel? = none
  var typed_turns = ""
  live outcome = outcome_for(@feel, @typed_turns)

  <form on.submit={if @outcome is some(outcome) { on.answer(outcome) }}>
    <fieldset>
      <legend>"Turn it on with your fingers only, never a wrench. What happens?"</legend>
      for choice in Feel.all {
        <label class="feel">
          <input
            type="radio"
            name="feel"
            aria-label={choice.label}
            checked={@feel == choice}
            on.change={@feel = choice}
          />
          <span><strong>{choice.label}</strong><small>{choice.detail}</small></span>
        </label>
      }
    </fieldset>
    if @feel == :binds {
      <label>
        "Whole turns before it binds (1 to 20)"
        <input inputmode="numeric" autocomplete="off" value={edit @typed_turns}/>
      </label>
    }
    <footer><button class="primary" disabled={@outcome is none}>"Record"</button></footer>
  </form>
}

fn outcome_for(feel: Feel?, typed_turns: Str) -> Outcome? {
  match try feel {
    :wont_start => :wont_start
    :binds => :binds(try Turns.of(try typed_turns.trim().to_int()))
    :snug => :snug
    :loose => :loose
  }
}
