// The forms for the readings that are lengths.
import ../job
import ../rules/length { Measure, Unit, millimeter }
import ../rules/reading { Reading, Tool, span_error, tool_error }
import ../rules/stock { BoltLength }
import ../rules/thread { Ridges }
import ../wording { rounded }
import ./pictures { DiameterPicture, RidgesPicture }
import ./reason { Reason }

// A form for the thread and one for the bolt's length show at once, so their controls need
// different names.
table Subject | id: Literal   | suffix: Str        | millimeter_examples: Str | inch_examples: Str {
  thread      | "length"      | ""                 | "8 or 12.5"              | "0.309 or 5/16"
  bolt        | "bolt-length" | ", for the length" | "30 or 28.5"             | "0.75 or 1 1/4"
}

pub view DiameterForm(on.record: Reading) {
  var typed = ""
  var chosen: Tool? = none
  live tools = job.bench.diameter_tools()
  live across = plausible(@typed, job.unit)

  tool = pick_tool(@chosen, @tools) else return

  <form on.submit={if @across is some(across) { on.record(:diameter(tool, across)) }}>
    <Reason answering={:diameter(tool)}/>
    <DiameterPicture/>
    <p>
      "Brush off any dirt or rust, then measure across the tops of the ridges, away from the tip."
    </p>
    <ToolChoice tools={@tools} tool={tool} on.choose={@chosen = value}/>
    <LengthField
      label="Diameter across the ridges"
      typed={edit @typed}
      error={tool_error(tool, @across?.unit else job.unit)}
    />
    <footer><button class="primary" disabled={@across is none}>"Record"</button></footer>
  </form>
}

pub view RidgesForm(on.record: Reading) {
  var typed_count = ""
  var typed_span = ""
  var chosen: Tool? = if job.question is some(:ridges(suggested)) { suggested } else { none }
  live tools = job.bench.ridge_tools()
  live count = read_count(@typed_count)
  live span = plausible(@typed_span, job.unit)

  tool = pick_tool(@chosen, @tools) else return

  <form
    on.submit={
      if @count is some(count) and @span is some(span) { on.record(:ridges(tool, count, span)) }
    }
  >
    <Reason answering={:ridges(tool)}/>
    <RidgesPicture/>
    <p>
      if tool == :ruler {
        "Line up the ruler’s zero with a ridge, and "
      } else {
        "Put one jaw on a ridge, and "
      }
      <strong>"call that ridge 0"</strong>
      ". Count along as far as you can, then read the distance to the last ridge that you counted."
    </p>
    <ToolChoice tools={@tools} tool={tool} on.choose={@chosen = value}/>
    <div class="columns">
      <div class="entry">
        <label for="count">"Ridges counted"</label>
        <input
          id="count"
          inputmode="numeric"
          autocomplete="off"
          aria-describedby="count-hint"
          value={edit @typed_count}
        />
        <small id="count-hint">
          if @count is none and not @typed_count.is_blank() {
            "Enter a whole number, from 1 to 200."
          } else {
            "Fifteen or more is best."
          }
        </small>
      </div>
      <LengthField
        label="Distance to the last one"
        typed={edit @typed_span}
        error={span_error(tool, @span?.unit else job.unit)}
      />
    </div>
    <footer>
      <button class="primary" disabled={@count is none or @span is none}>"Record"</button>
    </footer>
  </form>
}

pub view BoltLengthForm(label: Str, on.record: BoltLength) {
  var typed = ""
  var chosen: Tool? = none
  live tools = job.bench.ridge_tools()
  live length = plausible(@typed, job.unit)

  if pick_tool(@chosen, @tools) is some(tool) {
    <form
      on.submit={
        measure = @length else return
        on.record(BoltLength { tool, measure })
        @typed = ""
      }
    >
      <ToolChoice subject={:bolt} tools={@tools} tool={tool} on.choose={@chosen = value}/>
      <LengthField
        subject={:bolt}
        label={label}
        typed={edit @typed}
        error={tool_error(tool, @length?.unit else job.unit)}
      />
      <footer><button disabled={@length is none}>"Record the length"</button></footer>
    </form>
  } else {
    <p>"Find a ruler, and add it to your bench to give the length."</p>
  }
}

view ToolChoice(tools: [Tool], tool: Tool, subject: Subject = :thread, on.choose: Tool) {
  if tools.size > 1 {
    <div class="segmented" role="group" aria-label="Measured with{subject.suffix}">
      for choice in tools {
        <button
          type="button"
          aria-label="By {choice.name}{subject.suffix}"
          aria-pressed={choice == tool}
          on.click={on.choose(choice)}
        >
          "By {choice.name}"
        </button>
      }
    </div>
  }
}

view LengthField(label: Str, edit typed: Text, error: Int, subject: Subject = :thread) {
  <div class="entry">
    <label for={subject.id}>{label}</label>
    <div class="with-unit">
      // A phone's keypad for decimals has no slash for a fraction.
      <input
        id={subject.id}
        inputmode={if job.unit == :inches { "text" } else { "decimal" }}
        autocomplete="off"
        aria-describedby="{subject.id}-hint"
        value={edit @typed}
      />
      <div class="segmented" role="group" aria-label="Unit{subject.suffix}">
        for unit in Unit.all {
          <button
            type="button"
            aria-label="{unit.symbol}{subject.suffix}"
            aria-pressed={unit == job.unit}
            on.click={job.set_unit(unit)}
          >
            {unit.symbol}
          </button>
        }
      </div>
    </div>
    <small id="{subject.id}-hint">{hint(@typed, job.unit, error, subject)}</small>
  </div>
}

fn pick_tool(chosen: Tool?, tools: [Tool]) -> Tool? {
  if chosen is some(tool) and tools.has(tool) { tool } else { tools.first() }
}

fn read_count(typed: Str) -> Ridges? { Ridges.of(try typed.trim().to_int()) }

// A length under a millimeter is nearly always a number of inches with the wrong unit chosen.
fn plausible(typed: Str, unit: Unit) -> Measure? {
  measure = try Measure.read(typed, unit)
  if measure.length < millimeter { none } else { measure }
}

fn hint(typed: Str, unit: Unit, error: Int, subject: Subject) -> Text {
  if plausible(typed, unit) is some(measure) {
    other = if measure.unit == :inches { Unit.millimeters } else { :inches }
    return "{measure.text()} ± {rounded(error, measure.unit)}, or {rounded(measure.length, other)}"
  }

  if Measure.read(typed, unit) is not none { return "That’s under 1 mm. Is the unit right?" }
  examples = if unit == :inches { subject.inch_examples } else { subject.millimeter_examples }
  "Enter a number such as {examples}."
}
