// The forms for the readings that are lengths.
import ../job
import ../rules/length { Measure, Unit, millimeter }
import ../rules/reading { Reading, Tool, span_error, tool_error }
import ../rules/thread { Ridges }
import ../wording { rounded }
import ./pictures { DiameterPicture, RidgesPicture }
import ./reason { Reason }

pub view DiameterForm(on.record: Reading) {
  var typed = ""
  var chosen: Tool? = none
  live tools = job.bench.diameter_tools()
  live across = plausible(@typed, job.unit)

  tool = pick_tool(@chosen, @tools) else return

  <form on.submit={if @across is some(across) { on.record(:diameter(tool, across)) }}>
    <Reason answering={:diameter(tool)}/>
    <DiameterPicture/>
    <p>
      "Brush off any dirt or rust, then measure across the tops of the ridges, away from the tip."
    </p>
    <ToolChoice tools={@tools} tool={tool} on.choose={@chosen = value}/>
    <LengthField
      label="Diameter across the ridges"
      typed={edit @typed}
      error={tool_error(tool, @across?.unit else job.unit)}
    />
    <footer><button class="primary" disabled={@across is none}>"Record"</button></footer>
  </form>
}

pub view RidgesForm(on.record: Reading) {
  var typed_count = ""
  var typed_span = ""
  var chosen: Tool? = if job.question is some(:ridges(suggested)) { suggested } else { none }
  live tools = job.bench.ridge_tools()
  live count = read_count(@typed_count)
  live span = plausible(@typed_span, job.unit)

  tool = pick_tool(@chosen, @tools) else return

  <form
    on.submit={
      if @count is some(count) and @span is some(span) { on.record(:ridges(tool, count, span)) }
    }
  >
    <Reason answering={:ridges(tool)}/>
    <RidgesPicture/>
    <p>
      if tool == :ruler {
        "Line up the ruler’s zero with a ridge, and "
      } else {
        "Put one jaw on a ridge, and "
      }
      <strong>"call that ridge 0"</strong>
      ". Count along as far as you can, then read the distance to the last ridge that you counted."
    </p>
    <ToolChoice tools={@tools} tool={tool} on.choose={@chosen = value}/>
    <div class="columns">
      <div class="entry">
        <label for="count">"Ridges counted"</label>
        <input
          id="count"
          inputmode="numeric"
          autocomplete="off"
          aria-describedby="count-hint"
          value={edit @typed_count}
        />
        <small id="count-hint">
          if @count is none and not @typed_count.is_blank() {
            "Enter a whole number, from 1 to 200."
          } else {
            "Fifteen or more is best."
          }
        </small>
      </div>
      <LengthField
        label="Distance to the last one"
        typed={edit @typed_span}
        error={span_error(tool, @span?.unit else job.unit)}
      />
    </div>
    <footer>
      <button class="primary" disabled={@count is none or @span is none}>"Record"</button>
    </footer>
  </form>
}

view ToolChoice(tools: [Tool], tool: Tool, on.choose: Tool) {
  if tools.size > 1 {
    <div class="segmented" role="group" aria-label="Measured with">
      for choice in tools {
        <button type="button" aria-pressed={choice == tool} on.click={on.choose(choice)}>
          "By {choice.name}"
        </button>
      }
    </div>
  }
}

view LengthField(label: Str, edit typed: Text, error: Int) {
  <div class="entry">
    <label for="length">{label}</label>
    <div class="with-unit">
      // A phone's keypad for decimals has no slash for a fraction.
      <input
        id="length"
        inputmode={if job.unit == :inches { "text" } else { "decimal" }}
        autocomplete="off"
        aria-describedby="length-hint"
        value={edit @typed}
      />
      <div class="segmented" role="group" aria-label="Unit">
        for unit in Unit.all {
          <button type="button" aria-pressed={unit == job.unit} on.click={job.set_unit(unit)}>
            {unit.symbol}
          </button>
        }
      </div>
    </div>
    <small id="length-hint">{hint(@typed, job.unit, error)}</small>
  </div>
}

fn pick_tool(chosen: Tool?, tools: [Tool]) -> Tool? {
  if chosen is some(tool) and tools.has(tool) { tool } else { tools.first() }
}

fn read_count(typed: Str) -> Ridges? { Ridges.of(try typed.trim().to_int()) }

// A length under a millimeter is nearly always a number of inches with the wrong unit chosen.
fn plausible(typed: Str, unit: Unit) -> Measure? {
  measure = try Measure.read(typed, unit)
  if measure.length < millimeter { none } else { measure }
}

fn hint(typed: Str, unit: Unit, error: Int) -> Text {
  if plausible(typed, unit) is some(measure) {
    other = if measure.unit == :inches { Unit.millimeters } else { :inches }
    return "{measure.text()} ± {rounded(error, measure.unit)}, or {rounded(measure.length, other)}"
  }

  if Measure.read(typed, unit) is not none { return "That’s under 1 mm. Is the unit right?" }
  if unit == :inches {
    "Enter a number such as 0.309 or 5/16."
  } else {
    "Enter a number such as 8 or 12.5."
  }
}
