// The first step, which asks what there is to measure with.
import browser
import icons { Icon }
import widgets/combobox
import ../job
import ../rules/catalog
import ../rules/reading { Tool }
import ../rules/search { named_by, search }
import ../rules/thread { Thread }
import ./pictures { GaugeIcon, ToolIcon }
import ./put_down

table tool_title(tool: Tool) -> Str {
  :ruler      => "Ruler"
  :calipers   => "Calipers"
  :micrometer => "Micrometer"
}

pub view BenchCard() {
  <section class="card stack" aria-label="Your bench">
    if job.is_bench_ready { <Summary/> } else { <Choices/> }
  </section>
}

view Summary() {
  live at_hand = {
    var items = Tool.all.filter(tool => job.bench.tools.has(tool)).map(tool => Text(tool.name))
    if job.bench.has_gauge { items.push("pitch gauge") }
    if not job.bench.nuts.is_empty() { items.push(job.bench.nuts.size.with_noun("nut", "nuts")) }
    items.join(", ")
  }

  <div class="summary">
    <p id="at-hand"><strong>"On your bench: "</strong>{@at_hand}</p>
    <button
      class="small"
      on.click={
        job.set_bench_ready(false)
        Window.focus("bench-heading")
      }
    >
      "Change tools"
    </button>
  </div>
}

view Choices() {
  <hgroup>
    <h2 id="bench-heading" tabindex="-1">"What’s on your bench?"</h2>
    <p>"Pick all that you have. A plain ruler is often enough."</p>
  </hgroup>
  <div class="tiles">
    for tool in Tool.all {
      <Tile
        title={tool_title(tool)}
        is_chosen={job.bench.tools.has(tool)}
        on.choose={job.set_tool(tool, value)}
      >
        <ToolIcon tool={tool}/>
      </Tile>
    }
    <Tile title="Pitch gauge" is_chosen={job.bench.has_gauge} on.choose={job.set_gauge(value)}>
      <GaugeIcon/>
    </Tile>
  </div>
  <NutDrawer/>
  <div class="row">
    <button class="primary" disabled={job.bench.is_empty()} on.click={start_measuring()}>
      "Start measuring" <Icon name={icons.arrow_right}/>
    </button>
    if job.bench.is_empty() and job.evidence.readings.is_empty() {
      <button class="end" on.click={put_down.show_example()}>"See an example"</button>
    }
  </div>
}

fn start_measuring() {
  job.set_bench_ready(true)
  Window.focus("question")
}

view Tile(title: Str, is_chosen: Bool, on.choose: Bool, children: view()) {
  <label class="tile">
    children()
    <input type="checkbox" checked={is_chosen} on.change={on.choose(checked)}/>
    {title}
  </label>
}

view NutDrawer() {
  var typed = ""
  var has_used_arrows = false
  live is_named = named_by(@typed) is some(nut) and not job.bench.nuts.has(nut)
  live may_enter = @is_named or @has_used_arrows

  // MultiSelect always has its first suggestion ready for Enter, and hears a key before a handler
  // of ours would. So this listens earlier, and unless that nut was named, it takes an arrow to
  // reach it.
  fn hold_back_first_suggestion(field: HTMLElement) {
    field.on_keydown(event => {
      is_open = field.get_attribute("aria-expanded") == "true"
      if not @may_enter and (event.key == "Enter" or (event.key == "ArrowDown" and is_open)) {
        event.stop_propagation()
        event.prevent_default()
      }

      if event.key is "ArrowDown" | "ArrowUp" { @has_used_arrows = true }
      if event.key == "Escape" { @has_used_arrows = false }
    }, capture: true)
  }

  <div class="drawer" class.unpicked={not @may_enter}>
    <label for="nuts">"Nuts whose size you know"</label>
    <combobox.MultiSelect
      id="nuts"
      placeholder="Type a size, such as M8 or 5/16"
      no_options="No such size is listed."
      chosen={job.bench.nuts.map(option_for)}
      options={search(@typed).map(option_for)}
      on.mount={hold_back_first_suggestion(element)}
      on.blur={@has_used_arrows = false}
      on.search={(@typed, @has_used_arrows) = (value, false)}
      on.change={job.set_nuts(value.filter_map(option => catalog.named(option.value)))}
    />
    <small class="muted">"Use plain, full-height nuts. A locknut binds on any bolt."</small>
  </div>
}

fn option_for(nut: Thread) -> combobox.Option {
  combobox.Option { value: nut.name, label: nut.name }
}
