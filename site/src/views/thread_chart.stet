// Every thread as a dot, which closes in on those that are left.
import ../drawings/chart { Chart, width }
import ../drawings/point { Point, points_text }
import ../job
import ../rules/length { decimal, in_unit }
import ../rules/thread { Family, Thread }

table System | label: Str | marker: Str {
  metric     | "Metric"   | "M-4 0a4 4 0 0 0 8 0a4 4 0 0 0 -8 0"
  inch       | "Inch"     | "M0 -5l5 5l-5 5l-5 -5z"
  british    | "British"  | "M0 -4l3.8 7h-7.6z"
  rare       | "Rare"     | "M-3.5 -3.5h7v7h-7z"
}

table system_of(family: Family) -> System {
  :metric_coarse or :metric_fine          => :metric
  :unc or :unf                            => :inch
  :bsw or :bsf or :ba                     => :british
  :metric_rare or :uns or :unef or :cycle => :rare
}

// About how wide app.css leaves the chart, in one column or in the narrower of two. Measuring it
// would move every page test to Chromium.
fn chart_pixels(window_width: Int) -> F64 {
  if window_width <= 896 {
    F64(window_width) - 56.0
  } else {
    0.44 * F64(min(window_width, 1248)) - 63.0
  }
}

pub view ThreadChart() {
  var pixels = chart_pixels(Window.size().0)
  var tapped: Thread? = none
  live chart = Chart.around(if job.running.is_empty() { job.threads } else { job.running }, @pixels)
  live frame = @chart.frame()
  live ringed = if @tapped is some(thread) { @chart.sharing_dot(thread, job.threads) } else { [] }

  task follow_window {
    loop {
      await Window.wait_for(["resize"])
      @pixels = chart_pixels(Window.size().0)
    }
  }

  fn tap(event: PointerEvent) {
    scale = @frame.width / event.width
    point = Point { x: @frame.left + event.x * scale, y: @frame.top + event.y * scale }
    @tapped = @chart.tapped(point, job.threads)
  }

  <figure>
    // A phone moves a click toward what it takes for the target, which may be the wrong dot.
    <div role="presentation" on.pointerup={tap(event)}>
      <svg
        id="chart"
        viewBox="{@frame.left} {@frame.top} {@frame.width} {@frame.height}"
        font-size={@chart.text_size}
        role="img"
        aria-label="Threads by diameter and pitch"
      >
        <Axes chart={@chart}/>
        <svg width={width} height={@chart.height()}><Plot chart={@chart}/></svg>
        <Names chart={@chart}/>
        if @ringed.first() is some(thread) {
          dot = @chart.place(thread)
          <circle class="ring" cx={dot.x} cy={dot.y} r="8"/>
        }
      </svg>
    </div>
    <p role="status">
      if @ringed.is_empty() {
        "Tap a dot to name it."
      } else {
        "The ringed dot is "
        for position, thread in @ringed {
          if position > 0 { " or " }
          <strong>{thread.name}</strong>
        }
        "."
      }
    </p>
    <figcaption class="row">
      for system in System.all if job.threads.any(it => system_of(it.family) == system) {
        <span>
          <svg viewBox="-6 -6 12 12" aria-hidden="true">
            <path class="{system.name}" d={system.marker}/>
          </svg>
          {system.label}
        </span>
      }
      if job.evidence.has_diameter() or job.evidence.has_pitch() {
        <span>
          <svg viewBox="0 0 12 12" aria-hidden="true">
            <rect class="band" width="12" height="12"/>
          </svg>
          "What a reading allows"
        </span>
      }
    </figcaption>
  </figure>
}

view Axes(chart: Chart) {
  (height, size) = (chart.height(), chart.text_size)

  <g class="axes">
    <rect width={width} height={height}/>
    for tick in chart.diameter_ticks() {
      <path d="M{chart.x(tick)} 0V{height}"/>
      <text x={chart.x(tick)} y={height + 1.2 * size}>
        {decimal(in_unit(tick, :millimeters), 2)}
      </text>
    }
    for tick in chart.step_ticks() {
      <path d="M0 {chart.y(tick)}H{width}"/>
      <text x={-1.6 * size} y={chart.y(tick)}>{decimal(in_unit(tick, :millimeters), 2)}</text>
    }
    <text x={width / 2.0} y={height + 2.5 * size}>"Diameter, mm"</text>
    <text transform="translate({-3.7 * size} {height / 2.0}) rotate(-90)">"Pitch, mm"</text>
  </g>
}

view Plot(chart: Chart) {
  for position, reading in job.evidence.readings key position {
    <polygon class="band" points={points_text(chart.band(reading, job.evidence.wear))}/>
  }
  for thread in job.threads {
    (dot, system) = (chart.place(thread), system_of(thread.family))
    <path
      class="dot {system.name}"
      class.out={not job.running.has(thread)}
      d={system.marker}
      style.transform="translate({dot.x.round()}px, {dot.y.round()}px)"
    >
      <title>{thread.name}</title>
    </path>
  }
}

// They're drawn outside the plot, so that it can't clip them if the font is a wide one.
view Names(chart: Chart) {
  // The key makes the names fade in again, once the dots have moved.
  <g class="names" key={job.running.size}>
    for label in chart.labels(job.threads, job.running) {
      <text class.out={not label.is_running} x={label.center.x} y={label.center.y}>
        {label.name}
      </text>
    }
  </g>
}
