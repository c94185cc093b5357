// Every thread as a dot, which closes in on those that are left.
import ../drawings/chart { Chart, height, width }
import ../drawings/point { points_text }
import ../job
import ../rules/length { decimal, in_unit }
import ../rules/thread { Family }

table System | label: Str | marker: Str {
  metric     | "Metric"   | "M-4 0a4 4 0 0 0 8 0a4 4 0 0 0 -8 0"
  inch       | "Inch"     | "M0 -5l5 5l-5 5l-5 -5z"
  british    | "British"  | "M0 -4l3.8 7h-7.6z"
  rare       | "Rare"     | "M-3.5 -3.5h7v7h-7z"
}

table system_of(family: Family) -> System {
  :metric_coarse or :metric_fine          => :metric
  :unc or :unf                            => :inch
  :bsw or :bsf or :ba                     => :british
  :metric_rare or :uns or :unef or :cycle => :rare
}

pub view ThreadChart() {
  live chart = Chart.around(if job.running.is_empty() { job.threads } else { job.running })

  <figure>
    <svg
      viewBox="-44 -4 {width + 48.0} {height + 38.0}"
      role="img"
      aria-label="Threads by diameter and pitch"
    >
      <Axes chart={@chart}/>
      <svg width={width} height={height}><Plot chart={@chart}/></svg>
    </svg>
    <figcaption class="row">
      for system in System.all if job.threads.any(it => system_of(it.family) == system) {
        <span>
          <svg viewBox="-6 -6 12 12" aria-hidden="true">
            <path class="{system.name}" d={system.marker}/>
          </svg>
          {system.label}
        </span>
      }
      if job.evidence.has_diameter() or job.evidence.has_pitch() {
        <span>
          <svg viewBox="0 0 12 12" aria-hidden="true">
            <rect class="band" width="12" height="12"/>
          </svg>
          "What a reading allows"
        </span>
      }
    </figcaption>
  </figure>
}

view Axes(chart: Chart) {
  <g class="axes">
    <rect width={width} height={height}/>
    for tick in chart.diameter_ticks() {
      <path d="M{chart.x(tick)} 0V{height}"/>
      <text x={chart.x(tick)} y={height + 10.0}>{decimal(in_unit(tick, :millimeters), 2)}</text>
    }
    for tick in chart.step_ticks() {
      <path d="M0 {chart.y(tick)}H{width}"/>
      <text x="-15" y={chart.y(tick)}>{decimal(in_unit(tick, :millimeters), 2)}</text>
    }
    <text x={width / 2.0} y={height + 26.0}>"Diameter, mm"</text>
    <text transform="translate(-37 {height / 2.0}) rotate(-90)">"Pitch, mm"</text>
  </g>
}

view Plot(chart: Chart) {
  for position, reading in job.evidence.readings key position {
    <polygon class="band" points={points_text(chart.band(reading, job.evidence.wear))}/>
  }
  for thread in job.threads {
    (dot, system) = (chart.place(thread), system_of(thread.family))
    <path
      class="dot {system.name}"
      class.out={not job.running.has(thread)}
      d={system.marker}
      style.transform="translate({dot.x.round()}px, {dot.y.round()}px)"
    >
      <title>{thread.name}</title>
    </path>
  }

  // The key makes the names fade in again, once the dots have moved.
  <g class="names" key={job.running.size}>
    for label in chart.labels(job.threads, job.running) {
      <text class.out={not label.is_running} x={label.center.x} y={label.center.y}>
        {label.name}
      </text>
    }
  </g>
}
