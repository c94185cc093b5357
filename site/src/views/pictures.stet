// Drawings of a bolt and of the tools. None of them is to scale.
import ../rules/bolt { Head }
import ../rules/reading { Tool }

const first_ridge = 90
const ridge_spacing = 16
const ridge_count = 15

// A bolt that lies along y = 0, with its head at the left.
pub view Bolt(head: Head = :hex) {
  <g class="steel" stroke-width="1.5">
    <rect x="40" y="-26" width="42" height="52"/>
    <path d="M82 -19H326l6 6V13l-6 6H82z"/>
    for ridge in 0..ridge_count {
      x = first_ridge + ridge * ridge_spacing
      <g transform="translate({x} 0)">
        <path d="M0 -28l8 10l5 36l-6 10l-10 -10l-5 -36z"/>
        <path d="M0 -28L7 28l-10 -10l-5 -36z" fill="white" fill-opacity="0.4" stroke="none"/>
      </g>
    }
    match head {
      :hex => {
        <rect x="4" y="-46" width="38" height="92" rx="6"/>
        <path d="M4 -22H42M4 22H42"/>
      }
      :socket_cap => {
        <rect x="-12" y="-40" width="54" height="80" rx="4"/>
        <path class="hole" d="M-12 -20H18l8 20l-8 20H-12z"/>
      }
      :pan => <path d="M42 -48H32Q10 -48 10 -20V-6H24V6H10V20Q10 48 32 48H42z"/>
      :countersunk => <path d="M42 -26L16 -50H12V-6H24V6H12V50H16L42 26z"/>
      :other => {
        <rect class="hole" x="-4" y="-44" width="46" height="88" rx="10" stroke-dasharray="8 5"/>
        <path d="M7 -12a12 12 0 1 1 18 10q-6 4 -6 12M19 19v6" fill="none" stroke-width="5"/>
      }
    }
  </g>
}

pub view HeadIcon(head: Head) {
  <svg viewBox="-16 -52 160 104" aria-hidden="true"><Bolt head={head}/></svg>
}

pub view LengthPicture(head: Head) {
  (start, caption) = if head == :countersunk { (12, "Overall") } else { (42, "Under the head") }

  <svg
    class="drawing"
    viewBox="-60 -60 440 146"
    role="img"
    aria-label="Where to measure: {caption}"
  >
    <Bolt head={head}/>
    <path
      class="pointer"
      d="M{start} 52V78M332 18V78M{start} 68H332m-8 -4l8 4l-8 4M{start + 8} 64l-8 4l8 4"
    />
    <text class="count" x="187" y="60" font-size="16">{caption}</text>
  </svg>
}

// Every tool is shown as a pair of jaws, since what matters is where they touch.
pub view DiameterPicture() {
  <svg
    class="drawing"
    viewBox="-50 -70 440 140"
    role="img"
    aria-label="Measure across the tops of the ridges"
  >
    <Bolt/>
    <path class="brass" d="M196 -29v-14l14 -27h44l14 27v14zM196 29v14l14 27h44l14 -27v-14z"/>
    <path class="pointer" d="M272 -29H366M272 29H366M356 -28V28m-4 -8l4 8l4 -8M352 -20l4 -8l4 8"/>
  </svg>
}

pub view RidgesPicture() {
  <svg
    class="drawing"
    viewBox="-50 -92 440 148"
    role="img"
    aria-label="The ridge at the ruler’s zero counts as 0"
  >
    <Bolt/>
    <rect class="brass" x="76" y="-84" width="290" height="30" rx="2"/>
    for mark in 0..=27 {
      <path
        class="brass"
        d="M{first_ridge + mark * 10} -54v{if mark % 5 == 0 { -12 } else { -7 }}"
      />
    }
    for mark in [0, 10, 20] {
      <text x={first_ridge + mark * 10} y="-70" font-size="11">"{mark}"</text>
    }
    for ridge in 0..=10 {
      <text class="count" x={first_ridge + ridge * ridge_spacing} y="-33" font-size="11">
        "{ridge}"
      </text>
    }
    <path class="pointer" d="M{first_ridge} -66v22M{first_ridge + 10 * ridge_spacing} -66v22"/>
  </svg>
}

pub view ToolIcon(tool: Tool) {
  <svg viewBox="0 0 80 44" aria-hidden="true">
    match tool {
      :ruler => {
        <rect class="brass" x="2" y="12" width="76" height="20" rx="2"/>
        <path
          class="brass"
          d="M10 12v11m6 -11v6m6 -6v6m6 -6v6m6 -6v6m6 -6v11m6 -11v6m6 -6v6m6 -6v6m6 -6v6m6 -6v11"
        />
      }
      :calipers => {
        <path class="steel" d="M4 10h3l4 -8v8H78v9H11V42L4 32z"/>
        <path class="brass" d="M26 2l4 5H54V22H33V32L26 42z"/>
        <rect class="hole" x="34" y="11" width="16" height="7"/>
      }
      :micrometer => {
        <path class="steel" d="M10 9h7v5h-7zM26 9H56v5H26z"/>
        <path class="brass" d="M3 6h9V20a12 12 0 0 0 24 0V6h9V21a21 21 0 0 1 -42 0z"/>
        <path class="steel" d="M52 7l5 -3H72V8h6v7h-6v4H57l-5 -3z"/>
      }
    }
  </svg>
}

pub view GaugeIcon() {
  <svg viewBox="0 0 80 44" aria-hidden="true">
    for angle in [-24, 0] {
      <path
        class="steel"
        transform="rotate({angle} 28 30)"
        d="M28 24H76v9l-3 5l-3 -5l-3 5l-3 -5l-3 5l-3 -5l-3 5l-3 -5l-3 5l-3 -5H28z"
      />
    }
    <rect class="brass" x="3" y="22" width="34" height="15" rx="7"/>
    <circle class="hole" cx="29" cy="29.5" r="2.5"/>
  </svg>
}
