// A nut that can be turned onto a bolt, cut open to show why it binds or strips.
import icons { Icon }
import ../drawings/point { points_text }
import ../drawings/section { Section, height, last_tenth, width }
import ../rules/length { decimal }
import ../rules/nut { Pairing, turn }
import ../wording { rounded }

pub view Cutaway(pairing: Pairing) {
  // It's none while the nut is as far on as it goes.
  var turned: Int? = none
  live last = last_tenth(pairing)
  live tenths = min(@turned else @last, @last)
  live section = Section(pairing, @tenths)

  action replay() {
    restart if running

    for tenth in 0..@last {
      @turned = tenth
      await sleep(50ms)
    }

    @turned = none
  }

  <figure id="cutaway" class="stack">
    <svg
      class="drawing"
      viewBox="0 0 {width} {height}"
      role="img"
      aria-label="A cut through the nut and the bolt"
    >
      <polygon class="steel" points={points_text(@section.bolt())}/>
      <polygon class="brass" points={points_text(@section.nut())}/>
      <text x="10" y={height - 12.0}>"{pairing.bolt.name} bolt"</text>
      <text x={@section.front + 10.0} y="20">"{pairing.nut.name} nut"</text>
      for position, clash in @section.clashes() key position {
        <circle class="clash" cx={clash.x} cy={clash.y} r="12"/>
      }
    </svg>
    <div class="controls">
      <button class="small" on.click={replay()}>
        <Icon name={icons.rotate_cw}/>"Turn the nut"
      </button>
      <input
        type="range"
        aria-label="Turns of the nut"
        aria-valuetext="{turns_text(@tenths)} turns"
        min="0"
        max={@last}
        value={@tenths}
        on.input={
          replay.stop()
          @turned = value
        }
      />
      <span id="turns">"{turns_text(@tenths)} turns"</span>
    </div>
    <figcaption>{story(pairing)}</figcaption>
  </figure>
}

fn turns_text(tenths: Int) -> Text { (F64(tenths) / F64(turn)).to_fixed(1) }

fn story(pairing: Pairing) -> Text {
  match pairing.usual_travel() {
    :wont_start => "The nut’s ridges have no room in the bolt’s grooves, so it jams at the tip. {spread(pairing)}"
    :binds(tenths) => {
      drift = rounded((pairing.nut.pitch.step() - pairing.bolt.pitch.step()).abs(), :millimeters)
      "The ridges slip {drift} out of step with each turn, and wedge after about {turns_text(tenths)} turns. {spread(pairing)}"
    }
    :runs_on if pairing.grip() == 0 => "The ridges don’t reach each other, so it holds nothing."
    :runs_on => "It spins right on, but {flaw(pairing)}"
  }
}

fn spread(pairing: Pairing) -> Text {
  match pairing.most_travel() {
    :wont_start => "A wrench would only cut it a new thread."
    :binds(tenths) => "A slack pair may reach {turns_text(tenths)} turns. Don’t force it further."
    :runs_on => "A slack pair may go right on, and still be wrong."
  }
}

fn flaw(pairing: Pairing) -> Text {
  (nut, bolt) = (pairing.nut, pairing.bolt)
  if nut.is_same_size(bolt) {
    "{decimal(nut.family.angle, 1)}° ridges bear on {decimal(bolt.family.angle, 1)}° ones only along an edge, and can work loose."
  } else if pairing.grip() < 100 {
    "the ridges overlap by only {pairing.grip()}% of their proper depth, and can strip under load."
  } else {
    "only because there’s slack. The ridges don’t bear evenly, and can strip under load."
  }
}
