// Beside each piece of equipment: how it reads, and boxes to mark it while it's being tested.
import ./job
import ./logbook { Outcome, Reading }
import ./results { Line }

pub view Stamp(reading: Reading, y: Int) {
  <g class="stamp {reading.name}" transform="translate(116 {y})">
    <rect x="-46" y="-12" width="92" height="24" rx="2"/>
    <text y="5">{reading.name}</text>
  </g>
}

pub view FailedElsewhere() {
  <text class="elsewhere failed" y="47">
    <tspan x="116">"Failed for "</tspan><tspan x="116" dy="14">"another detector"</tspan>
  </text>
}

// The checklist has the same buttons, for a keyboard or a screen reader.
pub view TickBoxes(line: Line) {
  for i, outcome in Outcome.all key i {
    <g
      class="tick-box {outcome.name}"
      class.ticked={line.reading == outcome.reading()}
      transform="translate({70 + i * 48} 2)"
      role="presentation"
      on.pointerdown={event.stop_propagation()}
      on.click={job.mark(line.check, outcome)}
    >
      <rect width="44" height="30" rx="2"/>
      if outcome is :worked {
        <path d="M14 15 l6 6 l10 -12"/>
      } else {
        <path d="M16 9 l12 12 m0 -12 l-12 12"/>
      }
    </g>
  }
}
