// One part on the drawing.
import ./layout
import ./parts { Part }
import ./symbols { Symbol }

pub view PartView(part: Part) {
  at = layout.center(part.cell)

  <g class="part" data-part={part.number} transform="translate({at.x} {at.y})">
    if part.kind.receives() {
      <path class="terminal" d="M{-layout.terminal} -5 l10 5 h14 h-14 l-10 5z"/>
    }
    if part.kind.sends() {
      <path class="terminal" d="M0 0 H{layout.terminal}"/>
      <circle class="terminal" cx={layout.terminal} r="3"/>
    }
    <Symbol kind={part.kind}/>
    <Balloon number={part.number}/>
    <text class="name" y="46">{layout.clipped(part.name, 20)}</text>
  </g>
}

// The part's number in a circle, on a thin leader line.
view Balloon(number: Int) {
  <g class="balloon">
    <path d="M-40 -37 h9 L-14 -14"/>
    <circle class="tip" cx="-14" cy="-14" r="1.5"/>
    <circle cx="-51" cy="-37" r="11"/>
    <text x="-51" y="-32.5">"{number}"</text>
  </g>
}
