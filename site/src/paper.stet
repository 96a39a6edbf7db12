// What's printed on the paper before any part is: its border, headings and title block.
import ./layout { footer_height, margin, width }
import ./parts { Cell }

const title_width = 400.0
const name_width = title_width - 32.0

// A long name shrinks, and at the smallest size it gets a second line.
const largest_type = 23.0
const smallest_type = 15.0

fn type_size(name: Str) -> F64 {
  var ems = 0.0
  for letter in name.chars { ems += ems_for(letter) }
  if ems * largest_type <= name_width { largest_type } else { max(name_width / ems, smallest_type) }
}

// These are generous, since the font depends on the device.
table ems_for(letter: Char) -> F64 {
  ' ' or 'i' or 'l'        => 0.36
  'm' or 'w' or 'M' or 'W' => 1.15
  'a'..='z' or '0'..='9' or '.' or ',' or '-' or '\'' => 0.7
  'A'..='Z'                => 0.92
  else                     => 1.3
}

pub view Paper(building: Str, height: F64) {
  footer_top = height - margin - footer_height
  size = type_size(building)

  <rect
    class="border"
    x={margin}
    y={margin}
    width={width - 2.0 * margin}
    height={height - 2.0 * margin}
  />
  <Heading words="Cause" first={0} last={0}/>
  <Heading words="Zones and relays" first={1} last={3}/>
  <Heading words="Effect" first={4} last={4}/>
  <line class="rule" x1={margin} x2={width - margin} y1={footer_top} y2={footer_top}/>
  <g transform="translate({width - margin - title_width} {footer_top})">
    <line class="rule" y2={footer_height}/>
    <text class="caption" x="16" y="23">"Fig. 1 · Fire alarm cause and effect"</text>
    <foreignObject x="16" y="29" width={name_width} height="35">
      <div class="building" class.two-lines={size <= smallest_type} style.font-size="{size}px">
        <span>{building}</span>
      </div>
    </foreignObject>
  </g>
}

// It's drawn as a dimension line over some columns.
view Heading(words: Str, first: Int, last: Int) {
  left = layout.center(Cell { column: first, row: 0 }).x - 66.0
  right = layout.center(Cell { column: last, row: 0 }).x + 66.0

  <path class="dimension" d="M{left} 39 v10 m0 -5 H{right} m0 -5 v10"/>
  <text class="caption" x={(left + right) / 2.0} y="36" text-anchor="middle">{words}</text>
}
