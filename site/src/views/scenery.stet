import ../rules/choir { Bank }
import ../rules/sea { Cliff }

pub view Sandbank(bank: Bank) {
  <g class="bank" aria-hidden="true" transform="translate({bank.center.x} {bank.center.y})">
    <circle r={bank.radius}/>
    <text y={bank.radius + 13}>"sandbank"</text>
  </g>
}

// The cliff is drawn along the top, and turned if it stands in the east.
pub view CliffFace(cliff: Cliff) {
  <g
    class="cliff"
    aria-hidden="true"
    transform={if cliff == :east { "translate({sea.width} 0) rotate(90)" }}
  >
    <polygon class="foot" points={ledge(sea.cliff_depth, roughness: 1.2)}/>
    <polygon class="slope" points={ledge(sea.cliff_depth - 9, roughness: 3.0)}/>
    <polygon class="top" points={ledge(sea.cliff_depth - 20, roughness: 3.5)}/>
  </g>
}

fn ledge(depth: Int, roughness: F64 = 1.0) -> Text {
  var points = "0,0"
  for x in 0..=sea.width by 12 {
    wobble = (F64(x * depth) * 0.37).sin() + (F64(x + 9 * depth) * 0.045).sin()
    points.add(" {x},{(F64(depth) + roughness * wobble).to_fixed(1)}")
  }

  points + " {sea.width},0"
}
