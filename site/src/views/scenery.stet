// The parts of the yard's map that nobody can act on. The map has ten units to the meter.
import ../rules/sun
import ../rules/yard

pub const scale = 10
pub const map_width = yard.width * scale
pub const map_height = yard.height * scale

pub view Patterns() {
  <defs>
    <pattern id="tufts" width="130" height="96" patternUnits="userSpaceOnUse">
      <path class="tuft" d="M18 26l-3-6m3 6v-8m0 8l4-6M88 70l-3-6m3 6v-8m0 8l4-6M58 12v-5m0 5l3-4"/>
    </pattern>
    <pattern id="mesh" width="5" height="5" patternUnits="userSpaceOnUse">
      <rect width="5" height="5" fill="#4b4134"/>
      <path d="M0 .5h5M.5 0v5" stroke="#6f624e"/>
    </pattern>
    <pattern id="beans" width="17" height="14" patternUnits="userSpaceOnUse">
      <g fill="#fff" fill-opacity="0.2" stroke="#2b1505" stroke-opacity="0.3" stroke-width="0.7">
        <ellipse cx="4" cy="3.5" rx="3.5" ry="2.4" transform="rotate(25 4 3.5)"/>
        <ellipse cx="12.5" cy="3.5" rx="3.5" ry="2.4" transform="rotate(-50 12.5 3.5)"/>
        <ellipse cx="5" cy="10.5" rx="3.5" ry="2.4" transform="rotate(-15 5 10.5)"/>
        <ellipse cx="13" cy="10.5" rx="3.5" ry="2.4" transform="rotate(70 13 10.5)"/>
      </g>
    </pattern>
    <pattern id="netting" width="7" height="7" patternUnits="userSpaceOnUse">
      <path d="M0 0l7 7M7 0l-7 7" stroke="#10261a" stroke-opacity="0.45"/>
    </pattern>
  </defs>
}

pub view Ground() {
  live paths = "M60 160H1040M60 340H1040M170 520H1040"
    + "M{yard.west_lane * scale} 160V520M{yard.east_lane * scale} 160V600"

  <rect class="grass" width={map_width} height={map_height}/>
  <rect fill="url(#tufts)" width={map_width} height={map_height}/>
  <path class="path-edge" d={@paths}/>
  <path class="path" d={@paths}/>
}

pub view Store(sacks: Int, stored: Int) {
  <g transform="translate(110 412)">
    <rect class="cast" x="5" y="7" width="170" height="84" rx="4"/>
    <rect class="roof" width="170" height="84" rx="3"/>
    <rect class="roof-shade" y="42" width="170" height="42"/>
    for rib in 1..17 { <path class="rib" d="M{rib * 10} 0v84"/> }
    <rect class="sign" x="27" y="20" width="116" height="44" rx="6"/>
    <text class="sign-title" x="85" y="39">"Store"</text>
    <text class="sign-count" x="85" y="56">"{stored.with_noun("lot", "lots")} cleared"</text>
    for sack in 0..sacks {
      <g class="sack" transform="translate({192 + sack % 3 * 25} {16 + sack / 3 * 32})">
        <rect x="-10" y="-12" width="21" height="27" rx="7"/>
        <path d="M-6 -6h13M-6 9h13"/>
      </g>
    }
  </g>
}

// The net hangs on poles over the two beds of the south row.
pub view ShadeNet() {
  <g class="overhead">
    for bed in yard.Bed.all if bed.has_net {
      <g transform="translate({bed.west * scale - 9} {bed.y * scale - 42})">
        <rect class="net-shade" width="258" height="84" rx="3"/>
        <rect fill="url(#netting)" width="258" height="84"/>
        <path class="poles" d="M0 0h0M258 0h0M0 84h0M258 84h0"/>
      </g>
    }
    <text class="caption" x="1046" y="456">"Shade"</text>
    <text class="caption" x="1046" y="473">"nets"</text>
  </g>
}

pub view Trees(minute: Int, cloud: F64) {
  live shadow_opacity = min(1.0, 3.0 * sun.strength(minute)) * (1.0 - 0.85 * cloud)

  <g class="overhead">
    <g opacity={@shadow_opacity.to_fixed(2)}>
      for i, tree in sun.trees key i {
        shadow = tree.shadow(minute)
        <ellipse
          class="tree-shadow"
          cx={units(shadow.x)}
          cy={units(shadow.y)}
          rx={units(shadow.half_length)}
          ry={units(shadow.half_width)}
        />
      }
    </g>
    for i, tree in sun.trees key i {
      <g transform="translate({units(tree.x)} {units(tree.y)}) scale({tree.radius / 7.0})">
        for turn in 0..9 {
          <circle class="leaves" cx="42" r="24" transform="rotate({turn * 40})"/>
        }
        for turn in 0..6 {
          <circle class="upper-leaves" cx="24" r="22" transform="rotate({turn * 60 + 15})"/>
        }
        <circle class="crown" cx="4" cy="-4" r="19"/>
      </g>
    }
  </g>
}

fn units(meters: F64) -> F64 { (meters * F64(scale)).round() }
