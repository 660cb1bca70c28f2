// The drawings that the picture of the yard is made of. Each stands on the origin.
import ../rules/stone { weight }
import ../rules/yard { Screens, Stock }

// The textures are see-through, so that one serves for stone of any color.
pub view Textures() {
  <defs>
    <Stones id="stones-fines" scale={0.2}/>
    <Stones id="stones-small" scale={0.4}/>
    <Stones id="stones-medium" scale={0.7}/>
    <Stones id="stones-coarse" scale={1.15}/>
    <pattern id="blocks" width="36" height="44" patternUnits="userSpaceOnUse">
      <rect class="block-face" width="36" height="44"/>
      <path class="joint" d="M0,0.5 H36 M0,22.5 H36 M0.5,0 V22 M18.5,22 V44"/>
    </pattern>
    <pattern id="slabs" width="34" height="26" patternUnits="userSpaceOnUse">
      <rect width="34" height="26" fill="#98a3ad"/>
      <path d="M2,3 l13,-2 3,8 -12,4 Z M19,14 l12,2 -2,9 -13,-2 Z" fill="#b9c2ca"/>
      <path d="M21,2 l11,1 -3,9 -7,-3 Z M1,16 l11,-1 2,9 -11,1 Z" fill="#78848f"/>
    </pattern>
    <pattern id="bricks" width="28" height="22" patternUnits="userSpaceOnUse">
      <rect width="28" height="22" fill="#b9795b"/>
      <path d="M1,4 l11,-3 2,5 -11,3 Z M15,14 l11,2 -1,5 -11,-2 Z" fill="#9a4425"/>
      <path d="M17,1 l10,5 -2,5 -10,-5 Z M1,14 l11,-2 1,5 -11,2 Z" fill="#dc9a70"/>
    </pattern>
  </defs>
}

view Stones(id: HtmlName, scale: F64) {
  <pattern
    id={id}
    width="26"
    height="22"
    patternUnits="userSpaceOnUse"
    patternTransform="scale({scale})"
  >
    <path
      d="M2,3 l7,-2 4,5 -4,5 -7,-2 Z M15,14 l6,-2 4,4 -3,5 -7,-1 Z"
      fill="white"
      opacity="0.26"
    />
    <path d="M16,2 l7,0 2,6 -6,3 -4,-4 Z M2,14 l7,-1 3,5 -5,3 -6,-2 Z" fill="black" opacity="0.18"/>
  </pattern>
}

pub view Crusher(screens: Screens?, is_running: Bool, is_being_changed: Bool, has_rejects: Bool) {
  <g class="crusher-art" class.running={is_running}>
    <rect class="dark" x="22" y="-22" width="146" height="22" rx="11"/>
    for wheel in 0..6 {
      <circle class="steel" cx={34.0 + 24.4 * F64(wheel)} cy="-11" r="6"/>
    }
    <path class="steel" d="M14,-102 H86 L72,-68 H30 Z"/>
    <path class="paint" d="M26,-70 H84 V-84 H124 L132,-70 H166 V-26 H26 Z"/>
    <rect class="dark" x="26" y="-31" width="140" height="6"/>
    <path class="vents" d="M36,-60 h26 M36,-53 h26 M36,-46 h26"/>
    <g transform="translate(100 -56)">
      <circle class="dark" r="19"/>
      <path class="spokes" d="M-14,0 H14 M0,-14 V14"/>
      <circle class="paint" r="5"/>
    </g>
    <g class="deck" class.lifted={is_being_changed}>
      <rect
        class="deck-plate"
        x="130"
        y="-63"
        width="28"
        height="26"
        rx="4"
        data-screens={screens}
      />
      <text x="144" y="-45">{screens?.label else "–"}</text>
    </g>
    <path class="chute" d="M166,-36 L208,-46"/>
    if has_rejects {
      <path class="scrap" d="M200,-26 l8,-9 6,4 8,-8 7,7 8,-3 6,9 Z"/>
    }
    <path class="skip" d="M192,-27 H252 L243,0 H201 Z"/>
  </g>
}

pub view Truck(stock: Stock) {
  <g data-quality={stock.product.quality} data-grade={stock.product.grade}>
    <path class="cargo" d="M-40,-24 Q-12,-40 16,-24 Z"/>
    <path class="tipper" d="M-44,-25 H20 V-7 H-42 Z"/>
    <path class="paint" d="M22,-27 H35 L43,-16 V-6 H22 Z"/>
    <path class="glass" d="M27,-24 H34 L39,-17 H27 Z"/>
    for x in [-32, -18, 32] { <circle class="tire" cx={x} cy="-4" r="5.5"/> }
    <text class="cargo-tons" x="-12" y="-12">{weight(stock.tons)}</text>
  </g>
}
