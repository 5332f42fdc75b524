// The harbor around the market. Each side's boats are at one lower corner, and its street is at the
// upper corner opposite. Red's half is drawn as it's written here, and Blue's is its mirror image.
import ./board { Side }

// The quays and the streets rise by this much for each unit across, as the market's edges do.
const slope = 0.578

const waves = [
  (-390, 96), (-372, 262), (-300, 288), (-80, 294), (40, 292), (250, 286), (336, 254), (350, 100),
]

pub view Scenery() {
  <g aria-hidden="true">
    <Sky/>
    <Sea/>
    for side in Side.all {
      <g class="side-{side.name}" transform="scale({if side == :red { 1 } else { -1 }} 1)">
        <Houses side={side}/>
        <path class="quay-wall" d="M1 256L-400 24V46L1 278Z"/>
        <path class="quay" d="M1 257L-400 25V-12L1 200Z"/>
        <path class="street" d="M-1 -284L400 -52V0H340L-1 -200Z"/>
        <Boat x={-318.0} y={186.0} size={1.15}/>
        <Boat x={-168.0} y={258.0} size={0.95}/>
      </g>
    }
    <Lighthouse/>
    <path class="edge side-red" d="M0 0L-392 0L0 227ZM0 0L392 0L0 -227Z"/>
    <path class="edge side-blue" d="M0 0L392 0L0 227ZM0 0L-392 0L0 -227Z"/>
    <text class="sign side-red" transform="translate(203 -132) rotate(30)">
      "RED HERRING STREET"
    </text>
    <text class="sign side-blue" transform="translate(-203 -132) rotate(-30)">
      "BLUEFIN STREET"
    </text>
  </g>
}

view Sky() {
  <linearGradient id="dawn" x2="0" y2="1">
    <stop offset="0" stop-color="#bfe0e4"/>
    <stop offset="0.7" stop-color="#fde6bd"/>
  </linearGradient>
  <rect x="-400" y="-360" width="800" height="380" fill="url(#dawn)"/>
  <circle class="sun" cx="322" cy="-268" r="36"/>
  <path class="cloud" d="M-352 -290h84M-326 -307h38M246 -250h70"/>
  <path
    class="gull"
    d="M-236 -322q9 -9 17 1q8 -10 17 -1M-372 -226q7 -7 13 1q6 -8 13 -1M212 -322q7 -7 13 1q6 -8 13 -1"
  />
}

view Sea() {
  <rect class="sea" x="-400" y="0" width="800" height="310"/>
  for (x, y) in waves key x {
    <path class="wave" d="M{x} {y}q6 7 12 0q6 7 12 0q6 7 12 0"/>
  }
}

view Houses(side: Side) {
  heights = if side == :red { [46, 62, 50, 70, 54, 66] } else { [50, 56, 72, 52, 68, 58] }

  for i, height in heights key i {
    x = 74.0 + 60.0 * F64(i)
    <g
      class="house"
      class.pale={i % 2 == 0}
      transform="translate({x} {x * slope - 276.0 - F64(height)})"
    >
      <path class="roof" d="M-32 1L0 -26L12 -16V-27H20V-9L32 1Z"/>
      <rect class="front" x="-28" width="56" height={height + 14}/>
      <path class="window" d="M-19 10h12v14h-12ZM7 10h12v14h-12Z"/>
      <rect class="roof" x="6" y={height - 19} width="13" height="28" rx="5"/>
    </g>
  }
}

view Lighthouse() {
  <g class="lighthouse" transform="translate(0 -266)">
    <path class="tower" d="M-20 0L-12 -56H12L20 0Q0 8 -20 0Z"/>
    <path class="lamp" d="M-9 -72H9V-58H-9Z"/>
    <path d="M-13 -71L0 -84L13 -71ZM-17 -60H17V-55H-17ZM-15 -38H15L17 -24H-17ZM-5 4V-10H5V4Z"/>
  </g>
}

view Boat(x: F64, y: F64, size: F64) {
  <g transform="translate({x} {y}) scale({size})">
    <g class="boat" style.animation-delay="{x / 100.0}s">
      <path class="rigging" d="M12 -8V-66M12 -58L52 -18M12 -58L-22 -36"/>
      <path class="paint" d="M12 -68L-8 -62L12 -55Z"/>
      <path class="cabin" d="M-38 -8V-33H-6V-8Z"/>
      <path class="paint" d="M-42 -37H-2V-32H-42ZM-32 -27h8v9h-8ZM-20 -27h8v9h-8Z"/>
      <path class="paint" d="M-54 -12Q8 -4 58 -20Q52 8 36 16H-44Q-53 4 -54 -12Z"/>
      <path class="stripe" d="M-52 -4Q8 4 55 -11"/>
    </g>
    <path class="wave" d="M-58 15q7 8 14 0t14 2t14 -1t14 1t14 -1t14 1t14 -2"/>
  </g>
}
