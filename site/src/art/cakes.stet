// Slices of cake. Each stands on the bottom edge of a box that's 100 wide and 84 high.
import ../rules/cake { Cake }

pub view Slice(cake: Cake, ...svg) {
  <svg viewBox="0 0 100 84" aria-hidden="true" ...>
    <ellipse cx="50" cy="73" rx="48" ry="10" fill="#fff" stroke="#9db7cf" stroke-width="1.5"/>
    <ellipse cx="50" cy="72" rx="39" ry="7" fill="#e9f0f5"/>
    match cake {
      :gateau => <Gateau/>
      :battenberg => <Battenberg/>
      :seed_cake => <SeedCake/>
    }
  </svg>
}

view Gateau() {
  <path d="M13 34 62 19Q86 24 86 41Z" fill="#3c1d12"/>
  <g transform="translate(13 34) skewY(5.5)">
    <rect width="73" height="35" rx="1.5" fill="#5c2f1c"/>
    <path d="M0 10.5H70M0 24.5H70" stroke="#fff3dc" stroke-width="6"/>
    <path
      d="M7 11H70M2 25H70"
      stroke="#b31b3c"
      stroke-width="4"
      stroke-dasharray="1 12"
      stroke-linecap="round"
    />
    <rect x="68" width="5" height="35" rx="1.5" fill="#3c1d12"/>
  </g>
  <path
    d="M30 32l5-2M41 33l4 1M45 27l4-1"
    stroke="#9a6240"
    stroke-width="1.6"
    stroke-linecap="round"
  />
  <path d="M56 29q-2-7 4-8 0-6 8-6t8 6q6 2 3 9-11 5-23-1z" fill="#fff8ea" stroke="#e6d2ae"/>
  <path d="M68 10q1-6 7-8" fill="none" stroke="#4c6b2c" stroke-width="1.6" stroke-linecap="round"/>
  <circle cx="68" cy="14" r="6" fill="#c4163c"/>
  <circle cx="66" cy="12" r="1.6" fill="#ffb9c5"/>
}

view Battenberg() {
  <path d="M24 33 36 25H76Q79 25 79 28V67L67 75Z" fill="#e8c779"/>
  <rect x="23" y="31" width="45" height="45" rx="4" fill="#f7e2a8"/>
  <rect x="27" y="35" width="37" height="37" fill="#d9833b"/>
  <path d="M28 36h17v17H28zM46 54h17v17H46z" fill="#f59cb4"/>
  <path d="M46 36h17v17H46zM28 54h17v17H28z" fill="#ffe88a"/>
}

view SeedCake() {
  <path d="M27 47Q52 27 74 41 80 45 77 52L76 69 68 75Z" fill="#a9692f"/>
  <path d="M26 75 25 55Q21 41 47 40T70 55L68 75Z" fill="#f3d794" stroke="#bd7c39" stroke-width="3"/>
  <path
    d="M34 51l2 2M45 47l3-1M57 50l2 2M39 60l3-1M51 57l1 3M61 62l-2 2M33 68l3 1M47 68l3-1"
    stroke="#5d4021"
    stroke-width="1.5"
    stroke-linecap="round"
  />
}

// A silver cover on a plate, of the same size as a slice.
pub view Cloche(...svg) {
  <svg viewBox="0 0 100 84" aria-hidden="true" ...>
    <circle cx="50" cy="21" r="5.5" fill="#cfa344"/>
    <path d="M8 70C8 10 92 10 92 70Z" fill="#b7c2c8"/>
    <path d="M60 26Q91 34 92 70H74Q76 42 60 26" fill="#9aa8b0"/>
    <path
      d="M19 58Q22 38 39 33"
      fill="none"
      stroke="#f4f8fa"
      stroke-width="4"
      stroke-linecap="round"
    />
    <rect x="3" y="68" width="94" height="6" rx="3" fill="#87959e"/>
    <path d="M0 75H100Q94 84 84 84H16Q6 84 0 75" fill="#fff" stroke="#9db7cf"/>
  </svg>
}

pub view Cherry(...svg) {
  <svg viewBox="0 0 20 20" width="20" height="20" aria-hidden="true" ...>
    <path d="M9 9q1-6 8-8" fill="none" stroke="#4c6b2c" stroke-width="1.6" stroke-linecap="round"/>
    <circle cx="9" cy="13" r="6" fill="#c4163c"/>
    <circle cx="7" cy="11" r="1.6" fill="#ffb9c5"/>
  </svg>
}
