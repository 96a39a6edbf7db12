// The line drawings of the parts. Each is centered on 0,0, and is about 60 units square.
import ./parts { Kind }

// Equipment that `has_operated` is drawn ringing, shut or spinning.
pub view Symbol(kind: Kind, has_operated: Bool = false) {
  <g class="symbol" class.operated={has_operated}>
    match kind {
      :detector => <Detector/>
      :zone => <Zone/>
      :relay => <Relay/>
      :bell => <Bell is_ringing={has_operated}/>
      :door => <Door is_shut={has_operated}/>
      :fan => <Fan/>
    }
  </g>
}

view Detector() {
  <path class="shade" d="M-21 -2 l3 17 a18 6.5 0 0 0 36 0 l3 -17z"/>
  <path class="fine" d="M-14 7 l1 9 M-7.5 8.5 l.5 9.5 M0 9 v9.5 M7.5 8.5 l-.5 9.5 M14 7 l-1 9"/>
  <path d="M-30 -13 v7 a30 10 0 0 0 60 0 v-7z"/>
  <ellipse cy="-13" rx="30" ry="9"/>
  <ellipse class="fine" cy="-13" rx="19" ry="5"/>
  <path class="fine" d="M-12 -13 h5 M7 -13 h5"/>
  <circle class="lamp" cx="15" cy="-1.5" r="2.2"/>
}

view Zone() {
  <path class="shade" d="M-28 -20 l8 -7 h48 v45 l-8 7z"/>
  <rect x="-28" y="-20" width="48" height="45"/>
  <rect class="shade" x="-22" y="-14" width="36" height="11"/>
  <path class="fine" d="M20 -20 l8 -7 M-13 4 h16 M-13 11 h16 M-13 18 h16 M11.5 9 v4"/>
  <circle class="lamp" cx="-19" cy="4" r="2.2"/>
  <circle class="fine" cx="-19" cy="11" r="2"/>
  <circle class="fine" cx="-19" cy="18" r="2"/>
  <circle class="fine" cx="11.5" cy="11" r="3.5"/>
}

view Relay() {
  <path d="M-20 20 v7 h3 v-7 M-9 20 v7 h3 v-7 M2 20 v7 h3 v-7 M12 20 v7 h3 v-7"/>
  <path class="shade" d="M-28 13 l9 -7 h47 v7 l-8 7 h-48z"/>
  <path class="shade" d="M-24 -19 l8 -7 h40 v32 l-8 7z"/>
  <rect x="-24" y="-19" width="40" height="32"/>
  <path class="fine" d="M16 -19 l8 -7 M-28 13 h48 l8 -7 M20 13 v7"/>
  <path class="fine" d="M-19 -8 h15 M-19 9 h15 M-17 -8 v17 M-6 -8 v17"/>
  <path class="fine" d="M-17 -3 l11 -2 M-17 0 l11 -2 M-17 3 l11 -2 M-17 6 l11 -2"/>
  <path class="fine" d="M-18 -14 l18 2 l4 14 M10 13 v-11 M4 2 v11"/>
  <circle class="lamp" cx="9" cy="-12" r="2.2"/>
}

view Bell(is_ringing: Bool) {
  <path class="fine" d="M10 23 q12 -1 15 -11"/>
  <circle cx="25" cy="10" r="3"/>
  <rect class="shade" x="-11" y="12" width="22" height="16" rx="2"/>
  <circle class="shade" cx="1" cy="-6" r="22"/>
  <circle cx="-2" cy="-5" r="22"/>
  <circle class="shade" cx="-3" cy="-5" r="4.5"/>
  <path class="fine" d="M-5.5 -2.5 l5 -5 M-19 -6 a17 17 0 0 1 13 -15.5 M-15 -7 a13 13 0 0 1 6 -9"/>
  if is_ringing {
    <path class="fine sound" d="M24 -22 a30 30 0 0 1 5 20 M29 -26 a36 36 0 0 1 6 26"/>
  }
}

view Door(is_shut: Bool) {
  <path d="M-20 26 v-55 h40 v55z"/>
  <path class="fine" d="M-29 26 h58"/>
  if is_shut {
    <rect x="-16" y="-25" width="32" height="51"/>
    <rect class="shade" x="1" y="-18" width="8" height="17"/>
    <path class="fine" d="M5 5 h8 M-16 19 h32 M-13 -22 h10"/>
  } else {
    <rect class="opening" x="-16" y="-25" width="32" height="51"/>
    <path d="M-16 -25 l21 5 v51 l-21 -5z"/>
    <path class="shade" d="M-6 -15 l6 1.4 v17 l-6 -1.4z"/>
    <path class="fine" d="M-3 9 l6 1.4 M-16 19 l21 5 M-7 -23 l9 -4"/>
  }
}

view Fan() {
  <path class="shade" d="M-26 -24 l6 -5 h50 v50 l-6 5z"/>
  <rect x="-26" y="-24" width="50" height="50"/>
  <path class="fine" d="M24 -24 l6 -5 M-22 -19 h2 M18 -19 h2 M-22 21 h2 M18 21 h2"/>
  <g transform="translate(-1 1)">
    <circle class="shade" r="21.5"/>
    <g class="blades">
      for blade in 0..5 {
        <path d="M0 0 C-9 -7 -8 -17 -3 -18.5 C4 -20 9 -16 0 0z" transform="rotate({blade * 72})"/>
      }
    </g>
    <circle r="4"/>
  </g>
}
