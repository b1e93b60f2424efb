// The shark's skin, which is a fixed head and two pouches that stretch to wherever the jaws are.
import ./design { Band, Bar }
import ./flesh
import ./geometry { Point, between }
import ./pose { Pose }
import ./svg { xy }

const head = """
  M-40,140 C120,96 330,84 500,94 C620,101 720,110 820,118 C940,128 1060,122 1160,118
  C1182,118 1182,129 1164,138 C1070,186 930,218 822,252 C750,276 700,290 640,300 L480,330 L440,470
  L404,497 C320,516 160,520 -40,486 Z
  """

const fin = "M250,490 C215,570 130,636 34,646 C8,646 16,612 40,580 C62,550 80,520 84,480 Z"

const skull = """
  M452,176 C470,128 600,122 720,130 C860,142 1020,142 1140,131 C1040,168 920,200 838,224
  C760,244 690,226 620,232 C550,240 470,232 452,200 Z
  """

// These are the places where loose skin joins the head.
const lip = Point { x: 790.0, y: 232.0 }
const palate = Point { x: 480.0, y: 250.0 }
const neck = Point { x: 330.0, y: 340.0 }
const belly = Point { x: 400.0, y: 480.0 }

fn upper_pouch(now: Pose) -> Text {
  (hinge, knuckle, tip) = (now.joint(:hinge), now.joint(:knuckle), now.joint(:upper_tip))
  brow = tip + geometry.polar((tip - knuckle).heading() - 105.0, 34.0)
  hollow = between(between(lip, brow, 0.5), knuckle, 0.35)
  nose = between(brow, tip, 0.35) + geometry.polar((tip - knuckle).heading(), 12.0)
  "M{xy(palate)} L{xy(lip)} Q{xy(hollow)} {xy(brow)} Q{xy(nose)} {xy(tip)}"
    + " L{xy(knuckle)} L{xy(hinge)} Z"
}

fn lower_pouch(now: Pose) -> Text {
  (hinge, tip) = (now.joint(:hinge), now.joint(:lower_tip))
  heading = (tip - hinge).heading()
  chin = between(hinge, tip, 0.8) + geometry.polar(heading + 90.0, 75.0)
  hollow = between(belly + Point { x: 110.0 }, between(hinge, tip, 0.3), 0.2)
  "M{xy(neck)} L{xy(belly)} C{xy(hollow)} {xy(chin)} {xy(tip)} L{xy(hinge)} L{xy(palate)} Z"
}

// A sleeve round each bar and band keeps it covered, however odd the design is.
fn sleeves(now: Pose) -> Text {
  bars = Bar.all.map(bar => "M{xy(now.at(bar.from))} L{xy(now.at(bar.to))}")
  bands = Band.all.map(band => "M{xy(now.pivot(band.peg))} L{xy(now.joint(band.joint))}")
  (bars + bands).join(" ")
}

// The creases fan out as the skin stretches, and bunch up as it slackens.
fn creases(now: Pose) -> Text {
  (hinge, knuckle) = (now.joint(:hinge), now.joint(:knuckle))
  var path = ""
  for share in [0.2, 0.4, 0.6, 0.8] {
    upper = between(knuckle, now.joint(:upper_tip), share)
    lower = between(hinge, now.joint(:lower_tip), share * 0.7)
    path.add(crease(between(palate, lip, 0.55 + share / 2.0), upper, knuckle))
    path.add(crease(between(neck, belly, 0.2 + share * 0.9), lower, hinge))
  }

  path
}

fn crease(from: Point, to: Point, toward: Point) -> Text {
  "M{xy(from)} Q{xy(between(between(from, to, 0.5), toward, 0.3))} {xy(to)} "
}

fn inside_of_mouth(now: Pose) -> Text {
  (hinge, knuckle) = (now.joint(:hinge), now.joint(:knuckle))
  upper = between(knuckle, now.joint(:upper_tip), 0.6)
  lower = between(hinge, now.joint(:lower_tip), 0.8)
  corner = between(hinge, between(upper, lower, 0.5), 0.25)
  "M{xy(hinge)} L{xy(knuckle)} L{xy(upper)} Q{xy(corner)} {xy(lower)} Z"
}

pub view Skin(now: Pose, opacity: F64) {
  // Each shape has a margin of flesh round it.
  shapes: List<(Text, Text, F64)> = [
    ("fin", fin, 0.0),
    ("head", head, 0.0),
    ("upper_pouch", upper_pouch(now), 17.0),
    ("lower_pouch", lower_pouch(now), 17.0),
    ("sleeves", sleeves(now), flesh.sleeve_radius),
  ]

  <linearGradient id="flesh" gradientUnits="userSpaceOnUse" x1="0" y1="90" x2="0" y2="620">
    <stop offset="0" stop-color="#b85a80"/>
    <stop offset="0.35" stop-color="#f4829c"/>
    <stop offset="1" stop-color="#ffb0b4"/>
  </linearGradient>
  <g class="skin" opacity={opacity}>
    <path class="mouth" d={inside_of_mouth(now)}/>
    // Every rim is drawn before any flesh, so only the outline of the whole animal is left.
    for (name, shape, margin) in shapes key name {
      <path class="rim" d={shape} stroke-width={2.0 * margin + 6.0}/>
    }
    for (name, shape, margin) in shapes key name {
      <path
        data-flesh={name}
        d={shape}
        stroke-width={2.0 * margin}
        fill="url(#flesh)"
        stroke="url(#flesh)"
      />
    }
    <path class="crease" d={creases(now)}/>
    <Markings/>
  </g>
  <g class="frame" opacity={(1.0 - opacity) * 0.5}>
    <path d={skull}/>
    for bone in 0..13 {
      <rect x={416 - bone * 36} y={166 + bone * bone / 6} width="29" height="42" rx="9"/>
    }
  </g>
  <g transform="translate(655,182)" opacity={0.5 + opacity / 2.0}>
    <circle r="16" fill="#0a1420" stroke="#c98598" stroke-width="4"/>
    <circle r="9" fill="none" stroke="#2f6f86" stroke-width="2"/>
    <circle cx="5" cy="-5" r="3" fill="#e9fbff"/>
  </g>
}

view Markings() {
  for gill in 0..5 {
    <path class="gill" d="M{60 + gill * 29},{300 - gill * 7} q-24,70 4,{130 + gill * 8}"/>
  }
  <path class="gill" d="M868,206 q14,-12 32,-9"/>
  <path class="crease" d="M244,500 q-70,-26 -156,-4"/>

  // The pores on the snout sense the electric fields of prey.
  for pore in 0..26 {
    <circle class="pore" cx={850 + pore * 10} cy={140 + (pore * 7 % 11) * (32 - pore) / 7} r="2.2"/>
  }
}
