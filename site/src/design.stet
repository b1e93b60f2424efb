// The list of bars and pivots that a visitor edits. A design may or may not fit together.
import ./geometry { Point }

// A pivot is fixed to the head. Three carry bars, and the two pegs carry bands.
pub table Pivot | label: Str {
  ear           | "Ear pivot"
  snout         | "Snout pivot"
  throat        | "Throat pivot"
  sling_peg     | "Sling peg"
  return_peg    | "Return peg"
}

// A joint goes wherever its bars take it.
pub table Joint | label: Str {
  hinge         | "Jaw hinge"
  knuckle       | "Knuckle"
  upper_tip     | "Upper teeth"
  heel          | "Heel"
  lower_tip     | "Lower teeth"
}

pub type Pin = pivot(Pivot) | joint(Joint)

pub const pins: List<Pin> =
  Pivot.all.map(pivot => Pin.pivot(pivot)) + Joint.all.map(joint => Pin.joint(joint))

pub fn Pin.label(self) -> Text {
  match self {
    :pivot(pivot) => pivot.label
    :joint(joint) => joint.label
  }
}

// The upper jaw is fused to the cheek bar, and the lower jaw to the lever, each at a fixed bend.
pub table Bar | label: Str     | from: Pin        | to: Pin {
  swing_arm   | "Swing arm"    | :pivot(:ear)     | :joint(:hinge)
  hanger      | "Hanger"       | :pivot(:snout)   | :joint(:knuckle)
  cheek       | "Cheek bar"    | :joint(:hinge)   | :joint(:knuckle)
  upper_jaw   | "Upper jaw"    | :joint(:knuckle) | :joint(:upper_tip)
  strut       | "Throat strut" | :pivot(:throat)  | :joint(:heel)
  lever       | "Jaw lever"    | :joint(:hinge)   | :joint(:heel)
  lower_jaw   | "Lower jaw"    | :joint(:hinge)   | :joint(:lower_tip)
}

// A band pulls only when it's longer than `slack` millimeters. Stiffness is in newtons per meter.
pub table Band | peg: Pivot  | joint: Joint | slack: F64 | stiffness: F64 {
  sling        | :sling_peg  | :hinge       | 313.0      | 2300.0
  recoil       | :return_peg | :hinge       | 200.0      | 80.0
}

// These limits are set by the size of the tank.
pub const shortest = 40
pub const longest = 420
pub const sharpest_bend = 70
pub const left_edge = 160
pub const right_edge = 1060
pub const top_edge = 120
pub const bottom_edge = 560

pub type Length = Int where shortest <= it <= longest
pub type Bend = Int where 0 <= it <= sharpest_bend
pub type Across = Int where left_edge <= it <= right_edge
pub type Down = Int where top_edge <= it <= bottom_edge

pub data Spot { x: Across, y: Down }

// Everything is in whole millimeters and degrees, so designs can be compared and shared exactly.
pub data Design { pivots: [Spot; 5], bars: [Length; 7], upper_bend: Bend, lower_bend: Bend }

pub fn Design.place(self, pivot: Pivot) -> Point {
  spot = @pivots[Int(pivot)]
  Point { x: F64(spot.x), y: F64(spot.y) }
}

pub fn Design.length(self, bar: Bar) -> F64 { F64(@bars[Int(bar)]) }

pub const goblin = Design {
  pivots: [
    Spot { x: 560, y: 190 },
    Spot { x: 725, y: 160 },
    Spot { x: 428, y: 460 },
    Spot { x: 830, y: 200 },
    Spot { x: 220, y: 370 },
  ],
  bars: [175, 195, 155, 130, 217, 127, 265],
  upper_bend: 22,
  lower_bend: 9,
}
