// The list of bars, pivots and bands that a visitor edits. A design may or may not fit together.
import ./geometry { Point }

// A pivot is fixed to the head. Three carry bars, and the two pegs carry bands.
pub table Pivot | label: Str {
  ear           | "Ear pivot"
  snout         | "Snout pivot"
  throat        | "Throat pivot"
  sling_peg     | "Sling peg"
  return_peg    | "Return peg"
}

// A joint goes wherever its bars take it.
pub table Joint | label: Str {
  hinge         | "Jaw hinge"
  knuckle       | "Knuckle"
  upper_tip     | "Upper teeth"
  heel          | "Heel"
  lower_tip     | "Lower teeth"
}

pub type Pin = pivot(Pivot) | joint(Joint)

pub const pins: List<Pin> =
  Pivot.all.map(pivot => Pin.pivot(pivot)) + Joint.all.map(joint => Pin.joint(joint))

pub fn Pin.label(self) -> Text {
  match self {
    :pivot(pivot) => pivot.label
    :joint(joint) => joint.label
  }
}

// The upper jaw is fused to the cheek bar, and the lower jaw to the lever, each at a fixed bend.
pub table Bar | label: Str     | from: Pin        | to: Pin {
  swing_arm   | "Swing arm"    | :pivot(:ear)     | :joint(:hinge)
  hanger      | "Hanger"       | :pivot(:snout)   | :joint(:knuckle)
  cheek       | "Cheek bar"    | :joint(:hinge)   | :joint(:knuckle)
  upper_jaw   | "Upper jaw"    | :joint(:knuckle) | :joint(:upper_tip)
  strut       | "Throat strut" | :pivot(:throat)  | :joint(:heel)
  lever       | "Jaw lever"    | :joint(:hinge)   | :joint(:heel)
  lower_jaw   | "Lower jaw"    | :joint(:hinge)   | :joint(:lower_tip)
}

// The knuckle and the heel are elbows, where a link from a pivot meets an arm from the hinge.
pub table Elbow | link: Bar | arm: Bar {
  knuckle       | :hanger   | :cheek
  heel          | :strut    | :lever
}

pub fn Joint.elbow(self) -> Elbow? {
  Elbow.all.first_where(elbow => elbow.link.to == :joint(self))
}

// The bar that has to meet this one at an elbow, if there is one.
pub fn Bar.partner(self) -> Bar? {
  for elbow in Elbow.all {
    if self == elbow.link { return elbow.arm }
    if self == elbow.arm { return elbow.link }
  }

  none
}

pub table Band | peg: Pivot  | joint: Joint {
  sling        | :sling_peg  | :hinge
  return_band  | :return_peg | :hinge
}

// What can be tuned, in the order of the sliders. A band pulls only when it's past its length.
pub table BandSetting | label: Str        | band: Band   | unit: Str | least: Int | most: Int | step: Int {
  sling_length        | "Sling length"    | :sling       | "mm"      | 100        | 500       | 1
  sling_strength      | "Sling strength"  | :sling       | "N/m"     | 500        | 6000      | 100
  return_length       | "Return length"   | :return_band | "mm"      | 100        | 500       | 1
  return_strength     | "Return strength" | :return_band | "N/m"     | 0          | 1000      | 20
}

pub type Slack = Int where 100 <= it <= 500
pub type SlingStrength = Int where 500 <= it <= 6000 and it % 100 == 0
pub type ReturnStrength = Int where 0 <= it <= 1000 and it % 20 == 0

pub data Tuning {
  sling_length: Slack,
  sling_strength: SlingStrength,
  return_length: Slack,
  return_strength: ReturnStrength,
}

pub const usual_bands = Tuning {
  sling_length: 313,
  sling_strength: 2300,
  return_length: 200,
  return_strength: 80,
}

pub fn Tuning.get(self, setting: BandSetting) -> Int {
  match setting {
    :sling_length => @sling_length
    :sling_strength => @sling_strength
    :return_length => @return_length
    :return_strength => @return_strength
  }
}

// It's none for a value that the setting's slider can't give.
pub fn Tuning.with_value(self, setting: BandSetting, value: Int) -> Tuning? {
  claim (result is not none)
    == (setting.least <= value <= setting.most and (value - setting.least) % setting.step == 0)
  claim if result is some(after) {
    every other: BandSetting {
      after.get(other) == if other == setting { value } else { @get(other) }
    }
  }

  match setting {
    :sling_length => Tuning { ..self, sling_length: try Slack.of(value) }
    :sling_strength => Tuning { ..self, sling_strength: try SlingStrength.of(value) }
    :return_length => Tuning { ..self, return_length: try Slack.of(value) }
    :return_strength => Tuning { ..self, return_strength: try ReturnStrength.of(value) }
  }
}

pub fn Tuning.slack(self, band: Band) -> F64 {
  F64(if band == :sling { @sling_length } else { @return_length })
}

pub fn Tuning.stiffness(self, band: Band) -> F64 {
  F64(if band == :sling { @sling_strength } else { @return_strength })
}

// These limits are set by the size of the tank.
pub const shortest = 40
pub const longest = 420
pub const sharpest_bend = 70
pub const left_edge = 160
pub const right_edge = 1060
pub const top_edge = 120
pub const bottom_edge = 560

pub type Length = Int where shortest <= it <= longest
pub type Bend = Int where 0 <= it <= sharpest_bend
pub type Across = Int where left_edge <= it <= right_edge
pub type Down = Int where top_edge <= it <= bottom_edge

pub data Spot { x: Across, y: Down }

// Everything is a whole number, so designs can be compared and shared exactly.
pub data Design {
  pivots: [Spot; 5],
  bars: [Length; 7],
  upper_bend: Bend,
  lower_bend: Bend,
  bands: Tuning = usual_bands,
}

pub fn Design.place(self, pivot: Pivot) -> Point {
  spot = @pivots[Int(pivot)]
  Point { x: F64(spot.x), y: F64(spot.y) }
}

pub fn Design.length(self, bar: Bar) -> F64 { F64(@bars[Int(bar)]) }

// A number in a design that the visitor sets with a slider. A bar's is its length.
pub type Setting = bar(Bar) | band(BandSetting)

pub fn Setting.label(self) -> Text {
  match self {
    :bar(bar) => bar.label
    :band(setting) => setting.label
  }
}

pub fn Design.value_of(self, setting: Setting) -> Int {
  match setting {
    :bar(bar) => @bars[Int(bar)]
    :band(band_setting) => @bands.get(band_setting)
  }
}

pub const goblin = Design {
  pivots: [
    Spot { x: 560, y: 190 },
    Spot { x: 725, y: 160 },
    Spot { x: 428, y: 460 },
    Spot { x: 830, y: 200 },
    Spot { x: 220, y: 370 },
  ],
  bars: [175, 195, 155, 130, 217, 127, 265],
  upper_bend: 22,
  lower_bend: 9,
}
