// Ready-made jaws to start from. Only the first is a real animal.
import ./design { Design, Spot }
import ./linkage { Linkage }

pub table Species | label: Str     | habit: Str {
  goblin          | "Goblin shark" | "The original"
  harpoon         | "Harpoon"      | "Shoots far out"
  dredger         | "Dredger"      | "Bites downward"
  uppercut        | "Uppercut"     | "Strikes upward"
}

pub table design_of(kind: Species) -> Design {
  :goblin   => design.goblin
  :harpoon  => harpoon
  :dredger  => dredger
  :uppercut => uppercut
}

pub fn Species.jaws(self) -> Linkage {
  linkage.assemble(design_of(self)) catch _ { panic("a ready-made design doesn't fit") }
}

const harpoon = Design {
  pivots: [spot(652, 131), spot(795, 154), spot(407, 444), spot(867, 169), spot(242, 389)],
  bars: [269, 261, 137, 129, 286, 233, 255],
  upper_bend: 10,
  lower_bend: 0,
}

const dredger = Design {
  pivots: [spot(528, 221), spot(787, 228), spot(446, 419), spot(806, 155), spot(200, 344)],
  bars: [112, 214, 147, 183, 142, 128, 318],
  upper_bend: 11,
  lower_bend: 57,
}

const uppercut = Design {
  pivots: [spot(550, 189), spot(621, 145), spot(387, 434), spot(843, 175), spot(248, 409)],
  bars: [130, 203, 181, 129, 235, 83, 273],
  upper_bend: 49,
  lower_bend: 0,
}

fn spot(x: design.Across, y: design.Down) -> Spot { Spot { x, y } }
