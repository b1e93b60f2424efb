// A design written as 23 numbers with dashes between them, to go in a link.
import ./design { Across, BandSetting, Bend, Design, Down, Length, Spot }

pub fn write(plan: Design) -> Text {
  var numbers = List<Int>()
  for spot in plan.pivots { numbers.extend([Int(spot.x), Int(spot.y)]) }
  for length in plan.bars { numbers.push(length) }
  numbers.extend([Int(plan.upper_bend), Int(plan.lower_bend)])
  for setting in BandSetting.all { numbers.push(plan.bands.get(setting)) }
  numbers.map(number => "{number}").join("-")
}

pub fn parse(text: Str) -> Design? {
  var numbers = List<Int>()
  for part in text.split('-') { numbers.push(try part.to_int()) }

  // Links from before the bands could be tuned have 19, and get the usual bands.
  if numbers.size is not (19 | 23) { return none }

  var plan = design.goblin
  for i in 0..5 {
    plan.pivots[i] = Spot { x: try Across.of(numbers[2 * i]), y: try Down.of(numbers[2 * i + 1]) }
  }

  for i in 0..7 { plan.bars[i] = try Length.of(numbers[10 + i]) }
  plan.upper_bend = try Bend.of(numbers[17])
  plan.lower_bend = try Bend.of(numbers[18])
  for i, value in numbers[19..] {
    plan.bands = try plan.bands.with_value(BandSetting.all[i], value)
  }

  plan
}
