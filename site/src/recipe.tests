const old_recipe = "560-190-725-160-428-460-830-200-220-370-175-195-155-130-217-127-265-22-9"
const goblin_recipe = "{old_recipe}-313-2300-200-80"

expect write(design.goblin) == goblin_recipe

test "every design reads back exactly" (plan: Design) { expect parse(write(plan)) == plan }

test "a recipe that's too short, too long or out of range isn't read" {
  expect parse("") is none and parse("560-190") is none and parse("{goblin_recipe}-1") is none
  expect parse(goblin_recipe.replace("175", each("0", "421", "x", ""))) is none
}

test "a recipe of 19 numbers has the usual bands, and one of 20 to 22 isn't read" {
  expect parse(old_recipe) == design.goblin
  expect parse(old_recipe + each("-313", "-313-2300", "-313-2300-200")) is none
}

test "the bands are read to the ends of their sliders" {
  (ending, bands) =
    each(("-100-500-500-1000", [100, 500, 500, 1000]), ("-500-6000-100-0", [500, 6000, 100, 0]))

  plan = parse(old_recipe + ending) else panic("it should be read")
  expect BandSetting.all.map(setting => plan.bands.get(setting)) == bands
}

test "a value that a band's slider can't give isn't read" {
  ending = each(
    "-99-2300-200-80",
    "-501-2300-200-80",
    "-313-400-200-80",
    "-313-6100-200-80",
    "-313-2350-200-80",
    "-313-2300-99-80",
    "-313-2300-501-80",
    "-313-2300-200-1020",
    "-313-2300-200-90",
    "-313-2300-200--20",
  )

  expect parse(old_recipe + ending) is none
}
