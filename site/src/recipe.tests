const goblin_recipe = "560-190-725-160-428-460-830-200-220-370-175-195-155-130-217-127-265-22-9"

expect write(design.goblin) == goblin_recipe

test "every design reads back exactly" (plan: Design) { expect parse(write(plan)) == plan }

test "a recipe that's too short, too long or out of range isn't read" {
  expect parse("") is none and parse("560-190") is none and parse("{goblin_recipe}-1") is none
  expect parse(goblin_recipe.replace("175", each("0", "421", "x", ""))) is none
}
