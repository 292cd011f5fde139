import ./samples { plant_json, plant_json_with, skim }

// Returns what's said of the sample plant, once `from` is changed to `to`.
fn refusal(from: Str, to: Str) -> Text {
  _ = parse(plant_json.replace(from, to)) catch e { return "{e}" }
  "accepted"
}

test "the sample plant is read" {
  plant = parse(plant_json)
  expect plant.max_gap() == 30s and plant.products.size == 3 and plant.products[0] == skim
}

test "a mistake is refused with its place and its reason" {
  expect refusal(`"temperature": 70`, `"temperature": 60`)
    == `"products[0].curve": must be in order of temperature, with no temperature given twice`
  expect refusal("Whole milk", "Skim milk") == `"products": can't have two products with one name`
  expect refusal("Whole milk", " ") == `"products[1].name": can't be blank`
  expect refusal(`"humidity": 33`, `"humidity": 133`).contains("products[1].curve[0].humidity")
  expect refusal(`"max_gap_seconds": 30`, `"max_gap_seconds": 0`).contains("max_gap_seconds")
  expect refusal("warning_margin", "warning_margn").contains("warning_margn")
}

test "a plant needs a product and a gap" {
  expect parse(`{"dryer":"D","max_gap_seconds":30,"products":[]}`) fails json.Error { .. }
  expect refusal(`"max_gap_seconds": 30,`, "").contains("max_gap_seconds")
}

test "the gap is from a second to a day" {
  gap = `"max_gap_seconds": 30`
  expect refusal(gap, each(`"max_gap_seconds": 1`, `"max_gap_seconds": 86400`)) == "accepted"
  expect refusal(gap, `"max_gap_seconds": 86401`).contains("max_gap_seconds")
}

test "the warning margin is 1 if it's left out" {
  expect parse(plant_json.replace(`"warning_margin": 1,`, "")).warning_margin == 1
}

test "a curve's numbers aren't rounded to fit" {
  expect refusal(`"humidity": 33`, `"humidity": 32.995`).contains("products[1].curve[0].humidity")
}

test "fixed heat may be left out, and is read up to the ends of its ranges" {
  expect parse(plant_json).fixed_heat is none
  coolest = plant_json_with("fixed_heat", `{"feed_temperature": 0, "settle_seconds": 3600}`)
  expect parse(coolest).fixed_heat == FixedHeat { feed_temperature: 0, settle_seconds: 3600 }
  hottest = plant_json_with("fixed_heat", `{"feed_temperature": 100, "settle_seconds": 0}`)
  expect parse(hottest).fixed_heat == FixedHeat { feed_temperature: 100, settle_seconds: 0 }
}

test "the feed's step may be left out, and is read up to the ends of its range" {
  expect parse(plant_json).feed_step is none
  step = each(1, 250, 10_000)
  expect parse(plant_json_with("feed_step", "{step}")).feed_step == step
}
