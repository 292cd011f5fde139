// The plant's own settings: its products with their curves, and how fresh readings have to be.
import json { Json }
import ./heat { FixedHeat }
import ./latest { Gap }
import ./margin { Name, Product }
import ./pump { FeedStep }
import ./settling { Period }
import ./units { Percent }

pub data Plant is Json {
  dryer: Name,
  max_gap_seconds: GapSeconds,
  warning_margin: Percent = 1,    // A smaller margin than this is shown as close to the line.
  fixed_heat: FixedHeat? = none,  // Without this, the plant holds its outlet temperature.
  feed_step: FeedStep? = none,    // Without this, the pump can be set to any whole rate.
  products: Products,
}

pub type GapSeconds = Int where 1 <= it <= 86_400

pub type Products = List<Product>
  where it.size >= 1, "needs at least one product",
    has_distinct_names(it), "can't have two products with one name"

fn has_distinct_names(products: [Product]) -> Bool {
  Set.of(products.map(product => product.name)).size == products.size
}

// A misspelled setting is refused, so that it can't quietly take its default.
pub fn parse(contents: [u8]) -> Plant {
  plant = json.decode_strict<Plant>(contents)

  // The decoder takes a null step for one that was left out.
  if plant.feed_step is none and json.parse(contents).root().get("feed_step") is some(step) {
    fail step.error("can't be null")
  }

  plant
}

pub fn Plant.max_gap(self) -> Gap { Gap(Duration.from_seconds(@max_gap_seconds)) }

// An outlet that the plant holds isn't waited for.
pub fn Plant.settle_time(self) -> Period {
  Period(Duration.from_seconds(@fixed_heat?.settle_seconds else 0))
}
