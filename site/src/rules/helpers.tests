import ./rate_card { Discount, RateCard }

// No two of its numbers for a level are alike, so that a mix-up gives a wrong answer.
pub fn small_card() -> RateCard {
  RateCard {
    zip: Discount { rate: 0.301, minimum: 4, capacity: 3 },
    prefix: Discount { rate: 0.352, minimum: 5, capacity: 4 },
    region: Discount { rate: 0.413, minimum: 6, capacity: 5 },
    mixed_rate: 0.504,
    mixed_capacity: 2,
    regions: Map.of([(430, "Columbus"), (432, "Columbus"), (441, "Cleveland")], entry => entry),
  }
}
