// What a trade agreement asks of each stage.
import /src/values { Country, TariffCode, TariffPrefix, Threshold }

pub data Agreement {
  countries: Set<Country>,  // Value from any of these is local.
  threshold: Threshold,
  tariff_thresholds: Map<TariffPrefix, Threshold>,
  rolls_up: Bool,    // Whether a qualifying subassembly counts as local, but for what's undeclared.
  rolls_down: Bool,  // Whether one that's below its threshold counts as wholly foreign.
}

// The most specific threshold applies.
pub fn Agreement.threshold_for(self, tariff_code: TariffCode) -> Threshold {
  claim if not (any prefix, _ in @tariff_thresholds { tariff_code.starts_with(prefix) }) {
    result == @threshold
  }

  claim every prefix, threshold in @tariff_thresholds {
    if tariff_code.starts_with(prefix) {
      result == threshold or any other, _ in @tariff_thresholds {
        tariff_code.starts_with(other) and other.size > prefix.size
      }
    }
  }

  @tariff_thresholds.get(tariff_code)
    else @tariff_thresholds.get(tariff_code.first_bytes(4))
    else @tariff_thresholds.get(tariff_code.first_bytes(2))
    else @threshold
}

test "the most specific threshold applies" {
  agreement = Agreement {
    countries: Set.of(["JP"]),
    threshold: 40,
    tariff_thresholds: Map.of_pairs([("8523", 50), ("852351", 35), ("85", 45)]),
    rolls_up: true,
    rolls_down: false,
  }

  expect agreement.threshold_for("852351") == 35
  expect agreement.threshold_for("852352") == 50
  expect agreement.threshold_for("854232") == 45
  expect agreement.threshold_for("398523") == 40
}
