// What a trade agreement asks of each stage.
import json { Json }
import /src/values { Code, Country, Name, TariffCode, TariffPrefix, Threshold }

pub type Countries = List<Country> where 1 <= it.size <= 300

// The codes of parts that are used up in making something. One needn't name a part yet.
pub type IndirectParts = List<Code> where it.size <= 200

// An agreement as staff enter it, and read it back.
pub data Terms {
  name: Name,
  countries: Countries,
  threshold: Threshold,
  tariff_thresholds: Map<TariffPrefix, Threshold> = Map(),
  rolls_up: Bool,
  rolls_down: Bool = false,
  indirect_parts: IndirectParts = [],
}

pub Terms is Json

// All of the terms that a verdict can depend on.
pub data Agreement {
  countries: Set<Country>,  // Value from any of these is local.
  threshold: Threshold,
  tariff_thresholds: Map<TariffPrefix, Threshold>,
  rolls_up: Bool,  // Whether a qualifying subassembly counts as local, but for what's undeclared.
  rolls_down: Bool,  // Whether one that's below its threshold counts as wholly foreign.
  indirect_parts: Set<Code>,  // Once they're declared, these are local from any country.
}

pub fn Terms.agreement(self) -> Agreement {
  claim every code: Code { result.indirect_parts.has(code) == @indirect_parts.has(code) }

  Terms { countries, threshold, tariff_thresholds, rolls_up, rolls_down, indirect_parts, name: _ } =
    self
  Agreement {
    countries: Set.of(countries),
    threshold,
    tariff_thresholds,
    rolls_up,
    rolls_down,
    indirect_parts: Set.of(indirect_parts),
  }
}

// The most specific threshold applies.
pub fn Agreement.threshold_for(self, tariff_code: TariffCode) -> Threshold {
  claim if not (any prefix, _ in @tariff_thresholds { tariff_code.starts_with(prefix) }) {
    result == @threshold
  }

  claim every prefix, threshold in @tariff_thresholds {
    if tariff_code.starts_with(prefix) {
      result == threshold or any other, _ in @tariff_thresholds {
        tariff_code.starts_with(other) and other.size > prefix.size
      }
    }
  }

  @tariff_thresholds.get(tariff_code)
    else @tariff_thresholds.get(tariff_code.first_bytes(4))
    else @tariff_thresholds.get(tariff_code.first_bytes(2))
    else @threshold
}

test "the most specific threshold applies" {
  agreement = Agreement {
    countries: Set.of(["JP"]),
    threshold: 40,
    tariff_thresholds: Map.of_pairs([("8523", 50), ("852351", 35), ("85", 45)]),
    rolls_up: true,
    rolls_down: false,
    indirect_parts: Set(),
  }

  expect agreement.threshold_for("852351") == 35
  expect agreement.threshold_for("852352") == 50
  expect agreement.threshold_for("854232") == 45
  expect agreement.threshold_for("398523") == 40
}
