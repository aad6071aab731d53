// Bills and agreements that the core's tests share.
import /src/values { Cost, Country, OwnValue, Threshold }
import ./bills { Assembly, Bill, Declaration, Line, Part }
import ./terms { Agreement }

// Japan and Korea are its members.
pub fn pact(threshold: Threshold, rolls_up: Bool, rolls_down: Bool = false) -> Agreement {
  Agreement {
    countries: Set.of(["JP", "KR"]),
    threshold,
    tariff_thresholds: Map(),
    rolls_up,
    rolls_down,
    indirect_parts: Set(),
  }
}

// A part that's bought from supplier 1, who has declared it.
pub fn declared(origin: Country, cost: Cost) -> Part {
  declarations = Map.of_pairs([(1, Declaration { origin, cost })])
  Part { code: "part", estimated_cost: 1, supplier: 1, declarations, withdrawn_costs: Map() }
}

pub fn made(made_in: Country, own_value: OwnValue, take lines: List<Line>) -> Assembly {
  Assembly { code: "assembly", made_in, tariff_code: "852351", own_value, lines }
}

pub fn one_part(at: Size) -> Line { Line { component: :part(at), quantity: 1 } }
pub fn one_subassembly(at: Size) -> Line { Line { component: :subassembly(at), quantity: 1 } }

// A package of a die and a controller, in a card with a shell. Only the die is local.
pub fn card(die: Cost, controller: Cost, shell: Cost) -> Bill {
  Bill {
    parts: [declared("JP", die), declared("TW", controller), declared("CN", shell)],
    assemblies: [
      made("JP", 0, [one_part(0), one_part(1)]),
      made("JP", 0, [one_subassembly(0), one_part(2)]),
    ],
  }
}
