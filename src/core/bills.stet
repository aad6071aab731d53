// A bill of materials: everything that goes into one product. It holds no verdicts, and says
// nothing about any agreement.
import json { Json }
import /src/values { Code, Cost, Country, OwnValue, Quantity, TariffCode }

pub type SupplierId = Int

pub data Declaration { origin: Country, cost: Cost }
pub Declaration is Json

// Something that's bought.
pub data Part {
  code: Code,
  estimated_cost: Cost,
  supplier: SupplierId?,                       // Who it's bought from today.
  declarations: Map<SupplierId, Declaration>,  // From any of its approved suppliers.
  withdrawn_costs: Map<SupplierId, Cost>,      // From those who have withdrawn theirs.
}

// Another supplier's declaration doesn't count.
pub fn Part.declaration(self) -> Declaration? { @declarations.get(try @supplier) }

pub fn Part.withdrawn_cost(self) -> Cost? { @withdrawn_costs.get(try @supplier) }

// A position in one of the bill's lists.
pub type Component = part(Size) | subassembly(Size)

// Whether it's one of the first so many parts, or of the first so many assemblies.
pub fn Component.is_among(self, parts: Int, assemblies: Int) -> Bool {
  match self {
    :part(at) => at < parts
    :subassembly(at) => at < assemblies
  }
}

pub data Line { component: Component, quantity: Quantity }

// Something that's made. Its own value is what making it adds: labor, overhead and profit.
pub data Assembly {
  code: Code,
  made_in: Country,
  tariff_code: TariffCode,
  own_value: OwnValue,
  lines: List<Line>,
} where lines.size > 0

// The deepest are first: an assembly only lists the bill's parts, and the assemblies before it. So
// none goes into itself. The product is last.
pub data Bill { parts: List<Part>, assemblies: List<Assembly> }
  where assemblies.size > 0 and every at, assembly in assemblies {
    every line in assembly.lines { line.component.is_among(parts.size, at) }
  }
