// What a statement of origin keeps, to show why its product qualified. It's all copied, so staff
// can go on to change or delete what it names.
import format { Flat }
import json { Json }
import /src/values { Code, Country, Name }
import ./bills { Bill, SupplierId }
import ./origin
import ./rules
import ./sheets { PartEntry, StageEntry, Worksheet }
import ./terms { Terms }

// Its JSON is stored for good, so a change to any of these types still has to read what's there.
pub data Evidence {
  terms: Terms,
  origin: Country,
  parts: List<NamedPart>,
  stages: List<NamedStage>,
}

pub data NamedPart { entry: Flat<PartEntry>, name: Name, supplier_name: Name? }
pub NamedPart is Json { writes_null = true }

pub data NamedStage { entry: Flat<StageEntry>, name: Name }
pub NamedStage is Json

// The names of a bill's parts, its assemblies and its current suppliers.
pub data Names {
  parts: Map<Code, Name>,
  assemblies: Map<Code, Name>,
  suppliers: Map<SupplierId, Name>,
}

// There's none for a product that doesn't qualify.
pub fn gather(terms: Terms, bill: Bill, names: Names) -> Evidence? uses nothing {
  claim (result is not none) == rules.would_qualify(terms.agreement(), bill.parts, bill.assemblies)
  claim if result is some(kept) { identical(kept.terms, terms) and stands_alone(kept) }
  claim if sheets.fill_in(terms.agreement(), bill) returns sheet {
    if result is some(kept) { is_copy(kept, sheet, names) }
  }

  agreement = terms.agreement()
  judgment = origin.judge(agreement, bill)
  proof rules.judgment_settles(
    agreement, bill.parts, bill.assemblies, judgment.parts, judgment.stages,
  )
  Evidence {
    terms,
    origin: try sheets.product_origin(bill, judgment),
    parts: sheets.part_entries(bill, judgment).map(entry => NamedPart {
      entry: Flat(entry),
      name: names.parts[entry.part],
      supplier_name: entry.supplier.map(id => names.suppliers[id]),
    }),
    stages: sheets.stage_entries(agreement, bill, judgment)
      .map(entry => NamedStage { entry: Flat(entry), name: names.assemblies[entry.assembly] }),
  }
}

// It has the worksheet's origin, parts and stages, each with its own name.
spec fn is_copy(kept: Evidence, sheet: Worksheet, names: Names) -> Bool {
  sheet.origin == some(kept.origin)
    and kept.parts.size == sheet.parts.size
    and kept.stages.size == sheet.stages.size
    and every at, entry in sheet.parts {
      part = kept.parts[at]
      part.entry.value == entry
        and names.parts.get(entry.part) == some(part.name)
        and part.supplier_name
          == if entry.supplier is some(id) { names.suppliers.get(id) } else { none }
    }
    and every at, entry in sheet.stages {
      stage = kept.stages[at]
      stage.entry.value == entry and names.assemblies.get(entry.assembly) == some(stage.name)
    }
}

// Customs need nothing else to see that the product was made in the stated country, that the terms
// list it, and that the product's exact local share reaches their threshold.
spec fn stands_alone(kept: Evidence) -> Bool {
  last = kept.stages.last() else return false
  product = last.entry.value
  threshold = kept.terms.agreement().threshold_for(product.tariff_code)
  product.made_in == kept.origin
    and kept.terms.countries.has(kept.origin)
    and product.value.local.units * 100 * 100 >= product.value.total.units * threshold.units
}
