// What a statement of origin keeps, to show why its product qualified. It's all copied, so staff
// can go on to change or delete what it names.
import format { Flat }
import json { Json }
import /src/values { Code, Country, Name }
import ./bills { Bill, SupplierId }
import ./origin
import ./sheets { PartEntry, StageEntry }
import ./terms { Terms }

// Its JSON is stored for good, so a change to any of these types still has to read what's there.
pub data Evidence {
  terms: Terms,
  origin: Country,
  parts: List<NamedPart>,
  stages: List<NamedStage>,
}

pub data NamedPart { entry: Flat<PartEntry>, name: Name, supplier_name: Name? }
pub NamedPart is Json { writes_null = true }

pub data NamedStage { entry: Flat<StageEntry>, name: Name }
pub NamedStage is Json

// The names of a bill's parts, its assemblies and its current suppliers.
pub data Names {
  parts: Map<Code, Name>,
  assemblies: Map<Code, Name>,
  suppliers: Map<SupplierId, Name>,
}

// There's none for a product that doesn't qualify.
pub fn gather(terms: Terms, bill: Bill, names: Names) -> Evidence? uses nothing {
  agreement = terms.agreement()
  judgment = origin.judge(agreement, bill)
  Evidence {
    terms,
    origin: try sheets.product_origin(bill, judgment),
    parts: sheets.part_entries(bill, judgment).map(entry => NamedPart {
      entry: Flat(entry),
      name: names.parts[entry.part],
      supplier_name: entry.supplier.map(id => names.suppliers[id]),
    }),
    stages: sheets.stage_entries(agreement, bill, judgment)
      .map(entry => NamedStage { entry: Flat(entry), name: names.assemblies[entry.assembly] }),
  }
}
