// What differs between a statement's evidence and today's worksheet, so that staff know where to
// look. It compares only what was entered, and no verdict or share that follows from that.
import json { Json }
import /src/values { Code, Country, Quantity, TariffCode, Yen }
import ./bills { Bill, SupplierId }
import ./origin
import ./sheets { Kind, PartEntry, StageEntry }
import ./terms { Agreement }

pub data Changes { terms: Bool, parts: List<Code>, assemblies: List<Code> }
pub Changes is Json

// What a verdict rests on, with no names.
pub data Basis { agreement: Agreement, parts: List<PartEntry>, stages: List<StageEntry> }

pub fn Basis.of(agreement: Agreement, bill: Bill) -> Basis {
  judgment = origin.judge(agreement, bill)
  Basis {
    agreement,
    parts: sheets.part_entries(bill, judgment),
    stages: sheets.stage_entries(agreement, bill, judgment),
  }
}

pub fn between(kept: Basis, today: Basis) -> Changes uses nothing {
  Changes {
    terms: kept.agreement != today.agreement,
    parts: differing(purchases(kept.parts), purchases(today.parts)),
    assemblies: differing(makeups(kept.stages), makeups(today.stages)),
  }
}

data Purchase { supplier: SupplierId?, declared_origin: Country?, total: Yen }

fn purchases(parts: [PartEntry]) -> Map<Code, Purchase> {
  Map.of(parts, entry => {
    PartEntry { part, supplier, declared_origin, value } = entry
    (part, Purchase { supplier, declared_origin, total: value.total })
  })
}

// A part and a subassembly may have the same code.
data Makeup {
  made_in: Country,
  tariff_code: TariffCode,
  own_value: Yen,
  quantities: Map<(Kind, Code), Quantity>,
}

fn makeups(stages: [StageEntry]) -> Map<Code, Makeup> {
  Map.of(stages, entry => {
    StageEntry { assembly, made_in, tariff_code, own_value, lines, .. } = entry
    quantities = Map.of(lines, line => ((line.kind, line.code), line.quantity))
    (assembly, Makeup { made_in, tariff_code, own_value: own_value.total, quantities })
  })
}

// The sorted codes of those that left, joined or changed.
fn differing<T: Equal>(before: Map<Code, T>, after: Map<Code, T>) -> List<Code> {
  claim every code: Code { result.has(code) == (before.get(code) != after.get(code)) }
  claim result.is_sorted()

  left_or_changed = before.keys().filter(code => before.get(code) != after.get(code))
  joined = after.keys().filter(code => not before.has(code))
  (left_or_changed + joined).sorted()
}
