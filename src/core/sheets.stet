// The worksheet, which shows how a product's verdict was reached.
import json { Json }
import /src/values { Code, Cost, Country, Percent, Quantity, TariffCode, Threshold, Yen }
import ./amounts { Value }
import ./bills { Assembly, Bill, Line, Part, SupplierId }
import ./origin { Judgment, Stage, Verdict }
import ./rises
import ./rules
import ./shown
import ./switches { Switch }
import ./terms { Agreement }

pub data Worksheet {
  qualifies: Bool,
  origin: Country?,  // Where the product is made, if it qualifies.
  parts: List<PartEntry>,
  stages: List<StageEntry>,
  price_rises: List<PriceRise>,            // It's empty if the product doesn't qualify.
  supplier_changes: List<SupplierChange>,  // It's empty if the product qualifies already.
}

pub Worksheet is Json { writes_null = true }

pub data PartEntry { part: Code, supplier: SupplierId?, declared_origin: Country?, value: Value }
pub PartEntry is Json { writes_null = true }

pub data StageEntry {
  assembly: Code,
  made_in: Country,
  tariff_code: TariffCode,
  lines: List<LineEntry>,
  own_value: Value,
  value: Value,
  undeclared: Yen,  // From all of the undeclared parts in one piece, at any depth.
  local_percent: Percent,
  threshold: Threshold,
  verdict: Verdict,
  carried: Value,
}

pub StageEntry is Json

pub type Kind = part | subassembly

// The value is that of the whole quantity.
pub data LineEntry { kind: Kind, code: Code, quantity: Quantity, value: Value }

pub data PriceRise { part: Code, cost: Yen, rise: Yen }
pub data SupplierChange { part: Code, supplier: SupplierId, origin: Country, cost: Cost }

pub fn fill_in(agreement: Agreement, bill: Bill) -> Worksheet uses nothing {
  // What's shown is what was judged, for this bill and under this agreement.
  spec judged = origin.judge(agreement, bill)
  claim shown.has_verdict(result, bill, judged)
  claim shown.has_parts(result, bill, judged)
  claim shown.has_stages(result, agreement, bill, judged)
  claim result.qualifies == rules.would_qualify(agreement, bill.parts, bill.assemblies)

  // The advice is true, and none is left out. That none is repeated is only tested.
  claim if result.qualifies {
    shown.are_price_rises(result.price_rises, agreement, bill, judged.parts)
  } else {
    result.price_rises.is_empty()
  }

  claim if result.qualifies {
    result.supplier_changes.is_empty()
  } else {
    shown.are_supplier_changes(result.supplier_changes, agreement, bill)
  }

  judgment = origin.judge(agreement, bill)
  proof rules.judgment_settles(
    agreement, bill.parts, bill.assemblies, judgment.parts, judgment.stages,
  )
  qualifies = origin.product_qualifies(judgment.stages)
  Worksheet {
    qualifies,
    origin: product_origin(bill, judgment),
    parts: part_entries(bill, judgment),
    stages: stage_entries(agreement, bill, judgment),
    price_rises: if qualifies { price_rises(agreement, bill, judgment.parts) } else { [] },
    supplier_changes: if qualifies {
      []
    } else {
      supplier_changes(agreement, bill, judgment.parts)
    },
  }
}

// These three are the worksheet without its advice, which takes far longer to work out.

pub fn product_origin(bill: Bill, judgment: Judgment) -> Country? {
  if not origin.product_qualifies(judgment.stages) { return none }
  bill.assemblies[bill.assemblies.size - 1].made_in
}

pub fn part_entries(bill: Bill, judgment: Judgment) -> List<PartEntry> {
  List.filled_by(bill.parts.size, at => part_entry(bill.parts[at], judgment.parts[at]))
}

pub fn stage_entries(agreement: Agreement, bill: Bill, judgment: Judgment) -> List<StageEntry> {
  List.filled_by(bill.assemblies.size, at => stage_entry(agreement, bill, judgment, at))
}

fn part_entry(part: Part, value: Value) -> PartEntry {
  PartEntry {
    part: part.code,
    supplier: part.supplier,
    declared_origin: part.declaration()?.origin,
    value,
  }
}

fn stage_entry(agreement: Agreement, bill: Bill, judgment: Judgment, at: Size) -> StageEntry {
  claim shown.is_assembly(result, agreement, bill.assemblies[at])
  claim shown.is_stage(result, judgment.stages[at])
  claim shown.are_lines(result.lines, bill.assemblies[at].lines, bill, judgment)

  assembly = bill.assemblies[at]
  Stage { value, threshold, verdict, carried } = judgment.stages[at]
  StageEntry {
    assembly: assembly.code,
    made_in: assembly.made_in,
    tariff_code: assembly.tariff_code,
    lines: assembly.lines.map(line => line_entry(bill, judgment, line)),
    own_value: origin.own_value(agreement, assembly),
    value,
    undeclared: value.undeclared,
    local_percent: local_percent(value),
    threshold,
    verdict,
    carried,
  }
}

fn line_entry(bill: Bill, judgment: Judgment, line: Line) -> LineEntry {
  claim shown.is_line(result, line, bill, judgment)

  Line { component, quantity } = line
  value = origin.value_of(component, judgment.parts, judgment.stages).times(quantity)
  match component {
    :part(at) => LineEntry { kind: :part, code: bill.parts[at].code, quantity, value }
    :subassembly(at) => LineEntry {
      kind: :subassembly,
      code: bill.assemblies[at].code,
      quantity,
      value,
    }
  }
}

fn price_rises(agreement: Agreement, bill: Bill, values: [Value]) -> List<PriceRise> {
  claim shown.are_price_rises(result, agreement, bill, values)

  var found = List<PriceRise>()
  for at, part in bill.parts {
    invariant every entry in found {
      any k in 0..at { shown.is_least_rise(entry, agreement, bill, values, k) }
    }

    invariant every k in 0..at {
      shown.is_safe(agreement, bill, values, k)
        or any entry in found { shown.is_least_rise(entry, agreement, bill, values, k) }
    }

    rise = rises.least_that_loses(agreement, bill.assemblies, values, at) else continue
    found.push(PriceRise { part: part.code, cost: values[at].total, rise })
  }

  found.sorted_by(entry => entry.rise)
}

fn supplier_changes(agreement: Agreement, bill: Bill, values: [Value]) -> List<SupplierChange> {
  proved require rules.are_valued(agreement, bill.parts, values)
  claim shown.are_supplier_changes(result, agreement, bill)

  switches.that_qualify(agreement, bill, values).map(switch => supplier_change(bill, switch))
}

fn supplier_change(bill: Bill, switch: Switch) -> SupplierChange {
  part = bill.parts[switch.part]
  declared = part.declarations[switch.supplier]
  SupplierChange {
    part: part.code,
    supplier: switch.supplier,
    origin: declared.origin,
    cost: declared.cost,
  }
}

// This is only for showing, and no verdict depends on it. It's rounded down, so that a share that
// misses its threshold never looks as if it reached it.
fn local_percent(value: Value) -> Percent {
  claim every threshold: Threshold {
    (result >= threshold) == (value.local.units * 10_000 >= value.total.units * threshold.units)
  }

  Percent.units(
    value.local.units.mul_div(10_000, value.total.units, :down)
      else panic("every assembly has a part that costs something")
  )
}
