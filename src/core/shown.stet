// What a worksheet has to say, as the claims on `fill_in` state it. None of this runs.
import /src/values { max_cost }
import ./amounts { Value }
import ./bills { Assembly, Bill, Line, Part }
import ./origin { Judgment, Stage }
import ./rises { keeps_status }
import ./rules
import ./sheets { LineEntry, PartEntry, PriceRise, StageEntry, SupplierChange, Worksheet }
import ./switches { Switch }
import ./terms { Agreement }

// ## The verdict

// The product is the bill's last assembly, and it only has an origin if it qualifies.
pub spec fn has_verdict(sheet: Worksheet, bill: Bill, judgment: Judgment) -> Bool {
  product = bill.assemblies[bill.assemblies.size - 1]
  sheet.qualifies == (judgment.stages.last() is some(stage) and stage.verdict is :qualifies)
    and if sheet.qualifies { sheet.origin == some(product.made_in) } else { sheet.origin is none }
}

// ## Parts

pub spec fn has_parts(sheet: Worksheet, bill: Bill, judgment: Judgment) -> Bool {
  sheet.parts.size == bill.parts.size
    and sheet.parts.size == judgment.parts.size
    and every at, entry in sheet.parts { is_part(entry, bill.parts[at], judgment.parts[at]) }
}

pub spec fn is_part(entry: PartEntry, part: Part, value: Value) -> Bool {
  entry.part == part.code
    and entry.supplier == part.supplier
    and entry.value == value
    and if rules.declaration_of(part) is some(declared) {
      entry.declared_origin == some(declared.origin)
    } else {
      entry.declared_origin is none
    }
}

// ## Stages

pub spec fn has_stages(
  sheet: Worksheet,
  agreement: Agreement,
  bill: Bill,
  judgment: Judgment,
) -> Bool {
  sheet.stages.size == bill.assemblies.size
    and sheet.stages.size == judgment.stages.size
    and every at, entry in sheet.stages {
      is_assembly(entry, agreement, bill.assemblies[at])
        and is_stage(entry, judgment.stages[at])
        and are_lines(entry.lines, bill.assemblies[at].lines, bill, judgment)
    }
}

pub spec fn is_assembly(entry: StageEntry, agreement: Agreement, assembly: Assembly) -> Bool {
  entry.assembly == assembly.code
    and entry.made_in == assembly.made_in
    and entry.tariff_code == assembly.tariff_code
    and entry.own_value.total == assembly.own_value
    and if agreement.countries.has(assembly.made_in) {
      entry.own_value.foreign == 0
    } else {
      entry.own_value.local == 0
    }
}

// The percentage has two places, and is rounded down.
pub spec fn is_stage(entry: StageEntry, stage: Stage) -> Bool {
  percent = entry.local_percent.units
  total = stage.value.total.units
  entry.value == stage.value
    and entry.undeclared == stage.value.undeclared
    and entry.threshold == stage.threshold
    and entry.verdict == stage.verdict
    and entry.carried == stage.carried
    and percent * total <= stage.value.local.units * 100 * 100 < (percent + 1) * total
}

pub spec fn are_lines(entries: [LineEntry], lines: [Line], bill: Bill, judgment: Judgment) -> Bool {
  entries.size == lines.size
    and every at, entry in entries { is_line(entry, lines[at], bill, judgment) }
}

// A subassembly's line has what it carries up, which may be more local than its own value.
pub spec fn is_line(entry: LineEntry, line: Line, bill: Bill, judgment: Judgment) -> Bool {
  Line { component, quantity } = line
  entry.quantity == quantity
    and entry.value.total.units
      == quantity * rules.total_of(component, judgment.parts, judgment.stages)
    and entry.value.local.units
      == quantity * rules.local_of(component, judgment.parts, judgment.stages)
    and match component {
      :part(at) => entry.kind is :part and bill.parts.get(at)?.code == entry.code
      :subassembly(at) => entry.kind is :subassembly and bill.assemblies.get(at)?.code == entry.code
    }
}

// ## Price rises

// Each one that's shown is the least that would lose the status, and the smallest is first. A part
// is only left out if no higher cost that can be declared would lose it.
pub spec fn are_price_rises(
  entries: [PriceRise],
  agreement: Agreement,
  bill: Bill,
  values: [Value],
) -> Bool {
  every entry in entries {
    any at in 0..bill.parts.size { is_least_rise(entry, agreement, bill, values, at) }
  }
    and every at in 0..bill.parts.size {
      is_safe(agreement, bill, values, at)
        or any entry in entries { is_least_rise(entry, agreement, bill, values, at) }
    }
    and every at in 1..entries.size { entries[at - 1].rise <= entries[at].rise }
}

pub spec fn is_least_rise(
  entry: PriceRise,
  agreement: Agreement,
  bill: Bill,
  values: [Value],
  at: Int,
) -> Bool {
  bill.parts.get(at)?.code == entry.part
    and values.get(at)?.total == entry.cost
    and entry.rise >= 0
    and entry.cost.units + entry.rise.units <= max_cost.units
    and not keeps_status(agreement, bill.assemblies, values, at, entry.rise.units)
    and every less in 0..entry.rise.units {
      keeps_status(agreement, bill.assemblies, values, at, less)
    }
}

pub spec fn is_safe(agreement: Agreement, bill: Bill, values: [Value], at: Int) -> Bool {
  values.get(at) is some(value) and every rise in 0..=max_cost.units - value.total.units {
    keeps_status(agreement, bill.assemblies, values, at, rise)
  }
}

// ## Supplier changes

// Each one that's shown is a declaration that would gain the status, and every such one is shown.
pub spec fn are_supplier_changes(
  changes: [SupplierChange],
  agreement: Agreement,
  bill: Bill,
) -> Bool {
  every change in changes {
    any at, part in bill.parts {
      is_offer(change, part)
        and switches.gains(agreement, bill, Switch { part: at, supplier: change.supplier })
    }
  }
    and every at, part in bill.parts {
      every supplier, _ in part.declarations {
        if switches.gains(agreement, bill, Switch { part: at, supplier }) {
          any change in changes { change.supplier == supplier and is_offer(change, part) }
        }
      }
    }
}

pub spec fn is_offer(change: SupplierChange, part: Part) -> Bool {
  change.part == part.code
    and part.declarations.get(change.supplier) is some(declared)
    and change.origin == declared.origin
    and change.cost == declared.cost
}
