// The single supplier changes that would gain a product its status.
import ./amounts { Value }
import ./bills { Bill, Part, SupplierId }
import ./origin { Stage }
import ./rules
import ./terms { Agreement }

// The part is a position in the bill's list.
pub data Switch { part: Size, supplier: SupplierId }

// `values` are what the bill's parts count as today. Every declaration is tried, since a cheaper
// foreign part can gain the status, and a dearer local one can too.
pub fn that_qualify(agreement: Agreement, bill: Bill, values: [Value]) -> List<Switch> {
  proved require rules.are_valued(agreement, bill.parts, values)
  claim every switch in result { is_offered(bill, switch) and gains(agreement, bill, switch) }
  claim every at, part in bill.parts {
    every supplier, _ in part.declarations {
      if gains(agreement, bill, Switch { part: at, supplier }) {
        result.has(Switch { part: at, supplier })
      }
    }
  }

  offered(bill).filter(switch => qualifies_after(agreement, bill, values, switch))
}

spec fn is_offered(bill: Bill, switch: Switch) -> Bool {
  switch.part < bill.parts.size and bill.parts[switch.part].declarations.has(switch.supplier)
}

fn offered(bill: Bill) -> List<Switch> {
  claim every switch in result { is_offered(bill, switch) }
  claim every at, part in bill.parts {
    every supplier, _ in part.declarations { result.has(Switch { part: at, supplier }) }
  }

  var switches = List<Switch>()
  for at, part in bill.parts {
    for supplier, _ in part.declarations { switches.push(Switch { part: at, supplier }) }
  }

  switches
}

fn qualifies_after(agreement: Agreement, bill: Bill, values: [Value], switch: Switch) -> Bool {
  claim if rules.are_valued(agreement, bill.parts, values) {
    result == gains(agreement, bill, switch)
  }

  switched = Part { ..bill.parts[switch.part], supplier: switch.supplier }
  var changed = copy values
  changed[switch.part] = origin.part_value(agreement, switched)
  stages = origin.judge_stages(agreement, bill.assemblies, changed)
  prove if rules.are_valued(agreement, bill.parts, values) {
    gains(agreement, bill, switch) == rules.last_qualifies(stages)
  } by {
    rules.judgment_settles(agreement, parts_after(bill, switch), bill.assemblies, changed, stages)
  }

  origin.product_qualifies(stages)
}

// Whether the rules have the same bill qualify, with just that part's supplier changed.
pub spec fn gains(agreement: Agreement, bill: Bill, switch: Switch) -> Bool {
  rules.would_qualify(agreement, parts_after(bill, switch), bill.assemblies)
}

spec fn parts_after(bill: Bill, switch: Switch) -> [Part] {
  part = bill.parts.get(switch.part) else return bill.parts
  bill.parts.with_item_at(switch.part, Part { ..part, supplier: switch.supplier })
}
