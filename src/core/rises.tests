import ./bills { Bill }
import ./samples { card, declared, made, one_part, one_subassembly, pact }

fn rises(agreement: Agreement, bill: Bill) -> List<Yen?> {
  values = origin.judge(agreement, bill).parts
  List.filled_by(values.size, part => least_that_loses(agreement, bill.assemblies, values, part))
}

test "a rise inside a subassembly loses the status when the subassembly stops qualifying" {
  // The package is at 50 in 100, and the card at 100 in 200.
  bill = card(die: 50, controller: 50, shell: 100)
  expect rises(pact(40, rolls_up: true), bill) == [none, 25.0001, 50.0001]
}

test "a product can outlast its subassembly's status" {
  var bill = card(die: 50, controller: 50, shell: 10)
  bill.assemblies[1].own_value = 30

  // The package stops qualifying past a rise of 25, but the card has enough value of its own.
  expect rises(pact(40, rolls_up: each(true, false)), bill)[1] == 60.0001
}

test "the first rise that loses is found, though a larger one would regain the status" {
  // The local die is in a package that's made in Japan, and in a module that's made abroad.
  var bill = Bill {
    parts: [declared("JP", 10), declared("TW", 100)],
    assemblies: [
      made("JP", 0, [one_part(0), one_part(1)]),
      made("CN", 0, [one_part(0)]),
      made("JP", 160, [one_subassembly(0), one_subassembly(1)]),
    ],
  }

  agreement = pact(60, rolls_up: true)
  expect rises(agreement, bill)[0] == 10.0001

  bill.parts[0] = declared("JP", 150)
  expect origin.product_qualifies(origin.judge(agreement, bill).stages)
}

test "no rise is shown that would take a part past the highest cost that can be declared" {
  var bill = card(die: 1, controller: 1, shell: 1)
  bill.assemblies[1].own_value = 99_999_999.9999
  expect rises(pact(50, rolls_up: false), bill)[2] == 99_999_999

  bill.assemblies[1].own_value = 100_000_000
  expect rises(pact(50, rolls_up: false), bill)[2] is none
}
