import /src/values { Cost, Country }
import ./bills { Declaration }
import ./samples { card, pact }

fn Bill.offer(edit self, part: Size, supplier: SupplierId, origin: Country, cost: Cost) {
  @parts[part].declarations[supplier] = Declaration { origin, cost }
}

test "a change counts if it tips a subassembly that then tips the product" {
  var bill = card(die: 39, controller: 61, shell: 100)
  bill.offer(0, 2, "KR", 41)       // A dearer local die.
  bill.offer(0, 3, "KR", 40)       // This one isn't dear enough.
  bill.offer(1, 2, "TW", 58.5)     // A cheaper foreign controller.
  bill.offer(1, 3, "TW", 58.5001)  // This one isn't cheap enough.
  bill.offer(2, 2, "JP", 1)        // A local shell, which leaves the card at 40 in 101.

  agreement = pact(40, rolls_up: true)
  expect that_qualify(agreement, bill, origin.judge(agreement, bill).parts)
    == [Switch { part: 0, supplier: 2 }, Switch { part: 1, supplier: 2 }]
}
