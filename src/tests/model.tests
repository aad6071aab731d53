// A slow, plain model of SPEC.md and NOTES.md, which calls none of the service's code. Its amounts
// are in ten-thousandths of a yen, and are tiny, so that ties are common and every rise can be
// tried.
import random { Rng }

pub data Offer { origin: Text, cost: Int }

// Each list has a place for each supplier, and `supplier` is one of those places. `withdrawn` has
// the cost of an offer that was withdrawn.
pub data Bought { estimate: Int, supplier: Int?, offers: List<Offer?>, withdrawn: List<Int?> }

// Each list has the quantity of every part or assembly, which is 0 if it isn't used.
pub data Made { made_in: Text, tariff_code: Text, own: Int, parts: List<Int>, inner: List<Int> }

pub data Pact {
  members: List<Text>,
  threshold: Int,
  chip_threshold: Int,  // For the tariff heading 8542.
  rolls_up: Bool,
  rolls_down: Bool,
  indirect: List<Text>,  // The codes of the parts that are local from anywhere.
}

// The first assembly is the product.
pub data World { pact: Pact, parts: List<Bought>, assemblies: List<Made> }

pub data Sum { local: Int, foreign: Int }

pub fn World.is_member(self, country: Str) -> Bool {
  @pact.members.any(member => member == country)
}

pub fn World.sum(self, assembly: Int) -> Sum {
  made = @assemblies[assembly]
  var pieces: List<Sum> = [@from(made.made_in, made.own)]
  for at, quantity in made.parts {
    for _ in 0..quantity { pieces.push(@bought(at)) }
  }

  for at, quantity in made.inner {
    for _ in 0..quantity { pieces.push(@passed_up(at)) }
  }

  Sum { local: pieces.sum(piece => piece.local), foreign: pieces.sum(piece => piece.foreign) }
}

pub fn World.from(self, country: Str, amount: Int) -> Sum {
  if @is_member(country) {
    Sum { local: amount, foreign: 0 }
  } else {
    Sum { local: 0, foreign: amount }
  }
}

pub fn World.bought(self, at: Int) -> Sum {
  offer = @parts[at].declared() else return Sum { local: 0, foreign: @parts[at].guess() }
  if @pact.indirect.has(names[at]) { return Sum { local: offer.cost, foreign: 0 } }
  @from(offer.origin, offer.cost)
}

pub fn Bought.declared(self) -> Offer? { @offers[try @supplier] }

// What the part is worth if it isn't declared.
fn Bought.guess(self) -> Int {
  if @supplier is some(place) and @withdrawn[place] is some(cost) and cost > @estimate {
    cost
  } else {
    @estimate
  }
}

// A supplier declares the part, or withdraws if it has no offer.
pub fn Bought.set_offer(edit self, place: Int, offer: Offer?) {
  if offer is not none {
    @withdrawn[place] = none
  } else if @offers[place] is some(last) {
    @withdrawn[place] = last.cost
  }

  @offers[place] = offer
}

pub fn World.passed_up(self, assembly: Int) -> Sum {
  sum = @sum(assembly)
  made_in = @assemblies[assembly].made_in
  total = sum.local + sum.foreign
  if not @is_member(made_in) { return Sum { local: 0, foreign: total } }
  passes = @passes(assembly, sum)
  if @pact.rolls_down and not passes { return Sum { local: 0, foreign: total } }
  if not (@pact.rolls_up and passes) { return sum }

  foreign = @undeclared(assembly)
  Sum { local: total - foreign, foreign }
}

// The value of all the undeclared parts in one piece, at any depth.
pub fn World.undeclared(self, assembly: Int) -> Int {
  var found = 0
  for at, quantity in @assemblies[assembly].parts {
    if @parts[at].declared() is none { found += quantity * @bought(at).foreign }
  }

  for at, quantity in @assemblies[assembly].inner {
    if quantity > 0 { found += quantity * @undeclared(at) }
  }

  found
}

pub fn World.qualifies(self, assembly: Int) -> Bool { @passes(assembly, @sum(assembly)) }

fn World.passes(self, assembly: Int, sum: Sum) -> Bool {
  percent = @percent_needed(assembly)
  @is_member(@assemblies[assembly].made_in) and sum.local * (100 - percent) >= sum.foreign * percent
}

pub fn World.percent_needed(self, assembly: Int) -> Int {
  if @assemblies[assembly].tariff_code.starts_with("8542") {
    @pact.chip_threshold
  } else {
    @pact.threshold
  }
}

pub fn World.is_in(self, assembly: Int, outer: Int) -> Bool {
  var found = assembly == outer
  for at, quantity in @assemblies[outer].inner {
    if quantity > 0 and @is_in(assembly, at) { found = true }
  }

  found
}

pub fn World.rise_that_loses(self, at: Int, most: Int) -> Int? {
  if not @qualifies(0) { return none }
  for rise in 1..=most {
    if not @outlasts(at, rise) { return rise }
  }

  none
}

// Whether the product qualifies once this part costs so much more.
pub fn World.outlasts(self, at: Int, rise: Int) -> Bool {
  var dearer = copy self
  edit part = dearer.parts[at]
  part.estimate += rise
  for edit place in part.offers {
    if edit place is some(offer) { offer.cost += rise }
  }

  part.withdrawn = part.withdrawn.map(kept => kept.map(cost => cost + rise))
  dearer.qualifies(0)
}

pub fn World.would_gain(self, at: Int, supplier: Int) -> Bool {
  var changed = copy self
  changed.parts[at].supplier = supplier
  @parts[at].offers[supplier] is not none and not @qualifies(0) and changed.qualifies(0)
}

// ## Drawing a world

pub const size = 4
pub const supplier_count = 2

// The codes of the parts, and of the assemblies. Neither their alphabetical order nor its reverse
// is the order of their depths.
pub const names: List<Text> = ["card", "package", "board", "stack"]

pub fn draw(edit rng: Rng) -> World {
  World {
    pact: draw_pact(edit rng),
    parts: List.filled_by(size, _ => draw_part(edit rng)),
    assemblies: List.filled_by(size, at => draw_assembly(edit rng, at)),
  }
}

// Most things are made in Japan, so it's usually a member. Each indirect part's code is also an
// assembly's, but for the flux, which names nothing.
pub fn draw_pact(edit rng: Rng) -> Pact {
  choices: List<List<Text>> = [["JP", "KR"], ["JP", "CN"], ["TW", "JP"], ["JP"], ["KR", "CN", "TW"]]
  Pact {
    members: choices[if rng.below(3) == 0 { 0 } else { rng.below(choices.size) }],
    threshold: 30 + 10 * rng.below(4),
    chip_threshold: 25 * (1 + rng.below(3)),
    rolls_up: rng.below(3) > 0,
    rolls_down: rng.below(3) == 0,
    indirect: if rng.below(2) == 0 {
      []
    } else {
      (names + ["flux"]).filter(_ => rng.below(3) == 0)
    },
  }
}

fn draw_part(edit rng: Rng) -> Bought {
  offers: List<Offer?> = List.filled_by(supplier_count, _ => {
    offer = Offer { origin: ["JP", "KR", "CN", "TW"][rng.below(4)], cost: 1 + rng.below(8) }
    if rng.below(5) > 0 { some(offer) } else { none }
  })

  supplier: Int? = if rng.below(8) > 0 { rng.below(supplier_count) } else { none }
  withdrawn: List<Int?> = offers.map(offer => {
    if offer is none and rng.below(3) > 0 { some(1 + rng.below(8)) } else { none }
  })

  Bought { estimate: 1 + rng.below(8), supplier, offers, withdrawn }
}

// An assembly only uses those after it, and always has a part.
fn draw_assembly(edit rng: Rng, at: Int) -> Made {
  Made {
    made_in: ["JP", "JP", "JP", "JP", "KR", "CN"][rng.below(6)],
    tariff_code: ["852351", "854232"][rng.below(2)],
    own: rng.below(4),
    parts: List.filled_by(size, part => if part == at { 1 } else { rng.below(2) * rng.below(3) }),
    inner: List.filled_by(size, inner => if inner > at { rng.below(3) } else { 0 }),
  }
}
