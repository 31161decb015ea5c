import ./geometry { Pose }
import ./sea { Swell }

const barge_deck = Deck { left: -5.0, right: 5.0, height: 6.0 }

fn loose(x: F64) -> Crate { Crate { name: "at {x}", tonnes: 2, x, size: 1.0 } }
fn lashed(x: F64) -> Crate { Crate { ..loose(x), lashed: true } }

// Holds the deck at one tilt, in degrees down to the right.
fn Cargo.tilt(edit self, degrees: F64, steps: Int = 600) {
  ship = Movement { pose: Pose { origin: point(0.0, -3.0), angle: -degrees.to_radians() } }
  calm = Sea(Swell { height: 0.0, period: 8.0 })
  for _ in 0..steps { @step(ship, calm, 0.0) }
}

// Returns the centimetre at which each crate stands, or none for a lost one.
fn Cargo.positions(self) -> List<Int?> {
  @items.map(item => if item.place is :on_deck(x, _) { (x * 100.0).round().to_int() } else { none })
}

test "crates have to stand on the deck, and apart" {
  expect Cargo([loose(4.6)], barge_deck, 2.0) fails StowingProblem.off_deck("at 4.6")
  expect Cargo([loose(0.9), lashed(0.0)], barge_deck, 2.0) fails StowingProblem.overlap(
    "at 0",
    "at 0.9",
  )
  expect Cargo([loose(4.5), lashed(3.5)], barge_deck, 2.0).positions() == [350, 450]
}

test "nothing moves on a deck that's tilted too little" {
  var cargo = Cargo([loose(-2.0), loose(1.0)], barge_deck, 2.0)
  cargo.tilt(each(-14.9, 14.9))
  expect cargo.positions() == [-200, 100]
}

test "a strong rail stops a row of crates, however long a heavy one leans on it" {
  sign = each(-1.0, 1.0)
  var cargo =
    Cargo([Crate { ..loose(3.0 * sign), tonnes: 900 }, loose(4.2 * sign)], barge_deck, 2.0)
  cargo.tilt(20.0 * sign, steps: 6000)
  expect cargo.positions() == if sign > 0.0 { [350, 450] } else { [-450, -350] }
  expect cargo.broken_rails == []
}

test "a fast crate breaks the rail and is lost, but lashed cargo holds back the one behind it" {
  var cargo = Cargo([loose(-4.0), lashed(-1.0), loose(0.0)], barge_deck, 2.0)
  cargo.tilt(25.0)
  expect cargo.positions() == [-200, -100, none]
  expect cargo.broken_rails == [:right]
  expect (cargo.aboard_count(), cargo.overboard_count()) == (2, 1)
}

test "once its lashing has parted, a crate slides and is knocked along like any other" {
  stubborn = Crate { ..loose(0.0), slips_at: each(15.0, 60.0) }
  var parted =
    Cargo([loose(-4.0), Crate { ..stubborn, lashed: true }, lashed(4.0)], barge_deck, 2.0)
  var never_lashed = Cargo([loose(-4.0), stubborn, lashed(4.0)], barge_deck, 2.0)
  parted.part_lashing("at 0")
  parted.tilt(25.0)
  never_lashed.tilt(25.0)
  expect parted.items.map(item => item.place) == never_lashed.items.map(item => item.place)
  expect parted.positions()[1] != 0 and parted.positions()[2] == 400
}

test "a sliding crate that's secured stops dead, holds back another, and stays through a capsize" {
  var cargo =
    Cargo([Crate { ..loose(-4.0), tonnes: 900 }, loose(-2.0), loose(0.0)], barge_deck, 2.0)
  cargo.tilt(25.0, steps: 120)
  :on_deck(x, speed) = cargo.items[1].place else panic("it hasn't reached the rail")
  expect speed > 2.0

  cargo.secure("at -2")
  expect cargo.items.map(item => item.is_lashed()) == [false, true, false]
  expect cargo.items[1].place == :on_deck(x, 0.0)
  cargo.tilt(25.0)

  // It had gained 2.24 m/s in its one second, which in whole steps is 113 cm.
  expect cargo.positions() == [-187, -87, none]
  cargo.tilt(180.0)
  expect cargo.items[1].place == :on_deck(x, 0.0) and cargo.aboard_count() == 1
}

test "a crate can be secured until its middle passes the edge, and then it stays lost" {
  var cargo = Cargo([loose(4.0)], barge_deck, 0.0), last_aboard = copy cargo
  while cargo.aboard_count() == 1 {
    last_aboard = copy cargo
    cargo.tilt(25.0, steps: 1)
  }

  last_aboard.secure("at 4")
  last_aboard.tilt(60.0)
  expect last_aboard.items[0].place is :on_deck(x, _) and 4.98 < x <= 5.0

  lost = copy cargo
  cargo.secure("at 4")
  expect cargo == lost
}

test "a rail gives way on a deck that's too steep" {
  var cargo = Cargo([loose(4.5)], barge_deck, 100.0)
  cargo.tilt(44.0)
  expect cargo.positions() == [450]
  cargo.tilt(46.0)
  expect cargo.positions() == [none]
}

test "a sliding crate knocks along one that wouldn't have slipped" {
  var cargo = Cargo([loose(-4.0), Crate { ..loose(0.0), slips_at: 60.0 }], barge_deck, 2.0)
  cargo.tilt(25.0)

  // They meet at 3.67 m/s, go on together at half of that, and lose 2.97 m/s in each second.
  // That takes 57 cm. The front one moves after its step of friction, 0.068 m/s slower for 0.62 s.
  expect cargo.positions()[1] == 57 - 4
}

test "two light crates side by side don't stop a heavy one that runs into them, or leans on them" {
  lead = Crate { ..loose(each(-4.0, 0.0)), tonnes: 20, slips_at: 2.0 }
  tea = Crate { ..loose(1.0), tonnes: 0.01, slips_at: 40.0 }
  var cargo = Cargo([lead, tea, Crate { ..tea, x: 2.0 }], barge_deck, 100.0)
  cargo.tilt(20.0)
  expect cargo.positions() == [250, 350, 450]
}

test "a blow goes through a row of crates to the rail" {
  lead = Crate { ..loose(-4.0), tonnes: 20, slips_at: 2.0 }
  var cargo = Cargo([lead, loose(3.5), loose(4.5)], barge_deck, 3.0)
  cargo.tilt(20.0)
  expect cargo.broken_rails == [:right]
}

test "a ship that's upside down keeps only what's lashed, and only that weighs on it" {
  fixed = [Part.block(98, point(0.0, 1.5), 1.0, 1.0)]
  var cargo = Cargo([loose(-3.0), lashed(1.0), loose(4.0)], barge_deck, 2.0)
  expect cargo.loading(fixed).kilograms == 104_000

  cargo.tilt(180.0, steps: 1)
  expect cargo.positions() == [none, 100, none]
  expect cargo.loading(fixed) == Cargo([lashed(1.0)], barge_deck, 2.0).loading(fixed)
  expect (cargo.loading(fixed).center - point(0.02, 1.6)).length() < 1e-12
}

test "a crate stops against a secured one, though the crate between them was lost" {
  var cargo = Cargo([lashed(-3.0), loose(0.0), loose(3.0)], barge_deck, 2.0)
  cargo.secure("at 3")
  cargo.tilt(180.0, steps: 1)
  cargo.part_lashing("at -3")
  cargo.tilt(25.0)
  expect cargo.positions() == [200, none, 300]
}

// A generated crate. Each test uses the fields that it needs.
type Stowed { tonnes: mass.Tonnes, slips_at: u8, size: u8, is_lashed: Bool, has_gap: Bool }

// Returns it as a loose cube of one metre, which slips at fewer degrees than `slips_below`.
fn Stowed.loose_at(self, x: F64, slips_below: u8) -> Crate {
  Crate { ..loose(x), tonnes: @tonnes, slips_at: F64(@slips_at % slips_below) }
}

// Stows a row of loose crates inward from this side's rail.
fn row_from_the_rail(row: [Stowed], side: Side, gap: F64, slips_below: u8) -> List<Crate> {
  var crates = List<Crate>(), x = 5.5
  for stowed in row {
    x -= if stowed.has_gap { 1.0 + gap } else { 1.0 }
    crates.push(stowed.loose_at(side.sign * x, slips_below))
  }

  crates
}

fn Cargo.expect_crates_in_order(self) {
  var taken_to = -F64.infinity()
  for item in @items {
    :on_deck(x, _) = item.place else continue
    expect x - item.crate.size / 2.0 >= taken_to - 1e-9
    taken_to = x + item.crate.size / 2.0
  }
}

test "crates never pass through each other, or through a whole rail" (
  row: [Stowed?; 6],
  tilts: [i8; 8],
  rail_holds: u8,
) {
  var crates = List<Crate>()
  for index, place in row {
    stowed = place else continue
    crate = stowed.loose_at(F64(index) * 1.5 - 4.0, slips_below: 30)
    crates.push(Crate { ..crate, lashed: stowed.is_lashed })
  }

  var cargo = Cargo(crates, barge_deck, F64(rail_holds % 10))
  for tilt in tilts {
    for _ in 0..30 {
      cargo.tilt(F64(tilt) / 2.0, steps: 5)
      cargo.expect_crates_in_order()
      aboard = cargo.positions().filter_map(x => x)
      expect aboard.all(x => x >= if cargo.broken_rails.has(:left) { -500 } else { -450 })
      expect aboard.all(x => x <= if cargo.broken_rails.has(:right) { 500 } else { 450 })
    }
  }
}

// What may happen on deck. A number picks a crate, or is a tilt in half degrees.
type Turn = heel(i8) | capsize | part(u8) | secure(u8)

test "crates on deck never overlap or pass each other, whichever others have been lost" (
  row: [Stowed; 6],
  turns: [Turn; 12],
  rail_holds: u8,
) {
  crates = List.filled_by(6, index => Crate {
    ..row[index].loose_at(F64(index) * 1.5 - 4.0, slips_below: 30),
    name: "{index}",
    size: F64(15 - row[index].size % 15) / 10.0,
    lashed: row[index].is_lashed,
  })

  var cargo = Cargo(crates, barge_deck, F64(rail_holds % 10))
  for turn in turns {
    match turn {
      :heel(tilt) => for _ in 0..150 {
        cargo.tilt(F64(tilt) / 2.0, steps: 1)
        cargo.expect_crates_in_order()
      }
      :capsize => cargo.tilt(180.0, steps: 1)
      :part(which) => cargo.part_lashing("{which % 6}")
      :secure(which) => cargo.secure("{which % 6}")
    }
  }
}

test "crates slide and knock each other just as if the lost ones had never been there" (
  row: [Stowed; 3],
  gone: [Bool; 4],
  side: Side,
) {
  // Those that stay are lashed through the capsize, and the one furthest downhill for good.
  var kept: List<Crate> = [lashed(4.5 * side.sign)], lost = List<Crate>()
  for index, stowed in row {
    x = side.sign * (F64(index) * 2.0 - 3.5)
    kept.push(Crate { ..stowed.loose_at(x, slips_below: 60), lashed: true })
  }

  for index, is_gone in gone {
    if is_gone { lost.push(loose(side.sign * (F64(index) * 2.0 - 4.5))) }
  }

  decks = [kept + lost, kept][..].map(crates => {
    var cargo = Cargo(crates, barge_deck, 2.0)
    cargo.tilt(180.0, steps: 1)
    for crate in kept[1..] { cargo.part_lashing(crate.name) }
    cargo.tilt(30.0 * side.sign)
    cargo.items.filter(item => item.is_aboard())
  })

  expect decks[0] == decks[1] and decks[0].size == 4
}

test "away from rails and lashings, only friction holds the cargo back" (
  row: [Stowed; 4],
  side: Side,
) {
  var crates = List<Crate>(), x = 0.0
  for stowed in row {
    x += if stowed.has_gap { 1.1 } else { 1.0 }
    crates.push(stowed.loose_at(x, slips_below: 60))
  }

  var cargo = Cargo(crates, Deck { ..barge_deck, left: -50.0, right: 50.0 }, 2.0)
  cargo.tilt(30.0 * side.sign, steps: 240)

  // By Newton's law, their common center goes at least this far, however they bump each other.
  tilt = 30.0.to_radians()
  kilograms = crates.sum(crate => F64(crate.tonnes.units))
  grip = crates.sum(crate => F64(crate.tonnes.units) * crate.slips_at.to_radians().tan())
  least = 9.81 * (tilt.sin() - grip / kilograms * tilt.cos()) * 2.0 * 2.0 / 2.0
  moved = cargo.items.sum(item => {
    :on_deck(now, _) = item.place else panic("the deck is too wide to leave")
    F64(item.crate.tonnes.units) * side.sign * (now - item.crate.x)
  })

  // A crate may wait a step for each one ahead of it, which at 10 m/s is 8 cm. One that's pushed
  // moves after its step of friction, so it's up to 0.095 m/s slower for the 2 s.
  expect moved / kilograms >= least - 3.0 * 0.082 - 0.095 * 2.0
  expect 0.0 <= moved / kilograms <= 9.81 * tilt.sin() * 2.0 * 2.0 / 2.0 + 0.082
}

test "a row goes through a broken rail just as if there had never been one" (
  row: [Stowed; 4],
  side: Side,
) {
  crates = row_from_the_rail(row, side, gap: 0.5, slips_below: 20)

  // If this rail were whole, it would stop any blow.
  var cargo = Cargo { ..Cargo(crates, barge_deck, 100.0), broken_rails: [side] }
  var unfenced = Cargo(crates, Deck { ..barge_deck, left: -50.0, right: 50.0 }, 100.0)
  while cargo.overboard_count() == 0 {
    expect cargo.items == unfenced.items
    cargo.tilt(25.0 * side.sign, steps: 1)
    unfenced.tilt(25.0 * side.sign, steps: 1)
  }

  cargo.tilt(25.0 * side.sign)
  expect cargo.aboard_count() == 0
}

test "a row that has hardly any room to slide never gathers the speed to break a rail" (
  row: [Stowed; 4],
  side: Side,
) {
  crates = row_from_the_rail(row, side, gap: 0.02, slips_below: 81)

  // With no friction at all, 8 cm at this tilt gives 1 m/s.
  var cargo = Cargo(crates, barge_deck, 1.2)
  cargo.tilt(40.0 * side.sign)
  expect cargo.broken_rails == []
}

test "crates that are stowed hard against a rail or a lashing stay exactly where they were put" (
  sizes: [u8; 4],
  has_lashing: Bool,
  side: Side,
) {
  // A scene gives decimals, such as these centimetres, which a float can only come near.
  var crates = List<Crate>(), reached = 500
  for index, drawn in sizes {
    half = 5 + Int(drawn % 100)
    x = side.sign * F64(reached - half) / 100.0
    crates.push(Crate { ..loose(x), size: F64(half) / 50.0, lashed: has_lashing and index == 0 })
    reached -= 2 * half
  }

  stowed = Cargo(crates, barge_deck, 2.0)
  var cargo = copy stowed
  cargo.tilt(20.0 * side.sign, steps: 10)
  expect cargo == stowed
}

test "a light crate that leans on a heavy one doesn't start it before its angle" {
  sign = each(-1.0, 1.0)
  tea = Crate { ..loose(0.0), tonnes: 0.01, slips_at: 2.0 }
  var cargo = Cargo([tea, Crate { ..loose(sign), tonnes: 20, slips_at: 20.0 }], barge_deck, 2.0)
  stowed = cargo.positions()
  cargo.tilt(19.9 * sign)
  expect cargo.positions() == stowed
}

test "after a whole turn, a level deck is level again" {
  var cargo = Cargo([loose(1.0)], barge_deck, 2.0)
  cargo.tilt(each(-360.0, 360.0))
  expect cargo.positions() == [100]
}

test "a crate leaves from the deck's edge, at the speed it had, and tips outward" {
  side = each(Side.all)
  var cargo = Cargo([loose(4.0 * side.sign)], barge_deck, 0.0), speed = 0.0
  while cargo.items[0].place is :on_deck(_, now) {
    speed = now
    cargo.tilt(25.0 * side.sign, steps: 1)
  }

  :overboard(falling) = cargo.items[0].place else panic("it has left the deck")
  ship = Pose { origin: point(0.0, -3.0), angle: -side.sign * 25.0.to_radians() }
  expect (falling.pose.origin - ship.place(point(5.0 * side.sign, 6.5))).length() < 0.02
  expect (falling.velocity - geometry.rotate(point(speed, 0.0), ship.angle)).length() < 0.02
  expect falling.pose.angle == ship.angle and falling.spin * side.sign < 0.0
}
