// All of a ship's crates: where each one is, how they meet each other and the rails, and what those
// that are still aboard weigh.
import math { pi }
import ./crate { Crate }
import ./deck { Deck }
import ./geometry { Side, point }
import ./mass { Loading, Part }
import ./motion { Movement, step_seconds }
import ./sea { Sea }

// The fastest blow from a crate that a rail can take.
pub type RailStrength = F64 where 0.0 <= it <= 100.0, "must be from 0 to 100 metres per second"

// Past this tilt, a rail can't hold a crate that leans on it.
const rail_tilt_limit = pi / 4.0

// Crates that are closer than this, in metres, are already touching.
const touching = 1e-9

// A crate that goes over the edge tips outward at this many radians per second.
const tumble = 1.5

pub type Place = on_deck(x: F64, speed: F64) | overboard(Movement)

pub type Item {
  pub readonly crate: Frozen<Crate>,
  pub readonly place: Place,
  pub readonly has_parted: Bool = false,  // whether the lashing that it was stowed with has
  pub readonly is_secured: Bool = false,  // whether the crew have lashed it down since
}
  // Until its lashing parts, lashed cargo is on deck, just where it was put.
  claim if @crate.lashed and not @has_parted { @place is :on_deck(x, _) and identical(x, @crate.x) }
  claim if @is_secured { @place is :on_deck(_, _) }

pub fn Item.is_lashed(self) -> Bool { @is_secured or (@crate.lashed and not @has_parted) }
pub fn Item.is_aboard(self) -> Bool { @place is :on_deck(_, _) }

pub type Cargo {
  pub readonly items: List<Item>,  // from left to right, an order that sliding can't change
  pub readonly broken_rails: List<Side> = [],
  deck: Deck,
  rail_holds: F64,
}
  claim every method { follows(old @items, @items) }

// Whether `later` has the same crates as `earlier`, and none that was lost has come back.
pub spec fn follows(earlier: [Item], later: [Item]) -> Bool {
  later.size == earlier.size and every i in 0..earlier.size {
    identical(later[i].crate, earlier[i].crate)
      and (earlier[i].place is :on_deck(_, _) or later[i].place is :overboard(_))
  }
}

// Whether both have the same crates, and the same ones of those are aboard.
pub spec fn same_aboard(one: [Item], other: [Item]) -> Bool {
  follows(one, other) and follows(other, one)
}

// Whether the same lashings have parted in both, and the same crates are secured on the same spots.
pub spec fn same_lashings(one: [Item], other: [Item]) -> Bool {
  one.size == other.size and every i in 0..one.size {
    one[i].has_parted == other[i].has_parted and is_secured_as_before(one[i], other[i])
  }
}

// Whether `later` is secured on the spot of the deck where `earlier` stood.
pub spec fn is_held(earlier: Item, later: Item) -> Bool {
  later.is_secured
    and earlier.place is :on_deck(x, _)
    and later.place is :on_deck(now, _)
    and identical(now, x)
}

// Whether a crate is still held if it was secured, and still isn't secured if it wasn't.
spec fn is_secured_as_before(earlier: Item, later: Item) -> Bool {
  if earlier.is_secured { is_held(earlier, later) } else { not later.is_secured }
}

// Whether a crate is held if it was called for while it was aboard, and is otherwise as before.
pub spec fn is_secured_if(is_called_for: Bool, earlier: Item, later: Item) -> Bool {
  if is_called_for and earlier.place is :on_deck(_, _) {
    is_held(earlier, later)
  } else {
    is_secured_as_before(earlier, later)
  }
}

pub type StowingProblem = off_deck(Text) | overlap(Text, Text)

pub fn Cargo.new(crates: [Crate], deck: Deck, rail_holds: RailStrength) -> Cargo {
  claim if succeeds {
    result.aboard_count() == crates.size and result.overboard_count() == 0
  }

  claim if succeeds {
    every item in result.items { not item.has_parted and not item.is_secured }
  }

  claim if succeeds {
    every crate in crates {
      any item in result.items { identical(item.crate, Frozen.of(crate)) }
    }
  }

  in_order = crates.sorted_by(crate => crate.x)
  for index, crate in in_order {
    if not deck.spans(crate.x - crate.size / 2.0, crate.x + crate.size / 2.0) {
      fail StowingProblem.off_deck(crate.name)
    }

    if index > 0 and gap(in_order[index - 1], in_order[index - 1].x, crate, crate.x) < -touching {
      fail StowingProblem.overlap(in_order[index - 1].name, crate.name)
    }
  }

  items = in_order.map(crate => Item { crate: Frozen.of(crate), place: :on_deck(crate.x, 0.0) })
  Cargo { items, deck, rail_holds }
}

fn gap(one: Crate, one_x: F64, other: Crate, other_x: F64) -> F64 {
  (other_x - one_x).abs() - (one.size + other.size) / 2.0
}

pub fn Cargo.aboard_count(self) -> Int { @items.count(item => item.place is :on_deck(_, _)) }
pub fn Cargo.overboard_count(self) -> Int { @items.count(item => item.place is :overboard(_)) }

pub proof fn every_crate_is_counted(cargo: Cargo) {
  claim cargo.aboard_count() + cargo.overboard_count() == cargo.items.size
}

// No crate comes back, so a loss always shows in the count.
pub proof fn a_loss_lowers_the_count(earlier: [Item], later: [Item]) {
  require follows(earlier, later)
  claim count_aboard(later) <= count_aboard(earlier)
  claim if count_aboard(later) == count_aboard(earlier) { same_aboard(earlier, later) }

  if earlier.size > 0 {
    a_loss_lowers_the_count(earlier[..earlier.size - 1], later[..later.size - 1])
  }
}

pub spec fn count_aboard(items: [Item]) -> Int { items.count(item => item.place is :on_deck(_, _)) }

// Returns what the hull has to hold up: its fixed parts, and the crates that are still aboard.
pub fn Cargo.loading(self, fixed: [Part]) -> Loading {
  require not fixed.is_empty()
  claim result.kilograms
    == fixed.sum(part => part.kilograms)
      + @items.sum(item => if item.place is :overboard(_) { 0 } else { item.crate.tonnes.units })

  Loading.of(fixed + @items.filter_map(item => item.part(@deck.height)))
}

fn Item.part(self, deck_height: F64) -> Part? {
  :on_deck(x, _) = @place else return none
  @crate.part_at(x, deck_height)
}

// Returns what the hull would hold up if the crates that are still aboard were where they were put.
pub fn Cargo.loading_as_stowed(self, fixed: [Part]) -> Loading {
  require not fixed.is_empty()

  Loading.of(fixed + @items.filter_map(item => item.part_as_stowed(@deck.height)))
}

fn Item.part_as_stowed(self, deck_height: F64) -> Part? {
  if @is_aboard() { @crate.part_at(@crate.x, deck_height) } else { none }
}

// A ship that has lost crates is loaded, in weight, balance and inertia, just like one that never
// had them.
pub proof fn lost_crates_leave_no_trace(after_losses: Cargo, without: Cargo, fixed: [Part]) {
  require not fixed.is_empty(), identical(after_losses.deck, without.deck)
  require identical(without.items, after_losses.items.filter(item => item.place is :on_deck(_, _)))
  claim identical(after_losses.loading(fixed), without.loading(fixed))
  claim identical(after_losses.loading_as_stowed(fixed), without.loading_as_stowed(fixed))
}

// Sets the crate with this name loose.
pub fn Cargo.part_lashing(edit self, name: Str) {
  claim same_aboard(old @items, @items)
  claim every i, item in @items {
    item.has_parted == ((old @items)[i].has_parted or item.crate.name == name)
  }

  claim every i, item in @items {
    item.is_secured == (old @items)[i].is_secured and identical(item.place, (old @items)[i].place)
  }

  @items =
    @items.map(item => Item { ..item, has_parted: item.has_parted or item.crate.name == name })
}

// Stops the crate with this name, and lashes it down where it stands. One that's lost stays lost.
pub fn Cargo.secure(edit self, name: Str) {
  claim same_aboard(old @items, @items)
  claim every i, item in @items {
    item.has_parted == (old @items)[i].has_parted
      and is_secured_if(item.crate.name == name, (old @items)[i], item)
  }

  claim every i, item in @items { item.is_secured or identical(item, (old @items)[i]) }

  @items = @items.map(item => if item.crate.name == name and item.place is :on_deck(x, _) {
    Item { ..item, place: :on_deck(x, 0.0), is_secured: true }
  } else {
    item
  })
}

// Moves every loose or lost crate by one step.
pub fn Cargo.step(edit self, ship: Movement, sea: Sea, time: F64) {
  claim same_lashings(old @items, @items)

  for index in 0..@items.size {
    crate = @items[index].crate
    if @items[index].is_lashed() { continue }
    place: Place = match @items[index].place {
      :on_deck(x, speed) => @slide(index, x, speed, ship)
      :overboard(adrift) => :overboard(crate.drifted(adrift, sea, time))
    }

    @items[index] = Item { ..@items[index], place }
  }
}

// Returns where a loose crate is after one step. It may knock others along, or break a rail.
fn Cargo.slide(edit self, index: Size, x: F64, old_speed: F64, ship: Movement) -> Place {
  claim same_lashings(old @items, @items)

  crate = copy @items[index].crate
  tilt = geometry.within_half_turn(ship.pose.angle)
  if tilt.abs() > pi / 2.0 { return :overboard(@launched(crate, x, old_speed, ship)) }

  speed = crate.next_speed(old_speed, tilt)
  if speed == 0.0 { return :on_deck(x, 0.0) }
  side = if speed < 0.0 { Side.left } else { Side.right }
  travel = speed.abs() * step_seconds

  if @next_ahead(index, x, side) is some((ahead, room)) and travel >= room {
    return :on_deck(moved_up(x, side, room), @shove(index, ahead, old_speed, speed, side, tilt))
  }

  to_edge = side.sign * (@deck.edge(side).x - x)
  to_rail = @room_to_rail(crate, x, side)
  if travel >= to_rail and not @broken_rails.has(side) {
    if @rail_can_take(speed, tilt) { return :on_deck(moved_up(x, side, to_rail), 0.0) }
    @broken_rails.push(side)
  }

  next_x = x + side.sign * travel
  if travel <= to_edge { return :on_deck(next_x, speed) }
  var falling = @launched(crate, next_x, speed, ship)
  falling.spin -= side.sign * tumble
  :overboard(falling)
}

// Returns where a crate stops against what's `room` ahead. Taking up a mere rounding error would
// count as a slide.
fn moved_up(x: F64, side: Side, room: F64) -> F64 {
  if room <= touching { x } else { x + side.sign * room }
}

// Returns the nearest crate toward this side that's still on deck, and the metres to it from `x`.
fn Cargo.next_ahead(self, index: Int, x: F64, side: Side) -> (Int, F64)? {
  var at = index
  loop {
    at += if side is :left { -1 } else { 1 }
    other = try @items.get(at)
    if other.place is :on_deck(other_x, _) {
      return (at, gap(@items[index].crate, x, other.crate, other_x))
    }
  }
}

fn Cargo.room_to_rail(self, crate: Crate, x: F64, side: Side) -> F64 {
  side.sign * (@deck.edge(side).x - x) - crate.size / 2.0
}

fn Cargo.rail_can_take(self, speed: F64, tilt: F64) -> Bool {
  speed.abs() <= @rail_holds and tilt.abs() <= rail_tilt_limit
}

// Returns a crate's speed after it meets the one `ahead`, toward this side. That one, and the row
// of crates that it would reach in this step, take up the blow together and go on at the same
// speed.
fn Cargo.shove(
  edit self,
  index: Size,
  ahead: Int,
  old_speed: F64,
  speed: F64,
  side: Side,
  tilt: F64,
) -> F64 {
  claim same_lashings(old @items, @items)

  var shared = speed, kilograms = @items[index].crate.tonnes.units
  var grip = @items[index].crate.spare_grip(tilt)
  var row = List<Int>(), at = ahead
  loop {
    crate = @items[at].crate
    :on_deck(x, own_speed) = @items[at].place else panic("only a crate on deck is hit")
    if (shared - own_speed) * side.sign <= 0.0 { break }

    // A crate that only leans on a row has to overcome the friction that holds it still.
    grip += crate.spare_grip(tilt)
    if old_speed == 0.0 and grip >= 0.0 { return 0.0 }

    row.push(at)
    kilograms += crate.tonnes.units
    shared += (own_speed - shared) * F64(crate.tonnes.units) / F64(kilograms)
    reach = side.sign * shared * step_seconds

    // The whole row has to stop at once, or a heavy crate would gather speed without moving.
    is_at_rail = @room_to_rail(crate, x, side) <= touching and not @broken_rails.has(side)
    if @items[at].is_lashed() or (is_at_rail and reach > 0.0 and @rail_can_take(shared, tilt)) {
      shared = 0.0
      break
    }

    (next, room) = @next_ahead(at, x, side) else break
    if room > reach { break }
    at = next
  }

  for hit in row { @set_speed(hit, shared) }

  shared
}

fn Cargo.set_speed(edit self, index: Int, speed: F64) {
  :on_deck(x, _) = @items[index].place else panic("only a crate on deck is hit")
  @items[index] = Item { ..@items[index], place: :on_deck(x, speed) }
}

// Returns a crate's own movement, as it leaves the deck.
fn Cargo.launched(self, crate: Crate, x: F64, speed: F64, ship: Movement) -> Movement {
  var free = ship.about(crate.part_at(x, @deck.height).center)
  free.velocity += geometry.rotate(point(speed, 0.0), ship.pose.angle)
  free
}
