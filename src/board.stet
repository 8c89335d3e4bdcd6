// The routed board. Only this module can make or change one, so it alone keeps wires in tolerance.
import ./geometry { Coordinate, Extent, Micrometres, Millimetres, Position, distance, micrometres }

pub data Peg { x: Coordinate, y: Coordinate }

// The names of the pegs that a wire runs through, in order.
pub type Route = List<Text> where it.size >= 2, "needs at least two pegs"

pub data Wire { cut: Extent, tolerance: Extent, path: Route }

pub type Board { pub readonly pegs: Map<Text, Peg>, pub readonly wires: Map<Text, Wire> }
  // Every wire runs through pegs that exist, and is within its cut tolerance.
  claim every _, wire in @wires { fits(wire, @pegs) }

// With no tolerance, the wire keeps the one that it has.
pub data Recut { cut: Extent, tolerance: Extent? = none }

pub data Change { path: Route? = none, recut: Recut? = none }

// What one notice asks for each wire that it names, in the order that they're first named.
pub type Changes = Map<Text, Change>

// Why a wire doesn't fit.
pub data Fault { wire: Text, reason: Reason }

pub type Reason =
  | unknown_wire
  | unknown_peg(Text)
  | too_short(length: Micrometres, limit: Millimetres)
  | too_long(length: Micrometres, limit: Millimetres)

pub data Faults { all: List<Fault> }

// SPEC.md's rule, for the claims.
pub spec fn fits(wire: Wire, pegs: Map<Text, Peg>) -> Bool {
  (every name in wire.path { pegs.has(name) })
    and F64(wire.cut.units - wire.tolerance.units)
      <= sum_of_segments(wire.path, pegs)
      <= F64(wire.cut.units + wire.tolerance.units)
}

spec fn sum_of_segments(path: [Text], pegs: Map<Text, Peg>) -> Micrometres {
  if path.size < 2 { return 0.0 }
  from = pegs.get(path[path.size - 2]) else return 0.0
  to = pegs.get(path[path.size - 1]) else return 0.0
  across = F64(to.x.units) - F64(from.x.units)
  up = F64(to.y.units) - F64(from.y.units)
  sum_of_segments(path[..path.size - 1], pegs) + (across * across + up * up).sqrt()
}

// Whether a reason is true of the wire, with its own length and limit.
pub spec fn explains(reason: Reason, wire: Wire, pegs: Map<Text, Peg>) -> Bool {
  path = wire.path
  has_pegs = every name in path { pegs.has(name) }
  match reason {
    :unknown_wire => false
    :unknown_peg(name) => path.has(name) and not pegs.has(name)
    :too_short(length, limit) => has_pegs
      and identical(length, sum_of_segments(path, pegs))
      and limit.units == wire.cut.units - wire.tolerance.units
      and length < F64(limit.units)
    :too_long(length, limit) => has_pegs
      and identical(length, sum_of_segments(path, pegs))
      and limit.units == wire.cut.units + wire.tolerance.units
      and length > F64(limit.units)
  }
}

fn Peg.position(self) -> Position { Position { x: micrometres(@x), y: micrometres(@y) } }

pub fn Wire.shortest(self) -> Millimetres { @cut - @tolerance }

pub fn Wire.longest(self) -> Millimetres { @cut + @tolerance }

pub fn path_length(path: Route, pegs: Map<Text, Peg>) -> Micrometres {
  require every name in path { pegs.has(name) }
  claim identical(result, sum_of_segments(path, pegs)), result >= 0

  var length = 0.0
  for at in 1..path.size {
    invariant identical(length, sum_of_segments(path[..at], pegs)), length >= 0

    length += distance(pegs[path[at - 1]].position(), pegs[path[at]].position())
  }

  length
}

// Returns why the wire doesn't fit, or none if it does.
fn Wire.misfit(self, pegs: Map<Text, Peg>) -> Reason? {
  claim (result is none) == fits(self, pegs)
  claim if result is some(reason) { explains(reason, self, pegs) }

  if @path.first_where(name => not pegs.has(name)) is some(name) { return :unknown_peg(name) }
  length = path_length(@path, pegs)
  if length < micrometres(@shortest()) { return :too_short(length, @shortest()) }
  if length <= micrometres(@longest()) { none } else { :too_long(length, @longest()) }
}

pub fn Board.new(take pegs: Map<Text, Peg>, take wires: Map<Text, Wire>) -> Board {
  claim succeeds == every _, wire in old wires { fits(wire, old pegs) }
  claim if succeeds {
    identical(result.pegs, old pegs) and identical(result.wires, old wires)
  }

  // A board that's refused has just its bad wires named, each with a true reason.
  claim if fails Faults { all } {
    (every fault in all {
      (old wires).get(fault.wire) is some(wire) and explains(fault.reason, wire, old pegs)
    })
      and every name, wire in old wires {
        fits(wire, old pegs) != any fault in all { fault.wire == name }
      }
  }

  var faults = List<Fault>()
  for name, wire in wires {
    invariant every other, done in wires {
      _rest.has(other) or fits(done, pegs) or any fault in faults { fault.wire == other }
    }

    invariant every fault in faults {
      wires.get(fault.wire) is some(bad)
        and not fits(bad, pegs)
        and explains(fault.reason, bad, pegs)
    }

    if wire.misfit(pegs) is some(reason) { faults.push(Fault { wire: name, reason }) }
  }

  if not faults.is_empty() { fail Faults { all: faults } }
  Board { pegs, wires }
}

// What a change has to make of a wire, for the claims.
pub spec fn changed(wire: Wire, change: Change) -> Wire {
  rerouted = if change.path is some(path) { Wire { ..wire, path } } else { wire }
  match change.recut {
    none => rerouted
    some(Recut { cut, tolerance: none }) => Wire { ..rerouted, cut }
    some(Recut { cut, tolerance: some(tolerance) }) => Wire { ..rerouted, cut, tolerance }
  }
}

pub fn Wire.after(self, change: Change) -> Wire {
  claim result == changed(self, change)

  Wire {
    cut: change.recut?.cut else @cut,
    tolerance: change.recut?.tolerance else @tolerance,
    path: change.path else @path,
  }
}

pub spec fn Board.allows(self, name: Text, change: Change) -> Bool {
  @wires.get(name) is some(wire) and fits(changed(wire, change), @pegs)
}

pub spec fn Board.allows_all(self, changes: Changes) -> Bool {
  every name, change in changes { @allows(name, change) }
}

pub spec fn Board.is_true_fault(self, fault: Fault, changes: Changes) -> Bool {
  change = changes.get(fault.wire) else return false
  wire = @wires.get(fault.wire) else return fault.reason is :unknown_wire
  not fits(changed(wire, change), @pegs) and explains(fault.reason, changed(wire, change), @pegs)
}

// Each wire that wouldn't fit after its change is listed once, with a true reason, and no other is.
pub spec fn Board.has_faults(self, faults: [Fault], changes: Changes) -> Bool {
  (every fault in faults { @is_true_fault(fault, changes) }) and every name, change in changes {
    faults.count(fault => fault.wire == name) == if @allows(name, change) { 0 } else { 1 }
  }
}

fn Board.faults(self, changes: Changes) -> List<Fault> {
  claim result.is_empty() == @allows_all(changes)
  claim @has_faults(result, changes)

  var faults = List<Fault>()
  for name, change in changes {
    invariant every fault in faults { @is_true_fault(fault, changes) }
    invariant every other, other_change in changes {
      faults.count(fault => fault.wire == other)
        == if _rest.has(other) or @allows(other, other_change) { 0 } else { 1 }
    }

    misfit = if @wires.get(name) is some(wire) {
      wire.after(change).misfit(@pegs)
    } else {
      :unknown_wire
    }

    if misfit is some(reason) { faults.push(Fault { wire: name, reason }) }
  }

  faults
}

// Whether this is `before` with all of these changes made, and no others.
pub spec fn Board.is_changed(self, before: Board, changes: Changes) -> Bool {
  identical(@pegs, before.pegs) and @wires.keys() == before.wires.keys() and every name: Text {
    if changes.get(name) is some(change) {
      before.wires.get(name) is some(wire) and @wires.get(name) == changed(wire, change)
    } else {
      @wires.get(name) == before.wires.get(name)
    }
  }
}

// Makes all of the changes or none. Returns a fault for each wire that wouldn't fit afterwards.
pub fn Board.apply(edit self, changes: Changes) -> List<Fault> {
  // A notice is accepted exactly when all its wires fit, and each one that doesn't is named.
  claim result.is_empty() == (old self).allows_all(changes)
  claim (old self).has_faults(result, changes)

  // A rejected notice leaves the board exactly as it was.
  claim result.is_empty() or identical(self, old self)

  // An accepted one is applied in full, and changes only what it asks to.
  claim if result.is_empty() { @is_changed(old self, changes) }

  faults = @faults(changes)
  if faults.is_empty() {
    for name, change in changes {
      invariant identical(@pegs, old @pegs), @wires.keys() == (old @wires).keys()
      invariant every other: Text {
        if changes.get(other) is some(made) and not _rest.has(other) {
          (old @wires).get(other) is some(wire) and @wires.get(other) == changed(wire, made)
        } else {
          @wires.get(other) == (old @wires).get(other)
        }
      }

      @wires[name] = @wires[name].after(change)
    }
  }

  faults
}
