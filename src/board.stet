// The routed board. Only this module can make or change one, so it alone keeps wires in tolerance.
import ./geometry { Coordinate, Extent, Micrometres, Millimetres, Position, distance, micrometres }

pub data Peg { x: Coordinate, y: Coordinate }

// The names of the pegs that a wire runs through, in order.
pub type Route = List<Text> where it.size >= 2, "needs at least two pegs"

pub data Wire { cut: Extent, tolerance: Extent, path: Route }

pub type Board { pub readonly pegs: Map<Text, Peg>, pub readonly wires: Map<Text, Wire> }
  // Every wire runs through pegs that exist, and is within its cut tolerance.
  claim every _, wire in @wires { fits(wire, wire.path, @pegs) }

// What one notice asks for: a new path for each wire that it names.
pub type Reroutes = Map<Text, Route>

// Why a wire can't take a path.
pub data Fault { wire: Text, reason: Reason }

pub type Reason =
  | unknown_wire
  | unknown_peg(Text)
  | too_short(length: Micrometres, limit: Millimetres)
  | too_long(length: Micrometres, limit: Millimetres)

pub data Faults { all: List<Fault> }

// SPEC.md's rule, for the claims.
pub spec fn fits(wire: Wire, path: [Text], pegs: Map<Text, Peg>) -> Bool {
  (every name in path { pegs.has(name) })
    and F64(wire.cut.units - wire.tolerance.units)
      <= sum_of_segments(path, pegs)
      <= F64(wire.cut.units + wire.tolerance.units)
}

spec fn sum_of_segments(path: [Text], pegs: Map<Text, Peg>) -> Micrometres {
  if path.size < 2 { return 0.0 }
  from = pegs.get(path[path.size - 2]) else return 0.0
  to = pegs.get(path[path.size - 1]) else return 0.0
  across = F64(to.x.units) - F64(from.x.units)
  up = F64(to.y.units) - F64(from.y.units)
  sum_of_segments(path[..path.size - 1], pegs) + (across * across + up * up).sqrt()
}

// Whether a reason is true of the wire on this path, with its own length and limit.
pub spec fn explains(reason: Reason, wire: Wire, path: [Text], pegs: Map<Text, Peg>) -> Bool {
  has_pegs = every name in path { pegs.has(name) }
  match reason {
    :unknown_wire => false
    :unknown_peg(name) => path.has(name) and not pegs.has(name)
    :too_short(length, limit) => has_pegs
      and identical(length, sum_of_segments(path, pegs))
      and limit.units == wire.cut.units - wire.tolerance.units
      and length < F64(limit.units)
    :too_long(length, limit) => has_pegs
      and identical(length, sum_of_segments(path, pegs))
      and limit.units == wire.cut.units + wire.tolerance.units
      and length > F64(limit.units)
  }
}

fn Peg.position(self) -> Position { Position { x: micrometres(@x), y: micrometres(@y) } }

pub fn Wire.shortest(self) -> Millimetres { @cut - @tolerance }

pub fn Wire.longest(self) -> Millimetres { @cut + @tolerance }

pub fn path_length(path: Route, pegs: Map<Text, Peg>) -> Micrometres {
  require every name in path { pegs.has(name) }
  claim identical(result, sum_of_segments(path, pegs)), result >= 0

  var length = 0.0
  for at in 1..path.size {
    invariant identical(length, sum_of_segments(path[..at], pegs)), length >= 0

    length += distance(pegs[path[at - 1]].position(), pegs[path[at]].position())
  }

  length
}

// Returns why the wire can't take this path, or none if it can.
fn Wire.misfit(self, path: Route, pegs: Map<Text, Peg>) -> Reason? {
  claim (result is none) == fits(self, path, pegs)
  claim if result is some(reason) { explains(reason, self, path, pegs) }

  if path.first_where(name => not pegs.has(name)) is some(name) { return :unknown_peg(name) }
  length = path_length(path, pegs)
  if length < micrometres(@shortest()) { return :too_short(length, @shortest()) }
  if length <= micrometres(@longest()) { none } else { :too_long(length, @longest()) }
}

pub fn Board.new(take pegs: Map<Text, Peg>, take wires: Map<Text, Wire>) -> Board {
  claim succeeds == every _, wire in old wires { fits(wire, wire.path, old pegs) }
  claim if succeeds {
    identical(result.pegs, old pegs) and identical(result.wires, old wires)
  }

  // A board that's refused has just its bad wires named, each with a true reason.
  claim if fails Faults { all } {
    (every fault in all {
      (old wires).get(fault.wire) is some(wire)
        and explains(fault.reason, wire, wire.path, old pegs)
    })
      and every name, wire in old wires {
        fits(wire, wire.path, old pegs) != any fault in all { fault.wire == name }
      }
  }

  var faults = List<Fault>()
  for name, wire in wires {
    invariant every other, done in wires {
      _rest.has(other) or fits(done, done.path, pegs) or any fault in faults { fault.wire == other }
    }

    invariant every fault in faults {
      wires.get(fault.wire) is some(bad)
        and not fits(bad, bad.path, pegs)
        and explains(fault.reason, bad, bad.path, pegs)
    }

    if wire.misfit(wire.path, pegs) is some(reason) { faults.push(Fault { wire: name, reason }) }
  }

  if not faults.is_empty() { fail Faults { all: faults } }
  Board { pegs, wires }
}

pub spec fn Board.allows(self, name: Text, path: [Text]) -> Bool {
  @wires.get(name) is some(wire) and fits(wire, path, @pegs)
}

pub spec fn Board.allows_all(self, reroutes: Reroutes) -> Bool {
  every name, path in reroutes { @allows(name, path) }
}

pub spec fn Board.is_true_fault(self, fault: Fault, reroutes: Reroutes) -> Bool {
  path = reroutes.get(fault.wire) else return false
  wire = @wires.get(fault.wire) else return fault.reason is :unknown_wire
  not fits(wire, path, @pegs) and explains(fault.reason, wire, path, @pegs)
}

// Each wire that can't take its new path is listed once, with a true reason, and no other wire is.
pub spec fn Board.has_faults(self, faults: [Fault], reroutes: Reroutes) -> Bool {
  (every fault in faults { @is_true_fault(fault, reroutes) }) and every name, path in reroutes {
    faults.count(fault => fault.wire == name) == if @allows(name, path) { 0 } else { 1 }
  }
}

fn Board.faults(self, reroutes: Reroutes) -> List<Fault> {
  claim result.is_empty() == @allows_all(reroutes)
  claim @has_faults(result, reroutes)

  var faults = List<Fault>()
  for name, path in reroutes {
    invariant every other, other_path in reroutes {
      faults.count(fault => fault.wire == other)
        == if _rest.has(other) or @allows(other, other_path) { 0 } else { 1 }
    }

    misfit = if @wires.get(name) is some(wire) { wire.misfit(path, @pegs) } else { :unknown_wire }
    if misfit is some(reason) { faults.push(Fault { wire: name, reason }) }
  }

  faults
}

// Whether this is `before` with all of these reroutes made, and nothing else changed.
pub spec fn Board.is_rerouted(self, before: Board, reroutes: Reroutes) -> Bool {
  identical(@pegs, before.pegs) and @wires.keys() == before.wires.keys() and every name: Text {
    if reroutes.get(name) is some(path) {
      before.wires.get(name) is some(wire) and @wires.get(name) == Wire { ..wire, path }
    } else {
      @wires.get(name) == before.wires.get(name)
    }
  }
}

// Makes all of the reroutes or none. Returns a fault for each wire that can't take its new path.
pub fn Board.reroute(edit self, reroutes: Reroutes) -> List<Fault> {
  // A notice is accepted exactly when all its wires fit, and each one that doesn't is named.
  claim result.is_empty() == (old self).allows_all(reroutes)
  claim (old self).has_faults(result, reroutes)

  // A rejected notice leaves the board exactly as it was.
  claim result.is_empty() or identical(self, old self)

  // An accepted one is applied in full, and changes only the paths of its own wires.
  claim if result.is_empty() { @is_rerouted(old self, reroutes) }

  faults = @faults(reroutes)
  if faults.is_empty() {
    for name, path in reroutes { @wires[name].path = path }
  }

  faults
}

// Whether the boards differ in nothing but their wires' paths.
pub spec fn Board.is_cut_like(self, other: Board) -> Bool {
  identical(@pegs, other.pegs) and @wires.keys() == other.wires.keys() and every name: Text {
    @wires.get(name)?.cut == other.wires.get(name)?.cut
      and @wires.get(name)?.tolerance == other.wires.get(name)?.tolerance
  }
}

// A notice gives whole paths, so where the wires run now makes no difference to its verdict.
pub proof fn paths_decide_nothing(a: Board, b: Board, reroutes: Reroutes, faults: [Fault]) {
  require a.is_cut_like(b)
  claim a.allows_all(reroutes) == b.allows_all(reroutes)
  claim a.has_faults(faults, reroutes) == b.has_faults(faults, reroutes)
}
