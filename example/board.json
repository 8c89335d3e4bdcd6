{
  "pegs": {
    "J1": {"x": 0, "y": 0},
    "P1": {"x": 400, "y": 0},
    "P2": {"x": 0, "y": 300},
    "P3": {"x": 210, "y": 120},
    "J2": {"x": 400, "y": 300}
  },
  "wires": {
    "POWER": {"cut": 700, "tolerance": 5, "path": ["J1", "P1", "J2"]},
    "GROUND": {"cut": 700, "tolerance": 5, "path": ["J1", "P1", "J2"]},
    "SENSE": {"cut": 502.5, "tolerance": 2.5, "path": ["J1", "J2"]}
  }
}
