// Where a run keeps its design and exports its statement, as the command line says.

pub data RunPaths {
  design: Path,
  // A statement names the design's file just as it was typed.
  design_as_typed: Text,
  statement: Path,
}
