// A design together with what it comes to.
import ./budget { Outcome }
import ./design { Design }

pub type Worksheet { pub readonly design: Design, pub readonly outcome: Outcome }
  // The figures are never those of an earlier design.
  claim @outcome == budget.work_out(@design)
  // So all that `work_out` claims is known of them.
  claim budget.work_out(@design) returns _

pub fn Worksheet.new(take design: Design) -> Worksheet {
  Worksheet { outcome: budget.work_out(design), design }
}
