import ./ensemble { Ensemble }
import ./plan { Plan }
import ./schedule
import ./score { Score }

pub fn full_plan(piece: Score, orchestra: Ensemble) -> Plan {
  plan.make(schedule.make(piece, orchestra))
}
