import ./ensemble { Ensemble }
import ./excerpt { Choice }
import ./plan { Plan }
import ./schedule
import ./score { Score }

pub fn full_plan(piece: Score, orchestra: Ensemble) -> Plan {
  whole = schedule.make(piece, orchestra)
  plan.make(whole, excerpt.choose(whole, Choice {}))
}
