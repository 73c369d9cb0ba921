// The roles on the team. Each may do all that those of a lower rank may.
import json { Json }

pub table Role | rank: Int {
  collector    | 0
  analyst      | 1
  admin        | 2
}

pub Role is Json

pub fn is_analyst(rank: Int) -> Bool { rank >= Role.analyst.rank }
