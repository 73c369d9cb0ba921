// The roles on the team. Each may do all that those of a lower rank may.
import json { Json }

pub table Role | rank: Int {
  collector    | 0
  analyst      | 1
  admin        | 2
}

pub Role is Json

// The stored rules share this with the routes, so its claim has the rank that README.md gives.
pub fn is_analyst(rank: Int) -> Bool {
  claim result == (rank >= 1)

  rank >= Role.analyst.rank
}
