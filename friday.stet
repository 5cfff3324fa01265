// Plays a restaurant's service, to show which missing shift makes dinner late.

import ./service/evening { Evening }
import ./service/floor { Service, run }
import ./service/totals { Totals, add_up }
import ./service/validation { Problem, validate }

pub data Report { service: Service, totals: Totals }

// Plays the evening as its rota stands. The same evening always gives the same report.
export fn play(evening: Evening) -> Report fails Problem {
  validate(evening)
  service = run(evening)
  Report { totals: add_up(evening, service), service }
}
