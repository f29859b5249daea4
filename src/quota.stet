// Limits on the number of targets, so that a runaway machine can't make the listing too large to
// build, or a service too large to resolve.
import error
import sql { Row }

const max_in_zone = 100_000
const max_in_service = 10_000
const max_of_machine = 1_000

// How many targets there are beside a new one. An operator's has no machine, so that count is 0.
pub data Usage { in_zone: Int, in_service: Int, of_machine: Int }
pub Usage is Row

pub fn Usage.check_room(self) {
  if @of_machine >= max_of_machine {
    fail error.conflict("This machine has too many targets.", code: "machine_full")
  }

  if @in_service >= max_in_service {
    fail error.conflict("That service has too many targets.", code: "service_full")
  }

  if @in_zone >= max_in_zone {
    fail error.conflict("The zone has too many targets.", code: "zone_full")
  }
}
