#!/bin/sh
# 1,000 machines renew at one copy through five failovers. This takes about five minutes, so the
# gate doesn't run it. Run it as fleet.py says.
exec "$(dirname "$0")/../test/failover.py" 1000 0 5
