// What a target is. The ranges are those of a DNS SRV record.
import json { Json }
import sql { Row }

pub type Port = Int where 1 <= it <= 65_535
pub type Priority = Int where 0 <= it <= 65_535
pub type Weight = Int where 0 <= it <= 65_535

// How many seconds a target lasts after its machine last registered or renewed it.
pub type Lease = Int where 2 <= it <= 86_400

// A service, a host and a port identify a target.
pub data Target { service: Text, host: Text, port: Port, priority: Priority, weight: Weight }
pub Target is Json
pub Target is Row
