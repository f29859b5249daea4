// What a target is. The ranges are those of a DNS SRV record.
import json { Json }
import sql { Row }

pub type Port = Int where 1 <= it <= 65_535
pub type Priority = Int where 0 <= it <= 65_535
pub type Weight = Int where 0 <= it <= 65_535

// A service, a host and a port identify a target.
pub data Target { service: Text, host: Text, port: Port, priority: Priority, weight: Weight }
pub Target is Json
pub Target is Row
