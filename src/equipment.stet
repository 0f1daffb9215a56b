// A model of equipment: what it does with light, and the ports that it has.
import json { Json }
import ./fields { Label, Remark }

// A source sends light out of every port, a passive model passes it on, and a terminal is where it
// reaches a household.
pub type Role = source | passive | terminal

pub type Connectors = List<Label> where 1 <= it.size <= 16, "must list 1 to 16 connector kinds"
pub data Port { accepts: Connectors }

pub type Ports = Map<Label, Port> where 1 <= it.size <= 2048, "must have 1 to 2,048 ports"
pub data Model is Json { description: Remark = "", role: Role, ports: Ports }
