// The base station is node 0, so a list of something that only sensors have is off by one from
// their numbers. This type hides that, and other code finds everything by a node's number.
import ./rainfall { NodeId }

// One item for each sensor, such as its name or its gauge.
pub data BySensor<T> { in_order: List<T> }

// Makes an item for each of the sensors from 1 to `sensors`, in that order.
pub fn BySensor.filled_by<T>(sensors: Size, make: fn(NodeId) -> T) -> BySensor<T> {
  BySensor { in_order: List.filled_by(sensors, at => make(at + 1)) }
}

pub fn BySensor.count(self) -> Size { @in_order.size }

pub fn BySensor.at(self, sensor: Int) -> edit T { @in_order[sensor - 1] }

// This is none for the base station, and for a number that's nobody's.
pub spec fn BySensor.get(self, node: Int) -> T? { @in_order.get(node - 1) }
