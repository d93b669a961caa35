// Finds journeys through a network whose links are only open at given times.
//
// A time is any Int, in a unit of the caller's choice. A node is any value that can be a Map's key.

pub module

part network

// One use of a link, such as a sailing. It only goes one way, and it may take no time at all.
pub data Connection<Node: Key + Copy + Owned> { from: Node, to: Node, departs: Int, arrives: Int }
