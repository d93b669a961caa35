// Finds journeys through a network whose links are only open at given times.

pub module
