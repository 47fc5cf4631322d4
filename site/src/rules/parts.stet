// The parts of a site that come in lists, which are its windows and its neighbors.

pub type Kind = window | neighbor
