// Rotates the order of candidates on each open day of early voting.

pub module

must be proved
