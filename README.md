# rotation

A Stet package that rotates the order of candidates on each open day of early voting.
