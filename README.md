# systx

Transactions around the system calls of a small simulated kernel, as a Stet package.
