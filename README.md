# kennel

Recovers animal records from the paged inventory report of an old shelter system.
