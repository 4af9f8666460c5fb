# deciders

A Stet package that runs and combines event-sourced decision logic, with version checks, snapshots
and a given-when-then test kit.
