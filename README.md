# Which Clock Is Wandering

A UDP relay that pairs laboratory clocks for two-way timing exchanges. See SPEC.md.
