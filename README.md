# Weather Inside the Crate
A library for C that steps heat and moisture through a painting's packing during a journey.
