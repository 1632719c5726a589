// Draws numbers for the tests that make up their crates and journeys from a seed.

import random { Rng }

pub fn between(edit rng: Rng, low: F64, high: F64) -> F64 { low + (high - low) * rng.float() }

// Draws evenly across the orders of magnitude.
pub fn scaled(edit rng: Rng, low: F64, high: F64) -> F64 { low * (high / low).pow(rng.float()) }
