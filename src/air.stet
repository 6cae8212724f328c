// The air that a fan moves.

// In kg/m³.
pub const standard_density = 1.2
