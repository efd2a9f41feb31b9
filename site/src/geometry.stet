// Where things are in the picture, in its own units. It has seven equal columns, one for each
// place, so that the letters under it can line up with the chambers.
import ./canal { Gate, Place }
import ./word { Level }

pub const column = 140
pub const width = 7 * column
pub const height = 496

pub const pipe_y = 84
pub const wall_top = 156
pub const floor = 440

// One course of bricks is one alphabet step.
pub const step = 10

pub fn left_of(place: Place) -> Int { place * column }

pub fn middle_of(place: Place) -> Int { left_of(place) + column / 2 }

pub fn gate_x(gate: Gate) -> Int { left_of(gate + 1) }

// Even at A there's enough water to float the barge.
pub fn surface_y(level: Level) -> Int { floor - 2 * step - level * step }
