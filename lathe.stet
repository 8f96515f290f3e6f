// Simulates turning a chair leg on a pole lathe.

pub module

import ./chisel
import ./drive
import ./leg

pub type Sector = leg.Sector

pub type Radius = leg.Radius

pub type Ring = leg.Ring
pub type Shaving = leg.Shaving
