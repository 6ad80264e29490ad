// The words that the tests of several rules expect.
pub const south_too_early = "South is too early to call."
pub const south_too_close = "South is too close to call."
pub const control_too_early = "It is too early to say who will control the Senate."
pub const control_too_close = "Control of the Senate is too close to call."
pub const recounting = "A recount is under way."
pub const meadow_controls = "We project that Meadow will control the Senate."
pub const diaz_has_won = "Diaz (Meadow) has won South. The result is certified."
pub const seats = "Seats in the Senate, held over or projected:"
