== At the start
North is too early to call.
South is too early to call.
Seats in the Senate, held over or projected: Harbor 2, Meadow 1, Independent 0. Too early: 2. Total: 5.
It is too early to say who will control the Senate.
== After line 2
North is leaning to Boyd (Meadow). That is not a projection.
Seats in the Senate, held over or projected: Harbor 2, Meadow 1, Independent 0. Leaning: Meadow 1. Too early: 1. Total: 5.
== After line 4
We project that Boyd (Meadow) will win North.
Seats in the Senate, held over or projected: Harbor 2, Meadow 2, Independent 0. Too early: 1. Total: 5.
== After line 5
South is too close to call.
Seats in the Senate, held over or projected: Harbor 2, Meadow 2, Independent 0. Too close: 1. Total: 5.
Control of the Senate is too close to call.
== After line 9
Boyd (Meadow) has won North. The result is certified.
== After line 12
South is too close to call. A recount is under way.
== After line 14
South is too close to call.
== After line 16
Cruz (Harbor) has won South. The result is certified.
Seats in the Senate, held over or projected: Harbor 3, Meadow 2, Independent 0. Total: 5.
We project that Harbor will control the Senate.
== At the end
Boyd (Meadow) has won North. The result is certified.
Cruz (Harbor) has won South. The result is certified.
Seats in the Senate, held over or projected: Harbor 3, Meadow 2, Independent 0. Total: 5.
We project that Harbor will control the Senate.
