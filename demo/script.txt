== At the start
North is too early to call.
South is too early to call.
Seats in the Senate, held over or projected: Harbor 2, Meadow 1, Independent 0. Too early: 2. Total: 5.
It is too early to say who will control the Senate.
== After line 5
South is leaning to Diaz (Meadow). That is not a projection.
Seats in the Senate, held over or projected: Harbor 2, Meadow 1, Independent 0. Leaning: Meadow 1. Too early: 1. Total: 5.
== After line 6
We project that Ames (Harbor) will win North.
Seats in the Senate, held over or projected: Harbor 3, Meadow 1, Independent 0. Leaning: Meadow 1. Total: 5.
We project that Harbor will control the Senate.
== After line 7
CORRECTION OWED: Earlier we projected that Ames (Harbor) would win North. We have withdrawn that projection, because the vote figures changed.
North is under review, and counts for no party.
Seats in the Senate, held over or projected: Harbor 2, Meadow 1, Independent 0. Leaning: Meadow 1. Under review: 1. Total: 5.
CORRECTION OWED: Earlier we projected that Harbor would control the Senate. We have withdrawn that projection, because a race that it relied on went under review.
Control of the Senate is under review.
== After line 8
North is under review, and counts for no party.
== After line 9
It is too early to say who will control the Senate.
== After line 11
North is leaning to Boyd (Meadow). That is not a projection.
Seats in the Senate, held over or projected: Harbor 2, Meadow 1, Independent 0. Leaning: Meadow 2. Total: 5.
== After line 13
We project that Boyd (Meadow) will win North.
Seats in the Senate, held over or projected: Harbor 2, Meadow 2, Independent 0. Leaning: Meadow 1. Total: 5.
== After line 16
We project that Diaz (Meadow) will win South.
Seats in the Senate, held over or projected: Harbor 2, Meadow 3, Independent 0. Total: 5.
We project that Meadow will control the Senate.
== At the end
We project that Boyd (Meadow) will win North.
We project that Diaz (Meadow) will win South.
Seats in the Senate, held over or projected: Harbor 2, Meadow 3, Independent 0. Total: 5.
We project that Meadow will control the Senate.
