# Street, side, stretch, schedule
Elm Street, odd side, from First to the bridge, second Tuesdays
Elm Street, odd side, from the bridge to the dead end, first and third Fridays
Elm Street, even side, 100 to 148, Mondays 8-10am
Elm Street, even side, from 140 to Third, Thursdays 8-10am
First Avenue, both sides, whole street, Wednesdays, April to November
Oak Circle, both sides, from First to Second, last Fridays
