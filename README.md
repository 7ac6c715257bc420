# detours
A Stet package that erases the loops from a list of visited places. It leaves a direct trail, and a nested account of every side trip.
