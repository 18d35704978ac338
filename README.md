# variety
Gives the distinct count, most common keys, newcomers and departures for every sliding window of a list.
