# spikes

A Stet package that builds a pyramid of lows and highs, so that a chart can zoom through a billion readings without losing a spike.
