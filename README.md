# Grazing days

Estimates how many days each grazing area could feed a herd, from satellite readings.
