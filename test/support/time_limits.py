"""The times that NOTES.md promises, in seconds on the processor, and the scripts that hold them."""

# time_ordinary_calls.py
ORDINARY_AT_200_BITS = 0.001
ORDINARY_AT_100_000_BITS = 5
ORDINARY_AT_A_MILLION_BITS = 10
A_MILLION_DIGITS = 30

# time_large_angles.py
LARGE_ANGLE = 10

# time_small_powers.py
SMALL_POWER = 2

# time_undoing.py
UNDOING = 30

# time_totals.py
TOTAL_OF_A_MILLION = 1

# This isn't a promise. It only stops the arithmetic that prepares an operand, if that hangs.
PREPARING = 10
