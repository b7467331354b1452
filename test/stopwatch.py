"""Runs one call at a time through tools/driver.stet, and stops any that's over its time."""
import random
import resource
import signal
import subprocess
from pathlib import Path

PACKAGE = Path(__file__).resolve().parent.parent
MILLION = 1_000_000


class Stopwatch:
    """Each script needs a name of its own for the driver, since scripts run side by side."""

    def __init__(self, name):
        self.driver = PACKAGE / "tmp" / name
        subprocess.check_call(
            ["stet", "build", "tools/driver.stet", "-o", self.driver], cwd=PACKAGE)

    def call(self, seconds, operation, bits, *operands, rounding="nearest_even"):
        """Returns the result, in the form of an operand, and its note.

        The seconds are the processor's, and include reading the operands and writing the result.
        """
        def limit():
            resource.setrlimit(resource.RLIMIT_CPU, (seconds, seconds))

        line = " ".join([operation, str(bits), rounding, *operands])
        run = subprocess.run(
            [self.driver], input=line, text=True, capture_output=True, preexec_fn=limit)
        assert run.returncode != -signal.SIGKILL, f"{operation} took over {seconds} s"
        assert run.returncode == 0, run.stderr[:500]
        value, note = run.stdout.split()
        return f"{value}/{bits}", note


def double(number):
    """Returns a Python float as the driver would give it at 53 bits."""
    numerator, denominator = float(number).as_integer_ratio()
    zeros = (numerator & -numerator).bit_length() - 1
    return f"{numerator >> zeros}p{zeros + 1 - denominator.bit_length()}/53"


def random_operand(exponent):
    """Returns a million-bit value from 0.4 to 0.9 times 2^exponent."""
    digits = random.choice("4567") + "".join(random.choices("0123456789", k=301_029))
    return f"{digits}p{exponent - MILLION}/{MILLION}"
