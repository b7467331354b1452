"""Runs the programs in tools/, and fails any call that's over its time."""
import math
import resource
import signal
import subprocess

from .package import build


def seconds_used():
    usage = resource.getrusage(resource.RUSAGE_CHILDREN)
    return usage.ru_utime + usage.ru_stime


def answers_within(limit, program, lines):
    """Returns a program's answer to each line. On average, they have to take under the limit.

    The seconds are the processor's, and include reading the lines and writing the answers.
    """
    allowed = limit * len(lines)

    def stop_when_over():
        resource.setrlimit(resource.RLIMIT_CPU, (math.ceil(allowed), math.ceil(allowed)))

    before = seconds_used()
    run = subprocess.run(
        [program], input="\n".join(lines), text=True, capture_output=True,
        preexec_fn=stop_when_over)
    is_late = run.returncode == -signal.SIGKILL or seconds_used() - before >= allowed
    assert not is_late, f"{lines[0][:40]} took over {limit} s"
    assert run.returncode == 0, run.stderr[:500]
    answers = run.stdout.splitlines()
    assert len(answers) == len(lines), f"{len(answers)} answers to {len(lines)} lines"
    return answers


class Stopwatch:
    """Times calls of the package, through tools/driver.stet."""

    def __init__(self):
        self.driver = build("driver")

    def call(self, limit, operation, bits, *operands, rounding="nearest_even"):
        """Returns the result, in the form of an operand, and its note."""
        [result] = self.call_each(limit, operation, bits, [operands], rounding)
        return result

    def call_each(self, limit, operation, bits, operand_lists, rounding="nearest_even"):
        """Makes a call for each list of operands in one run, for calls too quick to time singly."""
        lines = [" ".join([operation, str(bits), rounding, *each]) for each in operand_lists]
        answers = map(str.split, answers_within(limit, self.driver, lines))
        return [(f"{value}/{bits}", note) for value, note in answers]
