#!/usr/bin/env python3
"""Uses the package as a user would: from a new project that neither trusts it nor grants it anything.

In its own folder the package has all of a program's rights, so no test there can show this.
"""
import re
import subprocess
import tempfile
import unittest
from pathlib import Path

from support.package import PACKAGE, calls_in, public_calls

CAUGHT_FAILURES = """\
import my/anyfloat { Float }

fn main() {
  _ = Float.zero(8).div(Float.zero(8)) catch e { Console.print("{e}") }
  _ = Float.from_int(-1, 8).value.sqrt() catch e { Console.print("{e}") }
  _ = Float.parse("1,5", 8) catch e { Console.print("{e}") }
}
"""

# A log, unlike Console.print, puts quotes around whatever it takes for data.
LOGGED_FAILURES = """\
import my/anyfloat { AngleTooLarge, InvalidNumber, Undefined }

fn main() {
  for failure in Undefined.all { Log.line("{failure}") }
  Log.line("{InvalidNumber {}}")
  Log.line("{AngleTooLarge {}}")
}
"""


def run(folder, *command):
    """Returns the lines of a command's output and errors. The command has to succeed."""
    done = subprocess.run(
        command, cwd=folder, text=True, stdout=subprocess.PIPE, stderr=subprocess.STDOUT)
    assert done.returncode == 0, f"{command} exited with {done.returncode}:\n{done.stdout}"
    return done.stdout.splitlines()


class NewProject(unittest.TestCase):
    @classmethod
    def setUpClass(cls):
        folder = tempfile.TemporaryDirectory()
        cls.addClassCleanup(folder.cleanup)
        run(folder.name, "stet", "new", "app", "tool")
        cls.project = Path(folder.name, "app")
        cls.added = run(cls.project, "stet", "add", PACKAGE, "my/anyfloat")

    def output_of(self, source):
        (self.project / "src/main.stet").write_text(source)
        run(self.project, "stet", "build")
        return run(self.project, "tmp/main")

    def output_of_copy(self, path):
        source = (PACKAGE / path).read_text()
        return self.output_of(source.replace("import anyfloat", "import my/anyfloat"))

    def test_adding_asks_for_nothing(self):
        self.assertIn("add: passed.", self.added)

        # It passes even if some public call needs a permission, and just names the `may` line.
        self.assertNotRegex("\n".join(self.added), r"(?i)trust|will need|`may ")

    def test_the_readme_example_prints_what_it_says(self):
        readme = (PACKAGE / "README.md").read_text(encoding="utf-8")
        [example] = re.findall(r"```stet\n(.*?)```", readme, re.DOTALL)
        [promised] = re.findall(r"```text\n(.*?)```", readme, re.DOTALL)
        self.assertEqual(promised.splitlines(), [
            "53 bits: 1.000000000e2", "200 bits: 6.005648689e0", "400 bits: 6.005648689e0",
        ])
        self.assertEqual(self.output_of(example), promised.splitlines())

    def test_the_tour_prints_what_it_says(self):
        tour = (PACKAGE / "demo/tour.stet").read_text()
        promised = re.findall(r"Console\.print\(.*\)  // (.*)", tour)
        self.assertEqual(promised, [
            "200 bits: 3.3333e-2", "1.7320509 was rounded_up", "100000 was rounded_down",
            "1.2246467991473532e-16 was rounded_up", "15.625 was exact",
        ])
        self.assertEqual(self.output_of_copy("demo/tour.stet"), promised)

    def test_the_demo_settles_by_200_bits(self):
        lines = self.output_of_copy("demo/main.stet")
        self.assertEqual(lines[3], "Rump's example at 200 bits: -8.2739605994682136814e-1")

    def test_a_caught_failure_prints_its_message(self):
        self.assertEqual(self.output_of(CAUGHT_FAILURES), [
            "zero divided by zero is undefined",
            "a negative number has no square root",
            "expected a decimal number, such as -1.5e30 or inf",
        ])

    def test_every_failure_is_logged_without_quotes(self):
        self.assertEqual(self.output_of(LOGGED_FAILURES), [
            "infinity minus infinity is undefined",
            "zero times infinity is undefined",
            "zero divided by zero is undefined",
            "infinity divided by infinity is undefined",
            "a negative number has no square root",
            "an infinity has no remainder",
            "a division by zero has no remainder",
            "a NaN has no value",
            "a negative number has no logarithm",
            "a negative number can only be raised to a whole power",
            "an infinity has no sine",
            "an infinity has no cosine",
            "an infinity has no tangent",
            "a number outside -1 to 1 has no arcsine",
            "a number outside -1 to 1 has no arccosine",
            "expected a decimal number, such as -1.5e30 or inf",
            "the angle is too large: its magnitude has to be below 2^1048576",
        ])

    def test_every_public_call_is_tried(self):
        public, called = public_calls(), calls_in((PACKAGE / "tools/every_call.stet").read_text())
        self.assertIn("mul_add", public)
        self.assertEqual(public - called, set())

    def test_every_call_gives_its_answer(self):
        self.assertEqual(self.output_of_copy("tools/every_call.stet"), [
            "parse: 0.1 rounded_up",
            "from_f64: 0.5 exact",
            "from_parts: 1.5 exact",
            "with_precision: 8 rounded_up",
            "add: 9 exact",
            "sub: 5 exact",
            "total: 16 exact",
            "mul: 14 exact",
            "div: 3.5 exact",
            "mul_add: 21 exact",
            "rem: 1 exact",
            "rem_nearest: -1 exact",
            "sqrt: 1.4142135 rounded_down",
            "pi: 3.1415927 rounded_up",
            "exp: 7.389056 rounded_up",
            "ln: 0.6931472 rounded_up",
            "pow: 49 exact",
            "sin: 0.9092974 rounded_down",
            "cos: -0.41614684 rounded_down",
            "tan: -2.1850398 rounded_up",
            "asin: 0 exact",
            "acos: 1.5707964 rounded_up",
            "atan: 1.1071488 rounded_up",
            "atan2: 0.27829966 rounded_up",
            "to_decimal: 7.00e0 exact",
            "to_f64: 7 exact",
            "to_int: 7 exact",
            "parts: 1 1",
            "neg, abs: -7 7",
            "compare: 1",
            "is_zero, is_infinite: true true",
            "is_negative, precision: false 24",
        ])


unittest.main()
