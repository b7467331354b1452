#!/usr/bin/env python3
"""Uses the package as a user would: from a new project that neither trusts it nor grants it anything.

In its own folder the package has all of a program's rights, so no test there can show this.
"""
import re
import subprocess
import tempfile
import unittest
from pathlib import Path

PACKAGE = Path(__file__).resolve().parent.parent

CAUGHT_FAILURES = """\
import my/anyfloat { Float }

fn main() {
  _ = Float.zero(8).div(Float.zero(8)) catch e { Console.print("{e}") }
  _ = Float.from_int(-1, 8).value.sqrt() catch e { Console.print("{e}") }
  _ = Float.parse("1,5", 8) catch e { Console.print("{e}") }
}
"""


def run(folder, *command):
    """Returns the lines of a command's output and errors. The command has to succeed."""
    done = subprocess.run(
        command, cwd=folder, text=True, stdout=subprocess.PIPE, stderr=subprocess.STDOUT)
    assert done.returncode == 0, f"{command} exited with {done.returncode}:\n{done.stdout}"
    return done.stdout.splitlines()


class NewProject(unittest.TestCase):
    @classmethod
    def setUpClass(cls):
        folder = tempfile.TemporaryDirectory()
        cls.addClassCleanup(folder.cleanup)
        run(folder.name, "stet", "new", "app", "tool")
        cls.project = Path(folder.name, "app")
        cls.added = run(cls.project, "stet", "add", PACKAGE, "my/anyfloat")

    def output_of(self, source):
        (self.project / "src/main.stet").write_text(source)
        run(self.project, "stet", "build")
        return run(self.project, "tmp/main")

    def output_of_copy(self, path):
        source = (PACKAGE / path).read_text()
        return self.output_of(source.replace("import anyfloat", "import my/anyfloat"))

    def test_adding_succeeds(self):
        self.assertIn("add: passed.", self.added)

    def test_readme_example(self):
        readme = (PACKAGE / "README.md").read_text(encoding="utf-8")
        [example] = re.findall(r"```stet\n(.*?)```", readme, re.DOTALL)
        self.assertEqual(
            self.output_of(example), ["200 bits: 3.3333e-2", "1.7320509 was rounded_up"])

    def test_demo(self):
        lines = self.output_of_copy("demo/main.stet")
        self.assertEqual(lines[3], "Rump's example at 200 bits: -8.2739605994682136814e-1")

    def test_caught_failures(self):
        self.assertEqual(self.output_of(CAUGHT_FAILURES), [
            "zero divided by zero is undefined",
            "a negative number has no square root",
            "expected a decimal number, such as -1.5e30 or inf",
        ])


unittest.main()
