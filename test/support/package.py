"""What the scripts need to know of the package: its range, its tools and its public calls."""
import re
import subprocess
import sys
from pathlib import Path

PACKAGE = Path(__file__).resolve().parent.parent.parent

# These are spelled out, and not read from the package, so that the scripts check them too.
EXPONENT_LIMIT = 1 << 60
ANGLE_LIMIT = 1 << 20


def build(tool):
    """Builds a program in tools/. Scripts run side by side, so each gets a copy of its own."""
    program = PACKAGE / "tmp" / f"{tool}_for_{Path(sys.argv[0]).stem}"
    subprocess.check_call(["stet", "build", f"tools/{tool}.stet", "-o", program], cwd=PACKAGE)
    return program


def public_calls(files="*.stet", returning=""):
    """Returns the names of the public functions in those files whose result's type begins so."""
    source = "".join(path.read_text() for path in PACKAGE.glob(files))
    signatures = re.findall(r"(?m)^pub (?:inline )?fn (?:\w+\.)?(\w+)([^{]*)", source)
    names = {name for name, rest in signatures if rest.partition("-> ")[2].startswith(returning)}
    assert names, f"found no public calls in {files}"
    return names


def calls_in(code):
    """Returns the names of the methods that some Stet code calls."""
    return set(re.findall(r"\.(\w+)\(", code))
