"""What the scripts need to know of the package: where it is, its range and its public calls."""
import re
from pathlib import Path

PACKAGE = Path(__file__).resolve().parent.parent.parent

# These are spelled out, and not read from the package, so that the scripts check them too.
EXPONENT_LIMIT = 1 << 60
ANGLE_LIMIT = 1 << 20


def public_calls(files="*.stet", returning=""):
    """Returns the names of the public functions in those files whose result's type begins so."""
    source = "".join(path.read_text() for path in PACKAGE.glob(files))
    signatures = re.findall(r"(?m)^pub (?:inline )?fn (?:\w+\.)?(\w+)([^{]*)", source)
    names = {name for name, rest in signatures if rest.partition("-> ")[2].startswith(returning)}
    assert names, f"found no public calls in {files}"
    return names


def calls_in(code):
    """Returns the names of the methods that some Stet code calls."""
    return set(re.findall(r"\.(\w+)\(", code))
