# Builds the library and the C programs that call it, for the scripts beside this. They run side by
# side in the package's folder, so each builds in its own folder under tmp/.
import subprocess
import sys
from functools import cache
from pathlib import Path

work = Path("tmp") / Path(sys.argv[0]).stem


# This build skips the proofs, so it stays out of dist/, where a user's release is.
@cache
def built_library():
    subprocess.run(["stet", "build", "--lib", "c", "belt_drive.stet", "-o", work / "c"], check=True)
    return work / "c"


# Compiles a C file against the library, or against the one in the folder `library`, and returns the
# program's path.
def build_caller(source, *flags, library=None):
    library = library or built_library()
    program = work / Path(source).stem
    options = ["-O2", "-Wall", "-Wextra", "-Werror", "-iquote", library, "-iquote", "hosts/c", *flags]
    subprocess.run(["cc", *options, source, library / "libbelt_drive.a", "-lm", "-o", program], check=True)
    return program


# Runs a program that has to succeed, and returns what it printed.
def output_of(*command, cwd=None):
    return subprocess.run(command, cwd=cwd, check=True, stdout=subprocess.PIPE, encoding="utf-8").stdout
