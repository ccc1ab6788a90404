"""What the scripts that draw Go code share: random choices from a seed, and a module for Go to run."""
import itertools
import os
import random
import subprocess
import sys

# A script's first argument chooses another seed.
rng = random.Random(int(sys.argv[1]) if len(sys.argv) > 1 else 1)

# It gives numbers for new names and operations.
counter = itertools.count(1)


def pick(**weights):
    """Returns one of the names, each as often as its weight says."""
    return rng.choice([name for name, weight in weights.items() for _ in range(weight)])


def write_file(path, text):
    os.makedirs(os.path.dirname(path) or ".", exist_ok=True)
    with open(path, "w") as file:
        file.write(text)


def enter_module(files):
    """Writes each text to its path in a Go module called example, and makes that the working folder."""
    # A script starts in its TMPDIR, and Go ignores a go.mod that's directly in there.
    os.makedirs("module", exist_ok=True)
    os.chdir("module")
    for path, text in {"go.mod": "module example\ngo 1.23\n", **files}.items():
        write_file(path, text)


def go(command, *arguments, **environment):
    """Has Go run or build code, without optimizing, and returns what it prints."""
    words = ["go", command, "-gcflags=-N -l", *arguments]
    return subprocess.run(words, env=os.environ | environment, stdout=subprocess.PIPE, text=True, check=True).stdout
