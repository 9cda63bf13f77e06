"""Times a build on a load of 1,200 varied endings: python3 bench/load.py PROGRAM

Each ending is run as its own command, once with the usual trials and once with a hundred million.
The digest covers all that was printed, so two builds that agree have the same one.
"""
import hashlib
import os
import random
import sys
import tempfile
import time


def side(rng, fewest, most):
    weights = [0.3 + rng.random() for _ in range(6)]
    points = rng.choices(range(6), weights, k=rng.randint(fewest, most))
    return [points.count(point) for point in range(6)]


def pips(counts):
    return sum((i + 1) * count for i, count in enumerate(counts))


def ending(rng):
    if rng.random() < 0.05:  # All but won or lost.
        sides = rng.sample([side(rng, 2, 6), side(rng, 11, 15)], 2)
    else:
        sides = [side(rng, 5, 15), side(rng, 5, 15)]
        while abs(pips(sides[0]) - 4 - pips(sides[1])) > 5:
            sides[1] = side(rng, 5, 15)

    roll = f"{rng.randint(1, 6)}-{rng.randint(1, 6)}"
    return [",".join(map(str, counts)) for counts in sides] + [roll]


def endings():
    rng = random.Random(1)
    return [ending(rng) for _ in range(1200)]


def time_load(program, options):
    commands, environment = [[program, *operands, *options] for operands in endings()], {}
    with tempfile.TemporaryFile() as output:
        redirect = [(os.POSIX_SPAWN_DUP2, output.fileno(), 1)]
        start = time.perf_counter()
        for command in commands:
            child = os.posix_spawn(program, command, environment, file_actions=redirect)
            if os.waitpid(child, 0)[1] != 0:
                sys.exit(f"failed: {' '.join(command)}")

        seconds = time.perf_counter() - start
        output.seek(0)
        digest = hashlib.sha256(output.read()).hexdigest()[:12]

    print(f"{' '.join(options) or 'usual trials':18}  {seconds:6.2f} s  digest {digest}")


if __name__ == "__main__":
    time_load(sys.argv[1], [])
    time_load(sys.argv[1], ["--trials", "100000000"])
