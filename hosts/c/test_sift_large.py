"""Sifts very large collections with the archive program, whose path is the argument.

Each takes about a second at most. It would take minutes if each refusal cost a pass over the text
before it or after it.
"""
from harness import ASIDE, run_tests, sift

N = 100_000
TAG = '[White "A"]\n'
BAD = TAG + "1. 32-29 *\n\n"
GOOD = TAG + "1. 32-28 *\n\n"

# Each has a name, the good games that come first, the text that's set aside, the number of entries
# in that, and the place of the last refusal.
CASES = [
    ("illegal moves", [], BAD * N, N, "299999:4"),
    ("CR line ends", [], BAD.replace("\n", "\r") * N, N, "299999:4"),
    ("good games first", [GOOD] * N, BAD * N, N, "599999:4"),
    ("games on one line", ["1. 32-28 * "] * N, "1. 32-29 *", 1, "1:1100004"),
    ("runaway comments", [], (TAG + "1. 32-28 {good\n\n") * N, N, "299999:10"),
    ("a } at the very end", [], (TAG + "1. 32-29 {good\n\n") * N + "{}", N, "299999:4"),
    ("junk after results", [], (TAG + "1. 32-28 * junk\n\n") * N, N, "299999:12"),
    ("half moves", [], (TAG + "1. 32- 28.\n\n") * N, N, "299999:4"),
    ("semicolons", [], (TAG + "1. 32-28; 19-23\n\n") * N, N, "299999:9"),
    ("results above moves", [], (TAG + "2-0 1. 32-28\n\n") * N, N, "299999:5"),
    ("open variations", [], (TAG + "1. 32-28 (31-27\n\n") * N, N, "299999:10"),
    ("open quotes", [], '[White "Baba Sy, Dakar\n\n' * N, N, "199999:1"),
    ("parted tags", [], (TAG + "\n") * N, 1, "3:1"),
    ("nowhere to resume", [], BAD.replace("\n\n", "\n") * N, 1, "2:4"),
    ("many symbols", [], "x" + "".join(s * 10 * N for s in ["[", "{", '[A "', "\n", "%"]), 1, "1:1"),
    ("many tags", [], "".join(f'[Tag{n} "x"]\n' for n in range(N)) + "32-29", 1, "100001:1"),
    ("deep variations", [], "32-28" + "(31-27" * N, 1, "1:600000"),
]


def test_large_collections():
    for name, games, bad, count, place in CASES:
        code, filed, errors = sift(("".join(games) + bad).encode(), timeout=20)

        *reports, counts = errors.decode().splitlines()
        assert code == 1 and counts == f"{len(games)} filed, {count} set aside", name
        assert len(reports) == count, name
        assert reports[-1].startswith(f"t:{place}: game {len(games) + count} ("), name
        assert filed.count(b"1. 32-28 *\n") == len(games), name
        assert ASIDE.read_bytes() == bad.encode(), name


run_tests(globals())
