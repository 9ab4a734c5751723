"""Runs very large scores through the archive program, whose path is the argument."""
from harness import output_of, run_tests

KINGS = '[FEN "W:WK50:BK5"]\n'

# The king has 3,060 legal routes here, which is the most that a search for such positions found.
MAZE = '[FEN "W:WK24:B3,8-12,14,17,20-22,28,30,31,33,34,41-44,K46,K48,K50"]\n'
MAZE_ROUTE = "24x2x16x27x18x4x15x24x38x47x36x27x49x40x29x7"

# Each has a name, a score, and the number of moves in it.
CASES = [
    ("deep variations", "32-28" + "(31-27" * 100_000 + ")" * 100_000, 100_001),
    ("many variations", "32-28" + "(31-27)" * 100_000, 100_001),
    ("a long game", KINGS + "50-45 5-10 45-50 10-5 " * 25_000, 100_000),
    ("many games", '[Round "1"] 1. 32-28 19-23 2. 28x19 14x23 1-1\n' * 10_000, 40_000),
    ("many tags", "".join(f'[Tag{n} "x"]\n' for n in range(100_000)) + "32-28", 1),
    ("many comments", "32-28 2-0" + " {é}" * 100_000 + "\n{é}" * 100_000, 1),
    ("a late blank line", "32-28 2-0" + "\n{é}" * 100_000 + '\n\n[B "x"] 32-28', 2),
    ("many comments below a forfeit", '[A "x"] 2-0' + "\n\n{é}" * 100_000 + '[B "x"] 32-28', 1),
    ("many semicolons", "32-28" + ";  \n" * 100_000 + "19 -" + " " * 1_000_000 + "23", 2),
    ("a long comment", "32-28 {" + "é" * 5_000_000 + "}", 1),
    ("many comments among tags", '[A "x"]' + "\n;{" * 100_000 + '\n[B "x"] 32-28', 1),
    ("many blank lines", '[A "x"]' + "\n." * 1_000_000 + "\n" * 1_000_000 + "32-28", 1),
    ("many routes", MAZE + MAZE_ROUTE + f"({MAZE_ROUTE})" * 50, 51),
]


def test_large_scores():
    for name, text, move_count in CASES:
        typed = text.encode()
        positions = output_of("positions", typed)
        assert positions.count(b"\n") == move_count, name
        scores = {command: output_of(command, typed) for command in ["clean", "expand"]}
        for score in scores.values():
            assert output_of("positions", score) == positions, name

        # Each game gains one line, and a blank one too if it had no tags.
        tagged = output_of("tag", typed, "Event", "Dakar")
        line = b'[Event "Dakar"]\n'
        assert tagged.count(line) == output_of("players", typed).count(b"\n"), name
        assert tagged.replace(line, b"").lstrip(b"\n") == scores["clean"], name


run_tests(globals())
