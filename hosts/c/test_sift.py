"""Tests the command `sift` of the archive program, whose path is the argument."""
import os
import resource

from harness import ASIDE, FILE, output_of, run, run_tests, sift

A = b'[White "A"]\n1. 32-28 2-0\n\n'
B = b'[White "B"]\n[Black "C"]\n1. 32-28 19-23 2. 33-29 0-2\n\n'
D = b'[White "D"]\n1. 33-28 *\n\n'
E = b'[White "E"]\n1. 31-27 3. 19-23 *\n'
B_REPORT = b"t:6:19: game 2 (B - C): 33-29 is illegal: White has to play 28x19\n"


def clean(text):
    return output_of("clean", text)


def test_good_and_bad_games():
    reports = B_REPORT + b"t:12:10: game 4 (E - ?): this is move 1, not move 3\n"
    assert sift(A + B + D + E) == (1, clean(A + D), reports + b"2 filed, 2 set aside\n")
    assert ASIDE.read_bytes() == B + E

    assert run("sift", FILE, ASIDE) == (2, b"", b"aside: File exists\n")
    assert ASIDE.read_bytes() == B + E


def test_slips_are_set_aside():
    half_move = b'[FEN "W:W50:BK5"]\n31. 50-44 5-\n32. 44-40 2-0\n\n'
    split = b'[White "A"]\n[Black "B"]\n2-0\n\n1. 32-28 19-23 2-0'
    for text, report in [
        (half_move, b"t:2:11: game 1 (? - ?): this move may lack its last square: 32 looks like"),
        (split, b"t:5:1: game 1 (A - B): the result above may be misplaced"),
    ]:
        code, games, errors = sift(text)
        assert (code, games) == (1, b"") and errors.startswith(report)
        assert errors.endswith(b"\n0 filed, 1 set aside\n") and ASIDE.read_bytes() == text


def test_a_comment_is_filed_with_its_game():
    bad = b'{Round 2}\n[White "B"]\n1. 33-27 0-2'
    code, games, _ = sift(b'[White "A"]\n1. 32-28 2-0\n{Black lost on time}\n\n' + bad)
    assert (code, games) == (1, b'[White "A"]\n\n1. 32-28 {Black lost on time} 2-0\n\n')
    assert ASIDE.read_bytes() == bad


def test_nothing_to_set_aside():
    text = b'[White "A"]\n1. 32-28 *\n[White "B"]\n1. 33-28 *\n\n1. 31-27 *'
    assert sift(text) == (0, clean(text), b"3 filed, 0 set aside\n")
    assert ASIDE.read_bytes() == b""

    for blank in [b"", b"\n\n"]:
        assert sift(blank) == (0, b"", b"0 filed, 0 set aside\n")
        assert ASIDE.read_bytes() == b""


def test_any_bytes_are_kept():
    text = b'[White "S\xe8ne"]\n1. 32-28 *\n\n[Result "2-0"]\n[White "B"]\n1. 32-28'
    reports = (
        b"t:1:1: game 1 (? - ?): this text isn't in UTF-8\n"
        b"t:4:1: game 2 (B - ?): the text may be cut off: this game needs its final result\n"
    )
    assert sift(text) == (1, b"", reports + b"0 filed, 2 set aside\n")
    assert ASIDE.read_bytes() == text

    text = b'[WhiteElo "1"][Black "a\0%s"][White ""]\r\n\0\r\n'
    report = b"t:2:1: game 1 ( - a\0%s): expected a move, a comment or a variation\n"
    assert sift(text) == (1, b"", report + b"0 filed, 1 set aside\n")
    assert ASIDE.read_bytes() == text


def test_files_that_cannot_be_used():
    FILE.write_bytes(A + B)
    os.symlink("nowhere", "link")
    for args, message in [
        (["missing", ASIDE], b"missing: No such file or directory\n"),
        ([".", ASIDE], b".: Is a directory\n"),
        ([FILE, "missing/aside"], b"missing/aside: No such file or directory\n"),
        ([FILE, FILE], b"t: File exists\n"),
        ([FILE, "link"], b"link: File exists\n"),
    ]:
        assert run("sift", *args) == (2, b"", message)
        assert sorted(os.listdir()) == ["link", "t"] and FILE.read_bytes() == A + B


def test_writes_that_fail():
    read_end, closed_pipe = os.pipe()
    os.close(read_end)

    def allow_no_bytes():
        resource.setrlimit(resource.RLIMIT_FSIZE, (0, 0))

    # A short output fails only when it's flushed, and a long one on the way.
    for copies in [1, 1000]:
        message = b"can't write the output: Broken pipe\n"
        assert sift(A * copies, stdout=closed_pipe) == (2, None, message)

        code, _, errors = sift(B * copies, preexec_fn=allow_no_bytes)
        assert code == 2 and errors.endswith(b"play 28x19\naside: File too large\n")

    for text in [A, A + B + D]:
        assert sift(text, stderr=closed_pipe) == (2, clean(A), None)
    os.close(closed_pipe)


def test_streams_that_are_closed():
    for stream, message in [(1, b"can't write the output: Bad file descriptor\n"), (2, b"")]:
        assert sift(A + B, preexec_fn=lambda: os.close(stream)) == (2, b"", message)
        assert not ASIDE.exists()


run_tests(globals())
