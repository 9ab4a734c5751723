"""Tests the command `tag` of the archive program, whose path is the argument."""
import os

from harness import FILE, run, run_tests


def tag(text, name, value, **options):
    """Returns the exit code, and what was printed on each stream. The file mustn't change."""
    FILE.write_bytes(text.encode())
    code, games, errors = run("tag", FILE, name, value, **options)
    assert FILE.read_bytes() == text.encode()
    return code, (games or b"").decode(), errors.decode()


def test_a_tag_is_added():
    text = '[White "A"]\n[Black "B"]\n1. 32-28 19-23 2-0'
    games = '[White "A"]\n[Black "B"]\n[Event "Dakar Open"]\n\n1. 32-28 19-23 2-0\n\n'
    assert tag(text, "Event", "Dakar Open") == (0, games, "")


def test_a_tag_is_replaced():
    text = '[White "Baba Si"]\n[Black "B"]\n1. 32-28! {solid} (1. 33-29) 18-23 *'
    games = '[White "Baba Sy"]\n[Black "B"]\n\n1. 32-28! {solid} (1. 33-29) 1... 18-23 *\n\n'
    assert tag(text, "White", "Baba Sy") == (0, games, "")


def test_each_game_gets_the_tag():
    text = '[Round "?"]\n[White "A"]\n1. 32-28 *\n\n1. 33-28 *'
    games = '[Round "3"]\n[White "A"]\n\n1. 32-28 *\n\n[Round "3"]\n\n1. 33-28 *\n\n'
    assert tag(text, "Round", "3") == (0, games, "")


def test_a_value_is_given_as_it_is_meant():
    text = '[Site "Dakar"]\n1. 32-28 *'
    games = '[Site "Dakar"]\n[site "Club \\"Thiès\\""]\n\n1. 32-28 *\n\n'
    assert tag(text, "site", 'Club "Thiès"') == (0, games, "")
    assert tag(text, "Site", "") == (0, '[Site ""]\n\n1. 32-28 *\n\n', "")


def test_a_tag_that_no_game_can_have():
    bad_name = "a tag's name needs one or more ASCII letters, digits or _, and nothing else"
    for name, value, message in [
        ("White Club", "Diaraf", bad_name),
        ("", "Diaraf", bad_name),
        ("White", b"S\xe8ne", "this tag isn't in UTF-8"),
        ("White", "A\nB", "a tag's value can't hold a line break"),
    ]:
        assert tag('[White "A"]\n1. 32-28 *', name, value) == (1, "", f"t: game 1: {message}\n")


def test_a_tag_that_is_refused_for_a_later_game():
    text = "1. 32-28 *\n1. 33-28 0-2\n1. 31-27 *"
    games = '[Result "2-0"]\n\n1. 32-28 2-0\n\n'
    assert tag(text, "Result", "2-0") == (1, games, "t: game 2: this game's result is 0-2\n")


def test_a_game_that_cannot_be_read():
    text = '[White "A"]\n1. 32-28 *\n\n[White "B"]\n1. 32-29 *'
    games = '[White "A"]\n[Round "3"]\n\n1. 32-28 *\n\n'
    report = "t:5:4: 32-29 is illegal: that piece can play 32-27 or 32-28\n"
    assert tag(text, "Round", "3") == (1, games, report)


def test_an_empty_file():
    for name in ["Round", "White Club"]:
        assert tag("", name, "3") == (0, "", "")


def test_a_write_that_fails():
    with open(os.devnull, "rb") as read_only:
        message = "can't write the output: Bad file descriptor\n"
        assert tag("1. 32-28 *", "Round", "3", stdout=read_only) == (1, "", message)


run_tests(globals())
