// Checks what a C program sees of a game, a refusal, an entry and a tag that it sets.
#undef NDEBUG
#include <assert.h>
#include <stdlib.h>
#include <string.h>

#include "draughts.h"

#define SAYS(text, expected) \
  ((text).size == strlen(expected) && memcmp((text).data, expected, (text).size) == 0)

static draughts_Bytes bytes_of(const char *text) {
  return (draughts_Bytes){(const uint8_t *)text, strlen(text)};
}

static draughts_GameOrProblem read_string(const char *text) {
  return draughts_read_game(bytes_of(text));
}

static void test_a_game(void) {
  draughts_GameOrProblem read = read_string("[FEN \"W:W32:B19,28\"] 7. 32x14! {fin} 1-0");
  assert(read.kind == draughts_GameOrProblem_ok);
  assert(draughts_Game_outcome(&read.ok) == draughts_Outcome_white_won);

  draughts_Position start = draughts_Game_starting_position(&read.ok);
  assert(draughts_Position_piece_on(&start, 28) == draughts_Piece_black_man);

  draughts_PlySlice plies = draughts_Game_all_plies(&read.ok);
  assert(plies.size == 1);
  const draughts_Ply *ply = &plies.data[0];
  assert(ply->number == 7 && ply->depth == 0 && !ply->previous.is_some);
  assert(ply->move.from == 32 && ply->move.to == 14);
  assert(ply->move.via.size == 1 && ply->move.via.data[0] == 23);
  assert(ply->captured == (1ull << 19 | 1ull << 28));
  assert(ply->after.white == 1ull << 14 && ply->after.black == 0);

  draughts_ItemSlice items = draughts_Game_all_items(&read.ok);
  assert(items.size == 3 && items.data[0].kind == draughts_Item_ply);
  assert(items.data[1].kind == draughts_Item_mark && SAYS(items.data[1].mark, "!"));
  assert(items.data[2].kind == draughts_Item_comment && SAYS(items.data[2].comment, "fin"));

  draughts_TagList tags = draughts_Game_all_tags(&read.ok);
  assert(tags.size == 1 && SAYS(tags.data[0].name, "FEN"));
  draughts_drop_TagList(&tags);
  draughts_drop_Game(&read.ok);
}

static void expect_refusal(draughts_GameOrProblem read, draughts_Reason reason, int64_t column) {
  assert(read.kind == draughts_GameOrProblem_failed);
  assert(read.failed.reason == reason && read.failed.line == 1 && read.failed.column == column);
  draughts_drop_Problem(&read.failed);
}

static void test_refusals(void) {
  expect_refusal(read_string("1. 32-28 19-23 2. 31-27"), draughts_Reason_illegal_move, 19);
  expect_refusal(read_string("1. 32-28 {Thi\xe8s}"), draughts_Reason_encoding, 10);
  expect_refusal(draughts_read_game((draughts_Bytes){NULL, 0}), draughts_Reason_no_game, 1);
}

// Each cut gets a buffer of its own, with no zero byte or other slack after it.
static void test_a_score_that_is_cut_off(void) {
  const char *score = "[Site \"Thiès\"]\n32-28 {é} (31-27)";
  for (size_t size = 1; size <= strlen(score); size++) {
    uint8_t *cut = malloc(size);
    assert(cut);
    memcpy(cut, score, size);
    draughts_GameOrProblem read = draughts_read_game((draughts_Bytes){cut, size});
    free(cut);

    bool is_whole = strchr("]\n8 })", score[size - 1]) && size >= 15;
    assert((read.kind == draughts_GameOrProblem_ok) == is_whole);
    if (is_whole) {
      draughts_drop_Game(&read.ok);
    } else {
      assert(read.failed.line == (size < 15 ? 1 : 2));
      draughts_drop_Problem(&read.failed);
    }
  }
}

static void test_entries(void) {
  const char *typed = "[White \"A\"] 32-29 *\n\n[White \"B\"] 32-28 2-0\n";
  draughts_Bytes text = {(const uint8_t *)typed, strlen(typed)};
  draughts_Bookmark bookmark;
  draughts_Bookmark_new(&bookmark);

  draughts_EntryOrNone bad = draughts_read_next_entry(text, &bookmark);
  assert(bad.is_some && bad.value.number == 1 && bad.value.start == 0 && bad.value.end == 21);
  assert(bad.value.verdict.kind == draughts_Verdict_set_aside);
  const draughts_SetAside *aside = &bad.value.verdict.set_aside;
  assert(aside->problem.reason == draughts_Reason_illegal_move && aside->problem.column == 13);
  assert(aside->tags.size == 1 && SAYS(aside->tags.data[0].value, "A"));
  draughts_drop_Entry(&bad.value);

  draughts_EntryOrNone good = draughts_read_next_entry(text, &bookmark);
  assert(good.is_some && good.value.number == 2 && good.value.start == 21 && good.value.end == 43);
  assert(good.value.verdict.kind == draughts_Verdict_game);
  assert(draughts_Game_outcome(&good.value.verdict.game) == draughts_Outcome_white_won);
  draughts_drop_Entry(&good.value);

  assert(!draughts_read_next_entry(text, &bookmark).is_some);
  draughts_Bookmark_new(&bookmark);
  assert(!draughts_read_next_entry((draughts_Bytes){NULL, 0}, &bookmark).is_some);
}

static void test_a_game_keeps_its_own_copy_of_a_tag(void) {
  draughts_GameOrProblem read = read_string("[White \"Baba Si\"] 1. 32-28 *");
  assert(read.kind == draughts_GameOrProblem_ok);

  // One tag is replaced, and one is added.
  const char *names[] = {"White", "Annotator"};
  for (size_t i = 0; i < 2; i++) {
    char name[16], value[] = "Baba Sy";
    strcpy(name, names[i]);
    draughts_NothingOrBadTag set = draughts_Game_set_tag(&read.ok, bytes_of(name), bytes_of(value));
    assert(set.kind == draughts_NothingOrBadTag_ok);
    memset(name, 'x', sizeof name);
    memset(value, 'x', sizeof value);

    draughts_Str asked = {names[i], strlen(names[i])};
    draughts_StrOrNone tag = draughts_Game_tag(&read.ok, asked);
    assert(tag.is_some && SAYS(tag.value, "Baba Sy"));
  }
  draughts_drop_Game(&read.ok);
}

static void test_tags_that_are_refused(void) {
  const char *clean = "[White \"A\"]\n\n1. 32-28 *\n";
  draughts_GameOrProblem read = read_string(clean);
  assert(read.kind == draughts_GameOrProblem_ok);

  draughts_Bytes tags[][2] = {
      {bytes_of("White Club"), bytes_of("Diaraf")},
      {{NULL, 0}, {NULL, 0}},
      {bytes_of("Thi\xe8s"), bytes_of("Diaraf")},
      {bytes_of("White"), bytes_of("S\xe8ne")},
  };
  for (size_t i = 0; i < sizeof tags / sizeof *tags; i++) {
    draughts_NothingOrBadTag set = draughts_Game_set_tag(&read.ok, tags[i][0], tags[i][1]);
    assert(set.kind == draughts_NothingOrBadTag_failed && set.failed.message.size > 0);
    draughts_drop_BadTag(&set.failed);

    draughts_Text score = draughts_write_game(&read.ok, draughts_Routes_when_needed);
    assert(SAYS(score, clean));
    draughts_drop_Text(&score);
  }
  draughts_drop_Game(&read.ok);
}

int main(void) {
  test_a_game();
  test_refusals();
  test_a_score_that_is_cut_off();
  test_entries();
  test_a_game_keeps_its_own_copy_of_a_tag();
  test_tags_that_are_refused();
}
