// A small stand-in for the federation's archive program. It reads the file, and the library does
// the rest.
#include <errno.h>
#include <inttypes.h>
#include <stdio.h>
#include <stdlib.h>
#include <string.h>

#include "draughts.h"

// The library's text has a size, and no zero byte after it.
static void print_and_free(draughts_Text text) {
  fwrite(text.data, 1, text.size, stdout);
  draughts_drop_Text(&text);
}

static void print_clean(const draughts_Game *game) {
  print_and_free(draughts_write_game(game, draughts_Routes_when_needed));
  putchar('\n');
}

static void print_expanded(const draughts_Game *game) {
  print_and_free(draughts_write_game(game, draughts_Routes_always));
  putchar('\n');
}

static void print_positions(const draughts_Game *game) {
  draughts_PlySlice plies = draughts_Game_all_plies(game);
  for (size_t i = 0; i < plies.size; i++) {
    const draughts_Ply *ply = &plies.data[i];
    printf("depth %" PRId64 ", move %" PRId64 ": ", ply->depth, ply->number);
    print_and_free(draughts_to_fen(&ply->after));
    putchar('\n');
  }
}

static void print_tag(const draughts_Game *game, const char *name) {
  draughts_StrOrNone tag = draughts_Game_tag(game, (draughts_Str){name, strlen(name)});
  if (tag.is_some) fwrite(tag.value.data, 1, tag.value.size, stdout);
  else putchar('?');
}

static void print_players(const draughts_Game *game) {
  print_tag(game, "White");
  fputs(" - ", stdout);
  print_tag(game, "Black");
  putchar('\n');
}

typedef void Printer(const draughts_Game *game);

static Printer *find_printer(const char *command) {
  if (strcmp(command, "clean") == 0) return print_clean;
  if (strcmp(command, "expand") == 0) return print_expanded;
  if (strcmp(command, "positions") == 0) return print_positions;
  if (strcmp(command, "players") == 0) return print_players;
  return NULL;
}

// Prints each game up to the first that's refused, and returns whether they were all good.
static bool print_games(const char *path, draughts_Bytes text, Printer *print) {
  int64_t offset = 0;
  for (;;) {
    draughts_GameOrNoneOrProblem next = draughts_read_next_game(text, &offset);
    if (next.kind == draughts_GameOrNoneOrProblem_failed) {
      draughts_Problem *problem = &next.failed;
      fprintf(stderr, "%s:%" PRId64 ":%" PRId64 ": %.*s\n", path, problem->line, problem->column,
              (int)problem->message.size, problem->message.data);
      draughts_drop_Problem(problem);
      return false;
    }
    if (!next.ok.is_some) return true;

    print(&next.ok.value);
    draughts_drop_Game(&next.ok.value);
  }
}

// Returns NULL and sets errno if the file can't be read.
static uint8_t *read_file(const char *path, size_t *size) {
  FILE *file = fopen(path, "rb");
  if (!file) return NULL;

  uint8_t *data = NULL;
  *size = 0;
  for (size_t capacity = 1 << 16; !feof(file) && !ferror(file); capacity *= 2) {
    uint8_t *larger = realloc(data, capacity);
    if (!larger) break;
    data = larger;
    *size += fread(data + *size, 1, capacity - *size, file);
  }

  int error = errno;
  if (!feof(file)) {
    free(data);
    data = NULL;
  }
  fclose(file);
  errno = error;
  return data;
}

int main(int argc, char **argv) {
  Printer *print = argc == 3 ? find_printer(argv[1]) : NULL;
  if (!print) {
    fputs("usage: archive clean|expand|positions|players FILE\n", stderr);
    return 2;
  }

  size_t size;
  uint8_t *data = read_file(argv[2], &size);
  if (!data) {
    perror(argv[2]);
    return 1;
  }

  bool is_good = print_games(argv[2], (draughts_Bytes){data, size}, print);
  free(data);
  if (fflush(stdout) != 0 || ferror(stdout)) {
    perror("can't write the output");
    return 1;
  }
  return is_good ? 0 : 1;
}
