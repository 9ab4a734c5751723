// A small stand-in for the federation's archive program. It reads the file, and the library does
// the rest. What the commands share comes first, and then each kind of command has a section.
#include <errno.h>
#include <fcntl.h>
#include <inttypes.h>
#include <signal.h>
#include <stdio.h>
#include <stdlib.h>
#include <string.h>
#include <unistd.h>

#include "draughts.h"

// ---- Files ----

typedef struct {
  const char *path;
  uint8_t *data;
  size_t size;
} Input;

// Returns NULL and sets errno if the file can't be read.
static uint8_t *read_file(const char *path, size_t *size) {
  FILE *file = fopen(path, "rb");
  if (!file) return NULL;

  uint8_t *data = NULL;
  *size = 0;
  for (size_t capacity = 1 << 16; !feof(file) && !ferror(file); capacity *= 2) {
    uint8_t *larger = realloc(data, capacity);
    if (!larger) break;
    data = larger;
    *size += fread(data + *size, 1, capacity - *size, file);
  }

  int error = errno;
  if (!feof(file)) {
    free(data);
    data = NULL;
  }
  fclose(file);
  errno = error;
  return data;
}

// Returns whether the file was read, and then the caller frees its data. If not, it says why.
static bool load(const char *path, Input *input) {
  input->path = path;
  input->data = read_file(path, &input->size);
  if (!input->data) perror(path);
  return input->data != NULL;
}

static draughts_Bytes text_of(const Input *input) {
  return (draughts_Bytes){input->data, input->size};
}

static const char output_failed[] = "can't write the output";

// Ends a stream's writing with fflush or fclose, and returns whether all that it was given was
// written. If not, it says so.
static bool finish_writing(FILE *stream, int finish(FILE *), const char *complaint) {
  bool has_failed = ferror(stream);
  if (finish(stream) == 0 && !has_failed) return true;
  perror(complaint);
  return false;
}

// ---- Reading and printing games ----

// A walk through a file's games, which ends at the first that's refused.
typedef struct {
  Input input;
  int64_t offset;
  bool is_refused;
} Walk;

// Returns whether there's another game, and then the caller drops it. It reports a refusal.
static bool next_game(Walk *walk, draughts_Game *game) {
  if (walk->is_refused) return false;

  draughts_GameOrNoneOrProblem next = draughts_read_next_game(text_of(&walk->input), &walk->offset);
  if (next.kind == draughts_GameOrNoneOrProblem_failed) {
    draughts_Problem *problem = &next.failed;
    fprintf(stderr, "%s:%" PRId64 ":%" PRId64 ": %.*s\n", walk->input.path, problem->line,
            problem->column, (int)problem->message.size, problem->message.data);
    draughts_drop_Problem(problem);
    walk->is_refused = true;
    return false;
  }

  if (next.ok.is_some) *game = next.ok.value;
  return next.ok.is_some;
}

// Frees the file's data, and returns the exit code, which is 1 after a refusal or a failed write.
static int end_walk(Walk *walk) {
  free(walk->input.data);
  bool is_printed = finish_writing(stdout, fflush, output_failed);
  return is_printed && !walk->is_refused ? 0 : 1;
}

// The library's text has a size, and no zero byte after it.
static void print_and_free(draughts_Text text) {
  fwrite(text.data, 1, text.size, stdout);
  draughts_drop_Text(&text);
}

static void print_clean(const draughts_Game *game) {
  print_and_free(draughts_write_game(game, draughts_Routes_when_needed));
  putchar('\n');
}

static void write_player(FILE *stream, draughts_StrOrNone name) {
  if (name.is_some) fwrite(name.value.data, 1, name.value.size, stream);
  else fputc('?', stream);
}

static void write_players(FILE *stream, draughts_StrOrNone white, draughts_StrOrNone black) {
  write_player(stream, white);
  fputs(" - ", stream);
  write_player(stream, black);
}

// ---- clean, expand, positions and players ----

static void print_expanded(const draughts_Game *game) {
  print_and_free(draughts_write_game(game, draughts_Routes_always));
  putchar('\n');
}

static void print_positions(const draughts_Game *game) {
  draughts_PlySlice plies = draughts_Game_all_plies(game);
  for (size_t i = 0; i < plies.size; i++) {
    const draughts_Ply *ply = &plies.data[i];
    printf("depth %" PRId64 ", move %" PRId64 ": ", ply->depth, ply->number);
    print_and_free(draughts_to_fen(&ply->after));
    putchar('\n');
  }
}

static draughts_StrOrNone game_tag(const draughts_Game *game, const char *name) {
  return draughts_Game_tag(game, (draughts_Str){name, strlen(name)});
}

static void print_players(const draughts_Game *game) {
  write_players(stdout, game_tag(game, "White"), game_tag(game, "Black"));
  putchar('\n');
}

typedef void Printer(const draughts_Game *game);

static Printer *find_printer(const char *command) {
  if (strcmp(command, "clean") == 0) return print_clean;
  if (strcmp(command, "expand") == 0) return print_expanded;
  if (strcmp(command, "positions") == 0) return print_positions;
  if (strcmp(command, "players") == 0) return print_players;
  return NULL;
}

// Returns the exit code, which is 1 for any failure.
static int run_print(const char *path, Printer *print) {
  Walk walk = {0};
  if (!load(path, &walk.input)) return 1;

  draughts_Game game;
  while (next_game(&walk, &game)) {
    print(&game);
    draughts_drop_Game(&game);
  }
  return end_walk(&walk);
}

// ---- tag ----

static draughts_Bytes bytes_of(const char *text) {
  return (draughts_Bytes){(const uint8_t *)text, strlen(text)};
}

// Returns the exit code, which is 1 for any failure.
static int run_tag(const char *path, const char *name, const char *value) {
  Walk walk = {0};
  if (!load(path, &walk.input)) return 1;

  draughts_Game game;
  for (int64_t number = 1; next_game(&walk, &game); number++) {
    draughts_NothingOrBadTag set = draughts_Game_set_tag(&game, bytes_of(name), bytes_of(value));
    if (set.kind == draughts_NothingOrBadTag_ok) {
      print_clean(&game);
    } else {
      draughts_Text *why = &set.failed.message;
      fprintf(stderr, "%s: game %" PRId64 ": %.*s\n", path, number, (int)why->size, why->data);
      draughts_drop_BadTag(&set.failed);
      walk.is_refused = true;
    }
    draughts_drop_Game(&game);
  }
  return end_walk(&walk);
}

// ---- sift ----

static draughts_StrOrNone listed_tag(draughts_TagList tags, const char *name) {
  for (size_t i = 0; i < tags.size; i++) {
    const draughts_Tag *tag = &tags.data[i];
    if (tag->name.size == strlen(name) && memcmp(tag->name.data, name, tag->name.size) == 0) {
      return (draughts_StrOrNone){.is_some = true, .value = {tag->value.data, tag->value.size}};
    }
  }
  return (draughts_StrOrNone){.is_some = false};
}

static void report_entry(const char *path, int64_t number, const draughts_SetAside *entry) {
  const draughts_Problem *problem = &entry->problem;
  fprintf(stderr, "%s:%" PRId64 ":%" PRId64 ": game %" PRId64 " (", path, problem->line,
          problem->column, number);
  write_players(stderr, listed_tag(entry->tags, "White"), listed_tag(entry->tags, "Black"));
  fprintf(stderr, "): %.*s\n", (int)problem->message.size, problem->message.data);
}

typedef struct {
  int64_t filed, set_aside;
} Counts;

// Prints each good game, and reports each other entry and copies it. It stops if a write fails.
static Counts sift_entries(const Input *input, FILE *aside) {
  Counts counts = {0, 0};
  draughts_Bookmark bookmark;
  draughts_Bookmark_new(&bookmark);
  while (!ferror(stdout) && !ferror(stderr) && !ferror(aside)) {
    draughts_EntryOrNone next = draughts_read_next_entry(text_of(input), &bookmark);
    if (!next.is_some) break;

    draughts_Entry *entry = &next.value;
    if (entry->verdict.kind == draughts_Verdict_game) {
      print_clean(&entry->verdict.game);
      counts.filed++;
    } else {
      report_entry(input->path, entry->number, &entry->verdict.set_aside);
      fwrite(input->data + entry->start, 1, entry->end - entry->start, aside);
      counts.set_aside++;
    }
    draughts_drop_Entry(entry);
  }
  return counts;
}

// Returns the exit code, which is 1 if an entry was set aside, and 2 if a file or a write failed.
static int run_sift(const char *path, const char *aside_path) {
  // A closed pipe, or a limit on a file's size, is a failed write like any other.
  signal(SIGPIPE, SIG_IGN);
  signal(SIGXFSZ, SIG_IGN);
  setvbuf(stderr, NULL, _IOLBF, BUFSIZ);

  // ASIDE would take the place of a stream that's closed, and get the games or the reports too.
  if (fcntl(STDOUT_FILENO, F_GETFD) < 0 || fcntl(STDERR_FILENO, F_GETFD) < 0) {
    perror(output_failed);
    return 2;
  }

  Input input;
  if (!load(path, &input)) return 2;

  // With x, it fails if the file is already there.
  FILE *aside = fopen(aside_path, "wbx");
  if (!aside) {
    perror(aside_path);
    free(input.data);
    return 2;
  }

  Counts counts = sift_entries(&input, aside);
  bool is_copied = finish_writing(aside, fclose, aside_path);
  bool is_printed = finish_writing(stdout, fclose, output_failed);
  free(input.data);
  if (!is_copied || !is_printed || ferror(stderr)) return 2;

  fprintf(stderr, "%" PRId64 " filed, %" PRId64 " set aside\n", counts.filed, counts.set_aside);
  if (ferror(stderr)) return 2;
  return counts.set_aside == 0 ? 0 : 1;
}

// ---- The command line ----

int main(int argc, char **argv) {
  if (argc == 4 && strcmp(argv[1], "sift") == 0) return run_sift(argv[2], argv[3]);
  if (argc == 5 && strcmp(argv[1], "tag") == 0) return run_tag(argv[2], argv[3], argv[4]);

  Printer *print = argc == 3 ? find_printer(argv[1]) : NULL;
  if (!print) {
    fputs("usage: archive clean|expand|positions|players FILE\n", stderr);
    fputs("       archive sift FILE ASIDE\n", stderr);
    fputs("       archive tag FILE NAME VALUE\n", stderr);
    return 2;
  }

  return run_print(argv[2], print);
}
