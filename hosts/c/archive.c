// A small stand-in for the federation's archive program. It reads the file, and the library does
// the rest.
#include <errno.h>
#include <fcntl.h>
#include <inttypes.h>
#include <signal.h>
#include <stdio.h>
#include <stdlib.h>
#include <string.h>
#include <unistd.h>

#include "draughts.h"

// The library's text has a size, and no zero byte after it.
static void print_and_free(draughts_Text text) {
  fwrite(text.data, 1, text.size, stdout);
  draughts_drop_Text(&text);
}

static void print_clean(const draughts_Game *game) {
  print_and_free(draughts_write_game(game, draughts_Routes_when_needed));
  putchar('\n');
}

static void print_expanded(const draughts_Game *game) {
  print_and_free(draughts_write_game(game, draughts_Routes_always));
  putchar('\n');
}

static void print_positions(const draughts_Game *game) {
  draughts_PlySlice plies = draughts_Game_all_plies(game);
  for (size_t i = 0; i < plies.size; i++) {
    const draughts_Ply *ply = &plies.data[i];
    printf("depth %" PRId64 ", move %" PRId64 ": ", ply->depth, ply->number);
    print_and_free(draughts_to_fen(&ply->after));
    putchar('\n');
  }
}

static void print_tag(const draughts_Game *game, const char *name) {
  draughts_StrOrNone tag = draughts_Game_tag(game, (draughts_Str){name, strlen(name)});
  if (tag.is_some) fwrite(tag.value.data, 1, tag.value.size, stdout);
  else putchar('?');
}

static void print_players(const draughts_Game *game) {
  print_tag(game, "White");
  fputs(" - ", stdout);
  print_tag(game, "Black");
  putchar('\n');
}

typedef void Printer(const draughts_Game *game);

static Printer *find_printer(const char *command) {
  if (strcmp(command, "clean") == 0) return print_clean;
  if (strcmp(command, "expand") == 0) return print_expanded;
  if (strcmp(command, "positions") == 0) return print_positions;
  if (strcmp(command, "players") == 0) return print_players;
  return NULL;
}

typedef struct {
  const char *name, *value;
} NewTag;

static draughts_Bytes bytes_of(const char *text) {
  return (draughts_Bytes){(const uint8_t *)text, strlen(text)};
}

// Returns whether the tag was set. If not, it says why.
static bool set_tag(const char *path, int64_t number, draughts_Game *game, const NewTag *tag) {
  draughts_NothingOrBadTag set =
      draughts_Game_set_tag(game, bytes_of(tag->name), bytes_of(tag->value));
  if (set.kind == draughts_NothingOrBadTag_ok) return true;

  draughts_Text *message = &set.failed.message;
  fprintf(stderr, "%s: game %" PRId64 ": %.*s\n", path, number, (int)message->size, message->data);
  draughts_drop_BadTag(&set.failed);
  return false;
}

// Prints each game up to the first that's refused, and returns whether they were all good. Unless
// `tag` is NULL, it's set in each game first.
static bool print_games(const char *path, draughts_Bytes text, const NewTag *tag, Printer *print) {
  int64_t offset = 0;
  for (int64_t number = 1;; number++) {
    draughts_GameOrNoneOrProblem next = draughts_read_next_game(text, &offset);
    if (next.kind == draughts_GameOrNoneOrProblem_failed) {
      draughts_Problem *problem = &next.failed;
      fprintf(stderr, "%s:%" PRId64 ":%" PRId64 ": %.*s\n", path, problem->line, problem->column,
              (int)problem->message.size, problem->message.data);
      draughts_drop_Problem(problem);
      return false;
    }
    if (!next.ok.is_some) return true;

    bool is_good = !tag || set_tag(path, number, &next.ok.value, tag);
    if (is_good) print(&next.ok.value);
    draughts_drop_Game(&next.ok.value);
    if (!is_good) return false;
  }
}

// Returns NULL and sets errno if the file can't be read.
static uint8_t *read_file(const char *path, size_t *size) {
  FILE *file = fopen(path, "rb");
  if (!file) return NULL;

  uint8_t *data = NULL;
  *size = 0;
  for (size_t capacity = 1 << 16; !feof(file) && !ferror(file); capacity *= 2) {
    uint8_t *larger = realloc(data, capacity);
    if (!larger) break;
    data = larger;
    *size += fread(data + *size, 1, capacity - *size, file);
  }

  int error = errno;
  if (!feof(file)) {
    free(data);
    data = NULL;
  }
  fclose(file);
  errno = error;
  return data;
}

static void report_player(draughts_TagList tags, const char *name) {
  for (size_t i = 0; i < tags.size; i++) {
    const draughts_Tag *tag = &tags.data[i];
    if (tag->name.size == strlen(name) && memcmp(tag->name.data, name, tag->name.size) == 0) {
      fwrite(tag->value.data, 1, tag->value.size, stderr);
      return;
    }
  }
  fputc('?', stderr);
}

static void report_entry(const char *path, int64_t number, const draughts_SetAside *entry) {
  const draughts_Problem *problem = &entry->problem;
  fprintf(stderr, "%s:%" PRId64 ":%" PRId64 ": game %" PRId64 " (", path, problem->line,
          problem->column, number);
  report_player(entry->tags, "White");
  fputs(" - ", stderr);
  report_player(entry->tags, "Black");
  fprintf(stderr, "): %.*s\n", (int)problem->message.size, problem->message.data);
}

typedef struct {
  int64_t filed, set_aside;
} Counts;

// Prints each good game, and reports each other entry and copies it. It stops if a write fails.
static Counts sift_entries(const char *path, draughts_Bytes text, FILE *aside) {
  Counts counts = {0, 0};
  draughts_Bookmark bookmark;
  draughts_Bookmark_new(&bookmark);
  while (!ferror(stdout) && !ferror(stderr) && !ferror(aside)) {
    draughts_EntryOrNone next = draughts_read_next_entry(text, &bookmark);
    if (!next.is_some) break;

    draughts_Entry *entry = &next.value;
    if (entry->verdict.kind == draughts_Verdict_game) {
      print_clean(&entry->verdict.game);
      counts.filed++;
    } else {
      report_entry(path, entry->number, &entry->verdict.set_aside);
      fwrite(text.data + entry->start, 1, entry->end - entry->start, aside);
      counts.set_aside++;
    }
    draughts_drop_Entry(entry);
  }
  return counts;
}

// Closes a stream, and returns whether all that it was given was written. If not, it says so.
static bool finish_writing(FILE *stream, const char *complaint) {
  bool has_failed = ferror(stream);
  if (fclose(stream) == 0 && !has_failed) return true;
  perror(complaint);
  return false;
}

// Returns the exit code.
static int sift(const char *path, const char *aside_path) {
  // A closed pipe, or a limit on a file's size, is a failed write like any other.
  signal(SIGPIPE, SIG_IGN);
  signal(SIGXFSZ, SIG_IGN);
  setvbuf(stderr, NULL, _IOLBF, BUFSIZ);

  // ASIDE would take the place of a stream that's closed, and get the games or the reports too.
  if (fcntl(STDOUT_FILENO, F_GETFD) < 0 || fcntl(STDERR_FILENO, F_GETFD) < 0) {
    perror("can't write the output");
    return 2;
  }

  size_t size;
  uint8_t *data = read_file(path, &size);
  if (!data) {
    perror(path);
    return 2;
  }

  // With x, it fails if the file is already there.
  FILE *aside = fopen(aside_path, "wbx");
  if (!aside) {
    perror(aside_path);
    free(data);
    return 2;
  }

  Counts counts = sift_entries(path, (draughts_Bytes){data, size}, aside);
  bool is_copied = finish_writing(aside, aside_path);
  bool is_printed = finish_writing(stdout, "can't write the output");
  free(data);
  if (!is_copied || !is_printed || ferror(stderr)) return 2;

  fprintf(stderr, "%" PRId64 " filed, %" PRId64 " set aside\n", counts.filed, counts.set_aside);
  if (ferror(stderr)) return 2;
  return counts.set_aside == 0 ? 0 : 1;
}

// Returns the exit code.
static int print_file(const char *path, const NewTag *tag, Printer *print) {
  size_t size;
  uint8_t *data = read_file(path, &size);
  if (!data) {
    perror(path);
    return 1;
  }

  bool is_good = print_games(path, (draughts_Bytes){data, size}, tag, print);
  free(data);
  if (fflush(stdout) != 0 || ferror(stdout)) {
    perror("can't write the output");
    return 1;
  }
  return is_good ? 0 : 1;
}

int main(int argc, char **argv) {
  if (argc == 4 && strcmp(argv[1], "sift") == 0) return sift(argv[2], argv[3]);
  if (argc == 5 && strcmp(argv[1], "tag") == 0) {
    return print_file(argv[2], &(NewTag){.name = argv[3], .value = argv[4]}, print_clean);
  }

  Printer *print = argc == 3 ? find_printer(argv[1]) : NULL;
  if (!print) {
    fputs("usage: archive clean|expand|positions|players FILE\n", stderr);
    fputs("       archive sift FILE ASIDE\n", stderr);
    fputs("       archive tag FILE NAME VALUE\n", stderr);
    return 2;
  }

  return print_file(argv[2], NULL, print);
}
