// A small caller, which does what the forum does for each post.
//
//     lookup TABLES DESCRIPTION
#include "birdband.h"
#include <stdio.h>
#include <stdlib.h>
#include <string.h>

// The library's text has no zero byte after it, so print it with "%.*s".
#define TEXT(text) (int)(text).size, (text).data

static birdband_Bytes read_file(const char *path) {
  FILE *file = fopen(path, "rb");
  long size = file && fseek(file, 0, SEEK_END) == 0 ? ftell(file) : -1;
  uint8_t *data = size >= 0 ? malloc((size_t)size + 1) : NULL;
  if (!data || fseek(file, 0, SEEK_SET) != 0 || fread(data, 1, size, file) != (size_t)size) {
    perror(path);
    exit(2);
  }
  fclose(file);
  return (birdband_Bytes){data, (size_t)size};
}

static void print_study(const birdband_Rewriting *written) {
  printf("  %.*s: %.*s\n", TEXT(written->study_name), TEXT(written->text));
}

static int look_up(const birdband_Studies *studies, const char *description) {
  birdband_Bytes bytes = {(const uint8_t *)description, strlen(description)};
  birdband_ReportOrUnreadable report = birdband_Studies_report(studies, bytes);
  if (report.kind == birdband_ReportOrUnreadable_failed) {
    birdband_Unreadable problem = report.failed;
    birdband_Str advice = birdband_description_advice(&problem);
    fprintf(stderr, "Can't read \"%.*s\" at byte %lld: %.*s\n", (int)(problem.end - problem.start),
            description + problem.start, (long long)problem.start, TEXT(advice));
    return 1;
  }

  birdband_Text words = birdband_in_words(&report.ok.sighting);
  printf("%.*s\n", TEXT(words));
  birdband_drop_Text(&words);

  if (report.ok.matches.size == 0) puts("  No study fits.");
  for (size_t i = 0; i < report.ok.matches.size; i++) print_study(&report.ok.matches.data[i]);

  birdband_NearMissList near_misses = report.ok.near_misses;
  if (near_misses.size > 0) puts("Near misses:");
  for (size_t i = 0; i < near_misses.size; i++) print_study(&near_misses.data[i].written);

  birdband_drop_Report(&report.ok);
  return 0;
}

int main(int argc, char **argv) {
  if (argc != 3) {
    fputs("usage: lookup TABLES DESCRIPTION\n", stderr);
    return 2;
  }

  birdband_Bytes tables = read_file(argv[1]);
  birdband_StudiesOrBadTable studies = birdband_Studies_read(tables);
  free((void *)tables.data);
  if (studies.kind == birdband_StudiesOrBadTable_failed) {
    birdband_Str advice = birdband_table_advice(&studies.failed);
    fprintf(stderr, "%s:%lld: %.*s\n", argv[1], (long long)studies.failed.line, TEXT(advice));
    return 2;
  }

  int status = look_up(&studies.ok, argv[2]);
  birdband_drop_Studies(&studies.ok);
  return status;
}
