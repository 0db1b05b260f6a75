// Tests of what only a C caller can see: the structs, the memory, threads and large input.
#include "birdband.h"
#include <assert.h>
#include <pthread.h>
#include <stdlib.h>
#include <string.h>

#define COUNT(array) (sizeof(array) / sizeof(array)[0])

static const char tables[] =
    "study Terns\n"
    "band R red\nband B blue\nband M metal\nband Gf green flag lettered @#\n"
    "group color R B\n"
    "layout UL: Gf  LL: color color  LR: M\n"
    "write {UL},{LL}:{UR},{LR}\n"
    "bare -\nunseen U\nlettering (*)\n";

static birdband_Studies studies;

static birdband_Bytes bytes_of(const char *text) {
  return (birdband_Bytes){(const uint8_t *)text, strlen(text)};
}

static bool equals(birdband_Text text, const char *expected) {
  return text.size == strlen(expected) && memcmp(text.data, expected, text.size) == 0;
}

static birdband_Report report_on(const char *description) {
  birdband_ReportOrUnreadable report = birdband_Studies_report(&studies, bytes_of(description));
  assert(report.kind == birdband_ReportOrUnreadable_ok);
  return report.ok;
}

static void test_the_record(void) {
  birdband_Report report = report_on("UL green flag A1; LL blue or green over red; UR none");
  assert(report.sighting.kind == birdband_Sighting_sided);
  birdband_Leg left = report.sighting.sided.left, right = report.sighting.sided.right;
  assert(left.kind == birdband_Leg_halves && right.kind == birdband_Leg_halves);
  assert(right.halves.upper.kind == birdband_View_bare);
  assert(right.halves.lower.kind == birdband_View_unseen);

  assert(left.halves.upper.kind == birdband_View_banded);
  birdband_Band flag = left.halves.upper.banded.bands.data[0];
  assert(flag.shape == birdband_Shape_flag && flag.lettering.kind == birdband_Lettering_reads);
  assert(equals(flag.lettering.reads.data[0], "A1"));

  assert(left.halves.lower.kind == birdband_View_banded);
  birdband_BandList lower = left.halves.lower.banded.bands;
  assert(lower.size == 2 && lower.data[0].colors.size == 2);
  assert(lower.data[0].colors.data[1] == birdband_Color_green);
  assert(lower.data[1].colors.data[0] == birdband_Color_red);

  assert(report.matches.size == 1);
  birdband_Rewriting match = report.matches.data[0];
  assert(equals(match.study_name, "Terns") && equals(match.notation, "Gf(A1),BR:-,U"));
  assert(match.notes.size == 1 && equals(match.notes.data[0], "lower left: blue or green over red"));
  birdband_drop_Report(&report);
}

static void test_near_misses(void) {
  birdband_Report report = report_on("LL red over pink");
  assert(report.matches.size == 0 && report.near_misses.size == 1);
  birdband_NearMiss near = report.near_misses.data[0];
  assert(equals(near.written.study_name, "Terns") && equals(near.written.notation, "U,R?:U,U"));
  assert(near.written.notes.size == 2 && near.slips.size == 1);
  assert(equals(near.written.notes.data[1], "near miss: lower left band 2 may be red or blue"));

  birdband_Slip slip = near.slips.data[0];
  assert(slip.kind == birdband_SlipKind_color);
  assert(equals(slip.words, "lower left band 2 may be red or blue"));
  assert(slip.place.is_some && slip.place.value.leg == birdband_LegName_left);
  assert(slip.place.value.extent == birdband_Extent_lower);
  assert(slip.band_number.is_some && slip.band_number.value == 2);
  assert(slip.colors.size == 2 && slip.colors.data[1] == birdband_Color_blue);
  birdband_drop_Report(&report);

  report = report_on("LR red over blue");
  assert(report.near_misses.size == 1 && report.near_misses.data[0].slips.size == 1);
  slip = report.near_misses.data[0].slips.data[0];
  assert(slip.kind == birdband_SlipKind_sides && !slip.place.is_some && !slip.band_number.is_some);
  birdband_drop_Report(&report);
}

static void test_refusals(void) {
  birdband_ReportOrUnreadable report = birdband_Studies_report(&studies, bytes_of("left: \xff"));
  assert(report.kind == birdband_ReportOrUnreadable_failed);
  assert(report.failed.reason == birdband_Reason_unknown_word && report.failed.start == 6);

  birdband_SightingOrUnreadable sighting = birdband_read_sighting((birdband_Bytes){NULL, 0});
  assert(sighting.kind == birdband_SightingOrUnreadable_failed);
  assert(sighting.failed.reason == birdband_Reason_empty);

  birdband_StudiesOrBadTable bad = birdband_Studies_read(bytes_of("study S\nband R rouge"));
  assert(bad.kind == birdband_StudiesOrBadTable_failed);
  assert(bad.failed.mistake == birdband_Mistake_bad_band && bad.failed.line == 2);
}

static void *post_repeatedly(void *argument) {
  const char **description_and_text = argument;
  for (int i = 0; i < 2000; i++) {
    birdband_Report report = report_on(description_and_text[0]);
    bool is_near = strstr(description_and_text[1], "near miss") != NULL;
    assert(report.matches.size == !is_near && report.near_misses.size == is_near);
    birdband_Rewriting written = is_near ? report.near_misses.data[0].written : report.matches.data[0];
    assert(equals(written.text, description_and_text[1]));
    birdband_drop_Report(&report);
  }
  return NULL;
}

static void test_threads_share_the_studies(void) {
  const char *posts[][2] = {{"LL red/blue", "U,RB:U,U"}, {"LL blue/red", "U,BR:U,U"},
                            {"?:-,M", "U,U:-,M"}, {"UL Gf(E7)", "Gf(E7),U:U,U"},
                            {"LL red", "U,R:U,U (near miss: lower left may be missing a band)"}};
  pthread_t threads[COUNT(posts)];
  for (size_t i = 0; i < COUNT(posts); i++) {
    if (pthread_create(&threads[i], NULL, post_repeatedly, posts[i]) != 0) abort();
  }
  for (size_t i = 0; i < COUNT(posts); i++) pthread_join(threads[i], NULL);
}

// Returns whether the description was read. If it wasn't, the refusal has to point inside it.
static bool is_read(const char *description) {
  birdband_ReportOrUnreadable report = birdband_Studies_report(&studies, bytes_of(description));
  if (report.kind == birdband_ReportOrUnreadable_ok) {
    birdband_drop_Report(&report.ok);
    return true;
  }
  assert(report.failed.start <= report.failed.end);
  assert((size_t)report.failed.end <= strlen(description));
  return false;
}

static bool is_too_long(birdband_Unreadable problem, size_t size) {
  return problem.reason == birdband_Reason_too_long && problem.start == 1000 &&
         (size_t)problem.end == size;
}

// Each is read or refused on its merits at 1,000 bytes, and refused for its length at a megabyte.
static void test_huge_descriptions(void) {
  static char text[1 << 20];
  const struct { const char *piece; bool is_read; } cases[] = {
      {"R?/", true}, {"red, ", true}, {"red or ", true}, {"W A1 or A2/", true}, {"the ", true},
      {" ", true},   {"dark ", true}, {"?", false},      {"R", false},          {"upper red; ", false},
      {"R or W/", false}, {"R/either R or W/", true}};
  for (size_t i = 0; i < COUNT(cases); i++) {
    char *end = stpcpy(text, "left: ");
    while (end + strlen(cases[i].piece) <= text + 996) end = stpcpy(end, cases[i].piece);
    memset(end, ' ', text + 996 - end);
    strcpy(text + 996, " red");
    assert(is_read(text) == cases[i].is_read);

    while (end < text + sizeof text - 32) end = stpcpy(end, cases[i].piece);
    strcpy(end, " red");
    birdband_ReportOrUnreadable report = birdband_Studies_report(&studies, bytes_of(text));
    assert(report.kind == birdband_ReportOrUnreadable_failed);
    assert(is_too_long(report.failed, strlen(text)));
    birdband_SightingOrUnreadable sighting = birdband_read_sighting(bytes_of(text));
    assert(sighting.kind == birdband_SightingOrUnreadable_failed);
    assert(is_too_long(sighting.failed, strlen(text)));
  }
}

static void test_a_slip_among_a_thousand_bytes_of_guesses(void) {
  char text[1001];
  memset(text, 'B', sizeof text);
  memcpy(text, "LL: ", 4);
  memcpy(text + 504, "?/pink/", 7);
  strcpy(text + 999, "?");

  birdband_Report report = report_on(text);
  assert(report.near_misses.size == 1);
  birdband_SlipList slips = report.near_misses.data[0].slips;
  assert(slips.size == 1 && equals(slips.data[0].words, "lower left band 501 may be red or blue"));
  birdband_drop_Report(&report);
}

static void test_jumbled_descriptions(void) {
  const char *pieces[] = {"left ", "R", "L ", "UL ", "upper ", "other ", "red ", "Gf", "flag ", "or ",
                          "/", "below ", "?", "*", "-", ":", ",", ";", "(", ")", "'", "\xe2\x80\x99",
                          "\xe2", "A1", "code ", "none ", "maybe ", "dark ", " "};
  int read_count = 0;
  srand(1);
  for (int i = 0; i < 200000; i++) {
    char text[128] = "";
    for (int left = rand() % 10; left > 0; left--) strcat(text, pieces[rand() % COUNT(pieces)]);
    read_count += is_read(text);
  }
  assert(read_count > 1000);
}

int main(void) {
  birdband_StudiesOrBadTable read = birdband_Studies_read(bytes_of(tables));
  assert(read.kind == birdband_StudiesOrBadTable_ok);
  studies = read.ok;

  test_the_record();
  test_near_misses();
  test_refusals();
  test_threads_share_the_studies();
  test_huge_descriptions();
  test_a_slip_among_a_thousand_bytes_of_guesses();
  test_jumbled_descriptions();
  birdband_drop_Studies(&studies);
}
