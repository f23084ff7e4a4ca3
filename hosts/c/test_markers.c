// Calls the package from C. test/c.sh runs this under valgrind, so a test also fails if it reads
// freed memory or leaks any.
#include <assert.h>
#include <stdlib.h>

#include "markers.h"

static const markers_LimitsOrNone by_default = {.is_some = false};

static markers_Track new_track(int64_t end, int64_t min_spacing) {
  markers_TrackOrRefusal made = markers_Track_new(0, end, &(markers_Limits){.min = min_spacing});
  assert(made.kind == markers_TrackOrRefusal_ok);
  return made.ok;
}

static int64_t insert(markers_Track *track, int64_t position) {
  markers_IntOrRefusal id = markers_Track_insert(track, position, by_default, by_default);
  assert(id.kind == markers_IntOrRefusal_ok);
  return id.ok;
}

static void accept_outcome(markers_OutcomeOrRefusal outcome) {
  assert(outcome.kind == markers_OutcomeOrRefusal_ok);
  markers_drop_Outcome(&outcome.ok);
}

static void test_every_marker_is_nudged_from_one_reading(size_t count) {
  markers_Track track = new_track(20 * (count + 1), 0);
  for (size_t i = 1; i <= count; i++) insert(&track, 20 * i);

  markers_MarkerSlice read = markers_Track_markers(&track);
  for (size_t i = 0; i < read.size; i++) {
    accept_outcome(markers_Track_move_to(&track, read.data[i].id, read.data[i].position + 5));
  }

  markers_MarkerSlice nudged = markers_Track_markers(&track);
  assert(nudged.size == count);
  for (size_t i = 0; i < count; i++) assert(nudged.data[i].position == 25 + 20 * (int64_t)i);
  markers_drop_Track(&track);
}

static void test_lists_stay_as_they_were_when_room_is_made(void) {
  markers_Track track = new_track(100, 10);
  insert(&track, 30);
  markers_Gap gap = {.kind = markers_Gap_before, .before = insert(&track, 45)};
  insert(&track, 80);

  markers_MarkerSlice markers = markers_Track_markers(&track);
  markers_LimitsSlice limits = markers_Track_all_limits(&track);
  accept_outcome(markers_Track_set_limits_making_room(&track, &gap, &(markers_Limits){.min = 20}));
  markers_MarkerSlice new_markers = markers_Track_markers(&track);
  markers_LimitsSlice new_limits = markers_Track_all_limits(&track);

  assert(markers.size == 3 && new_markers.size == 3 && limits.size == 4 && new_limits.size == 4);
  for (size_t i = 0; i < 3; i++) {
    assert(markers.data[i].position == ((int64_t[]){30, 45, 80})[i]);
    assert(new_markers.data[i].position == ((int64_t[]){25, 45, 80})[i]);
  }

  for (size_t i = 0; i < 4; i++) {
    assert(limits.data[i].min == ((int64_t[]){0, 10, 10, 0})[i]);
    assert(new_limits.data[i].min == ((int64_t[]){0, 20, 10, 0})[i]);
  }

  markers_drop_Track(&track);
}

int main(void) {
  test_every_marker_is_nudged_from_one_reading(100);
  test_every_marker_is_nudged_from_one_reading(5000);
  test_lists_stay_as_they_were_when_room_is_made();
}
