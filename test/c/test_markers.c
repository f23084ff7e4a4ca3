// Calls the package from C. test/c.sh runs this under valgrind, so a test also fails if it reads
// freed memory or leaks any.
#include <assert.h>

#include "markers.h"

static const markers_LimitsOrNone by_default = {.is_some = false};

static markers_Track new_track(int64_t end, int64_t min_spacing) {
  markers_TrackOrRefusal made = markers_Track_new(0, end, &(markers_Limits){.min = min_spacing});
  assert(made.kind == markers_TrackOrRefusal_ok);
  return made.ok;
}

static int64_t insert(markers_Track *track, int64_t position) {
  markers_IntOrRefusal id = markers_Track_insert(track, position, by_default, by_default);
  assert(id.kind == markers_IntOrRefusal_ok);
  return id.ok;
}

static void accept_outcome(markers_OutcomeOrRefusal outcome) {
  assert(outcome.kind == markers_OutcomeOrRefusal_ok);
  markers_drop_Outcome(&outcome.ok);
}

static void test_every_marker_is_nudged_from_one_reading(size_t count) {
  markers_Track track = new_track(20 * (count + 1), 0);
  for (size_t i = 1; i <= count; i++) insert(&track, 20 * i);

  markers_MarkerList read = markers_Track_markers(&track);
  for (size_t i = 0; i < read.size; i++) {
    accept_outcome(markers_Track_move_to(&track, read.data[i].id, read.data[i].position + 5));
  }

  markers_MarkerList nudged = markers_Track_markers(&track);
  assert(nudged.size == count);
  for (size_t i = 0; i < count; i++) assert(nudged.data[i].position == 25 + 20 * (int64_t)i);
  markers_drop_MarkerList(&read);
  markers_drop_MarkerList(&nudged);
  markers_drop_Track(&track);
}

static void test_lists_stay_as_they_were_when_room_is_made(void) {
  markers_Track track = new_track(100, 10);
  insert(&track, 30);
  markers_Gap gap = {.kind = markers_Gap_before, .before = insert(&track, 45)};
  insert(&track, 80);

  markers_MarkerList markers = markers_Track_markers(&track);
  markers_LimitsList limits = markers_Track_all_limits(&track);
  accept_outcome(markers_Track_set_limits_making_room(&track, &gap, &(markers_Limits){.min = 20}));
  markers_MarkerList new_markers = markers_Track_markers(&track);
  markers_LimitsList new_limits = markers_Track_all_limits(&track);

  assert(markers.size == 3 && new_markers.size == 3 && limits.size == 4 && new_limits.size == 4);
  for (size_t i = 0; i < 3; i++) {
    assert(markers.data[i].position == ((int64_t[]){30, 45, 80})[i]);
    assert(new_markers.data[i].position == ((int64_t[]){25, 45, 80})[i]);
  }

  for (size_t i = 0; i < 4; i++) {
    assert(limits.data[i].min == ((int64_t[]){0, 10, 10, 0})[i]);
    assert(new_limits.data[i].min == ((int64_t[]){0, 20, 10, 0})[i]);
  }

  markers_drop_MarkerList(&markers);
  markers_drop_MarkerList(&new_markers);
  markers_drop_LimitsList(&limits);
  markers_drop_LimitsList(&new_limits);
  markers_drop_Track(&track);
}

static void accept_shifts(markers_ShiftListOrRefusal shifts) {
  assert(shifts.kind == markers_ShiftListOrRefusal_ok);
  markers_drop_ShiftList(&shifts.ok);
}

static void accept(markers_NothingOrRefusal answer) {
  assert(answer.kind == markers_NothingOrRefusal_ok);
}

// Every kind of change, in an order that a track with markers at 30 and 60 accepts.
typedef enum {
  LOCK,
  UNLOCK,
  SET_LIMITS,
  SET_LIMITS_MAKING_ROOM,
  MOVE,
  PUT_BACK,
  MOVE_BOUNDARY,
  BEGIN_DRAG,
  DRAG_MARKER,
  CANCEL_DRAG,
  BEGIN_BOUNDARY_DRAG,
  DRAG_BOUNDARY,
  END_DRAG,
  INSERT,
  INSERT_MAKING_ROOM,
  REMOVE,
  STEP_COUNT,
} Step;

// Makes one change. `id` is the marker that began at 30.
static void change(markers_Track *track, int64_t id, Step step) {
  markers_Gap gap = {.kind = markers_Gap_after, .after = id};
  markers_Limits narrow = {.min = 5}, wide = {.min = 40};
  markers_ShiftSlice moved = {&(markers_Shift){.id = id, .from = 20}, 1};
  markers_Boundary start = markers_Boundary_start;
  switch (step) {
    case LOCK: accept(markers_Track_lock(track, id)); break;
    case UNLOCK: accept(markers_Track_unlock(track, id)); break;
    case SET_LIMITS: accept(markers_Track_set_limits(track, &gap, &narrow)); break;
    case SET_LIMITS_MAKING_ROOM:
      accept_outcome(markers_Track_set_limits_making_room(track, &gap, &wide));
      break;
    case MOVE: accept_outcome(markers_Track_move_to(track, id, 35)); break;
    case PUT_BACK: accept_shifts(markers_Track_put_back(track, moved)); break;
    case MOVE_BOUNDARY: accept_outcome(markers_Track_move_boundary(track, start, 25)); break;
    case BEGIN_DRAG: accept(markers_Track_begin_drag(track, id)); break;
    case DRAG_MARKER: accept_outcome(markers_Track_drag_to(track, 50)); break;
    case CANCEL_DRAG: accept_shifts(markers_Track_cancel_drag(track)); break;
    case BEGIN_BOUNDARY_DRAG: accept(markers_Track_begin_boundary_drag(track, start)); break;
    case DRAG_BOUNDARY: accept_outcome(markers_Track_drag_to(track, 30)); break;
    case END_DRAG: accept_shifts(markers_Track_end_drag(track)); break;
    case INSERT: insert(track, 100); break;
    case INSERT_MAKING_ROOM: {
      markers_InsertionOrRefusal added =
          markers_Track_insert_making_room(track, 95, by_default, by_default);
      assert(added.kind == markers_InsertionOrRefusal_ok);
      markers_drop_Insertion(&added.ok);
      break;
    }
    case REMOVE: accept(markers_Track_remove(track, id, by_default)); break;
    case STEP_COUNT: assert(false);
  }
}

static void expect_markers(markers_MarkerList markers, const markers_Marker *expected) {
  for (size_t i = 0; i < markers.size; i++) {
    assert(markers.data[i].id == expected[i].id);
    assert(markers.data[i].position == expected[i].position);
    assert(markers.data[i].is_locked == expected[i].is_locked);
  }
}

static void expect_limits(markers_LimitsList limits, const markers_Limits *expected) {
  for (size_t i = 0; i < limits.size; i++) {
    assert(limits.data[i].min == expected[i].min);
    assert(limits.data[i].max.is_some == expected[i].max.is_some);
  }
}

// The lists are read before each step in turn, and after the last. They're checked after every
// later step, and again once the track has been freed.
static void test_lists_stay_as_they_were_whatever_is_done_to_the_track(void) {
  for (Step read_at = 0; read_at <= STEP_COUNT; read_at++) {
    markers_Track track = new_track(100, 10);
    int64_t id = insert(&track, 30);
    insert(&track, 60);
    for (Step step = 0; step < read_at; step++) change(&track, id, step);

    markers_MarkerList markers = markers_Track_markers(&track);
    markers_LimitsList limits = markers_Track_all_limits(&track);
    markers_Marker markers_then[markers.size];
    markers_Limits limits_then[limits.size];
    for (size_t i = 0; i < markers.size; i++) markers_then[i] = markers.data[i];
    for (size_t i = 0; i < limits.size; i++) limits_then[i] = limits.data[i];

    for (Step step = read_at; step < STEP_COUNT; step++) {
      change(&track, id, step);
      expect_markers(markers, markers_then);
      expect_limits(limits, limits_then);
    }

    markers_drop_Track(&track);
    expect_markers(markers, markers_then);
    expect_limits(limits, limits_then);
    markers_drop_MarkerList(&markers);
    markers_drop_LimitsList(&limits);
  }
}

static void test_a_list_that_is_read_with_no_heap_outlives_the_tracks_heap(void) {
  markers_Heap heap = {0};
  markers_Track track;
  assert(markers_TRY(&heap, track = new_track(100, 0)) == markers_RETURNED);
  assert(markers_TRY(&heap, insert(&track, 30)) == markers_RETURNED);

  markers_MarkerList markers = markers_Track_markers(&track);
  markers_free_heap(&heap);
  assert(markers.size == 1 && markers.data[0].position == 30);
  markers_drop_MarkerList(&markers);
}

int main(void) {
  test_every_marker_is_nudged_from_one_reading(100);
  test_every_marker_is_nudged_from_one_reading(5000);
  test_lists_stay_as_they_were_when_room_is_made();
  test_lists_stay_as_they_were_whatever_is_done_to_the_track();
  test_a_list_that_is_read_with_no_heap_outlives_the_tracks_heap();
}
