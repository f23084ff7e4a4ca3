// Calls the package from Go, through the C library that test/go.sh builds into lib/.
package main

// #cgo LDFLAGS: ${SRCDIR}/lib/libmarkers.a
// #include "lib/markers.h"
// #include "lib/markers_rt.c"
import "C"

import (
	"log"
	"slices"
	"unsafe"
)

// Returns what an accepted call answered, which cgo only shows as the bytes of a union.
func accepted[T any](kind C.uint8_t, union unsafe.Pointer) T {
	if kind != 0 {
		log.Panic("a call was refused")
	}
	return *(*T)(union)
}

func newTrack(end, minSpacing C.int64_t) *C.markers_Track {
	made := C.markers_Track_new(0, end, &C.markers_Limits{min: minSpacing})
	track := accepted[C.markers_Track](made.kind, unsafe.Pointer(&made.anon0))
	return &track
}

func insert(track *C.markers_Track, position C.int64_t) C.int64_t {
	id := C.markers_Track_insert(track, position, C.markers_LimitsOrNone{}, C.markers_LimitsOrNone{})
	return accepted[C.int64_t](id.kind, unsafe.Pointer(&id.anon0))
}

func acceptOutcome(answer C.markers_OutcomeOrRefusal) {
	outcome := accepted[C.markers_Outcome](answer.kind, unsafe.Pointer(&answer.anon0))
	C.markers_drop_Outcome(&outcome)
}

// These two also free the list.
func expectPositions(list C.markers_MarkerList, positions ...C.int64_t) {
	defer C.markers_drop_MarkerList(&list)
	isAt := func(marker C.markers_Marker, at C.int64_t) bool { return marker.position == at }
	if !slices.EqualFunc(unsafe.Slice(list.data, list.size), positions, isAt) {
		log.Panic("a marker is in the wrong place")
	}
}

func expectMinimums(list C.markers_LimitsList, minimums ...C.int64_t) {
	defer C.markers_drop_LimitsList(&list)
	hasMin := func(gap C.markers_Limits, least C.int64_t) bool { return gap.min == least }
	if !slices.EqualFunc(unsafe.Slice(list.data, list.size), minimums, hasMin) {
		log.Panic("a gap has the wrong minimum")
	}
}

func testEveryMarkerIsNudgedFromOneReading(count C.int64_t) {
	track := newTrack(20*(count+1), 0)
	defer C.markers_drop_Track(track)
	var nudged []C.int64_t
	for i := C.int64_t(1); i <= count; i++ {
		insert(track, 20*i)
		nudged = append(nudged, 20*i+5)
	}

	read := C.markers_Track_markers(track)
	defer C.markers_drop_MarkerList(&read)
	for _, marker := range unsafe.Slice(read.data, read.size) {
		acceptOutcome(C.markers_Track_move_to(track, marker.id, marker.position+5))
	}
	expectPositions(C.markers_Track_markers(track), nudged...)
}

func testListsStayAsTheyWereWhenRoomIsMade() {
	track := newTrack(100, 10)
	defer C.markers_drop_Track(track)
	insert(track, 30)
	gap := C.markers_Gap{kind: C.markers_Gap_before}
	*(*C.int64_t)(unsafe.Pointer(&gap.anon0)) = insert(track, 45)
	insert(track, 80)

	markers, limits := C.markers_Track_markers(track), C.markers_Track_all_limits(track)
	acceptOutcome(C.markers_Track_set_limits_making_room(track, &gap, &C.markers_Limits{min: 20}))
	expectPositions(markers, 30, 45, 80)
	expectMinimums(limits, 0, 10, 10, 0)
	expectPositions(C.markers_Track_markers(track), 25, 45, 80)
	expectMinimums(C.markers_Track_all_limits(track), 0, 20, 10, 0)
}

func main() {
	testEveryMarkerIsNudgedFromOneReading(100)
	testEveryMarkerIsNudgedFromOneReading(5000)
	testListsStayAsTheyWereWhenRoomIsMade()
}
