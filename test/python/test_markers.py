"""Calls the package from Python. test/python.sh builds it and runs this."""

import random
import time
import unittest
from concurrent.futures import ThreadPoolExecutor
from contextlib import contextmanager

from stet_markers import Boundary, Gap, InvalidArgument, Limits, Refusal, Stop, Track


def positions(track):
    return [marker.position for marker in track.markers()]


@contextmanager
def packed_track(count):
    """Gives a track whose markers are packed 10 apart into its first half, and their ids."""
    with Track(0, count * 20, Limits(min=10)) as track:
        yield track, [track.insert(at * 10) for at in range(count)]


class TrackTest(unittest.TestCase):
    def test_a_lock_stops_a_push(self):
        with Track(0, 100, Limits(min=10)) as track:
            red, green, blue = (track.insert(at) for at in (20, 40, 80))
            track.lock(blue)
            outcome = track.move_to(red, 95)
            self.assertEqual(outcome.position, 60)
            self.assertEqual([shift.id for shift in outcome.moved], [red, green])
            self.assertEqual(outcome.stopped_by, Stop.lock(blue))

    def test_bad_requests_raise_and_leave_the_track_usable(self):
        with Track(0, 100, Limits(min=10)) as track:
            red = track.insert(20)
            with self.assertRaises(Refusal.too_narrow):
                track.insert(25)
            with self.assertRaises(InvalidArgument):
                track.set_limits(Gap.after(red), Limits(min=-1))
            self.assertEqual(positions(track), [20])

    def test_a_refusal_without_limits_is_told_by_comparing_it(self):
        with Track(0, 100) as track:
            with self.assertRaises(Refusal) as caught:
                track.end_drag()
            self.assertEqual(caught.exception, Refusal.no_drag)

    def test_a_shift_says_where_its_marker_was(self):
        with Track(0, 100) as track:
            [shift] = track.move_to(track.insert(20), 30).moved
            self.assertEqual((shift.from_, shift.to), (20, 30))

    def test_threads_can_share_a_track(self):
        with Track(0, 1000, Limits(min=5, max=50)) as track:
            ids = [track.insert(at) for at in range(20, 600, 20)]
            track.lock(ids[9])

            def move_at_random(seed):
                rng = random.Random(seed)
                for _ in range(5000):
                    track.move_to(rng.choice(ids), rng.randint(0, 1000))
                    layout = positions(track)
                    self.assertEqual(layout[9], 200)
                    for left, right in zip(layout, layout[1:]):
                        self.assertTrue(5 <= right - left <= 50, layout)

            with ThreadPoolExecutor(4) as pool:
                list(pool.map(move_at_random, range(4)))

    def test_a_drag_pushes_and_restores_a_long_track(self):
        count = 200_000
        end = count * 10
        with Track(0, end, Limits(min=5, max=15)) as track:
            ids = [track.insert(at) for at in range(0, end, 10)]
            track.begin_drag(ids[0])
            outcome = track.drag_to(end)
            self.assertEqual(outcome.position, end - (count - 1) * 5)
            self.assertEqual(len(outcome.moved), count)
            self.assertEqual(outcome.stopped_by, Stop.end)
            track.drag_to(0)
            self.assertEqual(track.end_drag(), [])
            self.assertEqual(positions(track), list(range(0, end, 10)))

    def test_a_boundary_is_dragged_and_restored(self):
        with Track(0, 100, Limits(min=10)) as track:
            red, green = (track.insert(at) for at in (30, 80))
            track.lock(red)
            track.begin_boundary_drag(Boundary.end)
            self.assertEqual((track.dragged_boundary(), track.dragged()), (Boundary.end, None))
            outcome = track.drag_to(0)
            self.assertEqual((outcome.position, outcome.stopped_by), (40, Stop.lock(red)))
            self.assertEqual([shift.id for shift in track.cancel_drag()], [green])
            self.assertEqual((positions(track), track.end()), ([30, 80], 100))

    def test_a_refusal_to_make_room_says_what_is_on_each_side(self):
        with Track(0, 100) as track:
            red = track.insert(30)
            track.lock(red)
            with self.assertRaises(Refusal.too_close) as caught:
                track.insert_making_room(10, before=Limits(min=31))
            self.assertEqual(caught.exception, Refusal.too_close(Stop.start, Stop.lock(red)))
            with self.assertRaises(Refusal.too_far_apart) as caught:
                track.set_limits_making_room(Gap.after(red), Limits(max=69))
            self.assertEqual(caught.exception.args, (Stop.lock(red), Stop.end))

    def test_room_is_made_all_along_a_long_track(self):
        count = 200_000
        with packed_track(count) as (track, ids):
            end = track.end()
            added = track.insert_making_room(5)
            self.assertEqual((added.position, added.stopped_by), (10, Stop.start))
            self.assertEqual([shift.id for shift in added.moved], ids[1:])
            outcome = track.set_limits_making_room(Gap.after(ids[0]), Limits(min=20))
            self.assertEqual((outcome.position, len(outcome.moved)), (0, count))
            outcome = track.move_boundary(Boundary.start, end)
            self.assertEqual((outcome.stopped_by, len(outcome.moved)), (Stop.end, count + 1))
            self.assertEqual(track.start(), end - count * 10 - 10)

    def test_a_refusal_to_put_back_names_the_lock(self):
        with Track(0, 100) as track:
            red = track.insert(20)
            moved = track.move_to(red, 30).moved
            track.lock(red)
            with self.assertRaises(Refusal.locked) as caught:
                track.put_back(moved)
            self.assertEqual(caught.exception, Refusal.locked(red))
            self.assertEqual(positions(track), [30])

    def test_no_thread_sees_a_move_half_put_back(self):
        with Track(0, 10_000, Limits(min=10)) as track:
            ids = [track.insert(at) for at in range(0, 1000, 10)]
            before = positions(track)
            moved = track.move_to(ids[0], 5000).moved
            after = positions(track)
            undone = track.put_back(moved)

            def put_back_often(shifts):
                for _ in range(500):
                    self.assertIn(track.put_back(shifts), ([], moved, undone))
                    self.assertIn(positions(track), (before, after))

            with ThreadPoolExecutor(4) as pool:
                list(pool.map(put_back_often, [moved, undone] * 2))

    def test_a_long_move_is_undone_and_redone(self):
        count = 200_000
        with packed_track(count) as (track, ids):
            moved = track.move_to(ids[0], count).moved
            undone = track.put_back(random.Random(1).sample(moved, count))
            self.assertEqual(positions(track), list(range(0, count * 10, 10)))
            self.assertEqual(track.put_back(undone), moved)

    def test_20_000_markers_are_put_back_in_under_a_second(self):
        count = 20_000
        with packed_track(count) as (track, ids):
            moved = track.move_to(ids[0], count).moved
            began = time.process_time()
            undone = track.put_back(moved)
            self.assertLess(time.process_time() - began, 1)
            self.assertEqual(len(undone), count)

    def test_every_marker_is_nudged_from_one_reading(self):
        for count in (100, 5000):
            end = 20 * (count + 1)
            with Track(0, end) as track:
                for at in range(20, end, 20):
                    track.insert(at)
                for marker in track.markers():
                    track.move_to(marker.id, marker.position + 5)
                self.assertEqual(positions(track), list(range(25, end, 20)))

    def test_lists_stay_as_they_were_when_room_is_made(self):
        with Track(0, 100, Limits(min=10)) as track:
            ids = [track.insert(at) for at in (30, 45, 80)]
            markers, limits = track.markers(), track.all_limits()
            track.set_limits_making_room(Gap.before(ids[1]), Limits(min=20))
            self.assertEqual(positions(track), [25, 45, 80])
            self.assertEqual([gap.min for gap in track.all_limits()], [0, 20, 10, 0])
        self.assertEqual([marker.position for marker in markers], [30, 45, 80])
        self.assertEqual([gap.min for gap in limits], [0, 10, 10, 0])
