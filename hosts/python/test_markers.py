import unittest

from stet_markers import Gap, InvalidArgument, Limits, Refusal, Stop, Track


def positions(track):
    return [marker.position for marker in track.markers()]


class TrackTest(unittest.TestCase):
    def test_a_lock_stops_a_push(self):
        with Track(0, 100, Limits(min=10)) as track:
            red, green, blue = (track.insert(at) for at in (20, 40, 80))
            track.lock(blue)
            outcome = track.move_to(red, 95)
            self.assertEqual(outcome.position, 60)
            self.assertEqual([shift.id for shift in outcome.moved], [red, green])
            self.assertEqual(outcome.stopped_by, Stop.lock(blue))

    def test_bad_requests_raise_and_leave_the_track_usable(self):
        with Track(0, 100, Limits(min=10)) as track:
            red = track.insert(20)
            with self.assertRaises(Refusal.too_narrow):
                track.insert(25)
            with self.assertRaises(InvalidArgument):
                track.set_limits(Gap.after(red), Limits(min=-1))
            self.assertEqual(positions(track), [20])

    def test_a_drag_pushes_and_restores_a_long_track(self):
        count = 200_000
        end = count * 10
        with Track(0, end, Limits(min=5, max=15)) as track:
            ids = [track.insert(at) for at in range(0, end, 10)]
            track.begin_drag(ids[0])
            outcome = track.drag_to(end)
            self.assertEqual(outcome.position, end - (count - 1) * 5)
            self.assertEqual(len(outcome.moved), count)
            self.assertEqual(outcome.stopped_by, Stop.end)
            track.drag_to(0)
            self.assertEqual(track.end_drag(), [])
            self.assertEqual(positions(track), list(range(0, end, 10)))
