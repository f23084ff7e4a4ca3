// Calls the package from Rust. test/rust.sh builds it and runs this.
use stet_markers::{Gap, Limits, Marker, Track};

fn at_least(min: i64) -> Limits {
    Limits { min, max: None }
}

fn positions(markers: &[Marker]) -> Vec<i64> {
    markers.iter().map(|marker| marker.position).collect()
}

fn minimums(limits: &[Limits]) -> Vec<i64> {
    limits.iter().map(|gap| gap.min).collect()
}

#[test]
fn every_marker_is_nudged_from_one_reading() {
    for count in [100, 5000] {
        let mut track = Track::new(0, 20 * (count + 1), &at_least(0)).unwrap();
        for i in 1..=count {
            track.insert(20 * i, None, None).unwrap();
        }
        for marker in track.markers().unwrap() {
            track.move_to(marker.id, marker.position + 5).unwrap();
        }
        let nudged: Vec<i64> = (1..=count).map(|i| 20 * i + 5).collect();
        assert_eq!(positions(&track.markers().unwrap()), nudged);
    }
}

#[test]
fn lists_stay_as_they_were_when_room_is_made() {
    let mut track = Track::new(0, 100, &at_least(10)).unwrap();
    let ids = [30, 45, 80].map(|at| track.insert(at, None, None).unwrap());
    let (markers, limits) = (track.markers().unwrap(), track.all_limits().unwrap());
    track.set_limits_making_room(&Gap::Before(ids[1]), &at_least(20)).unwrap();
    assert_eq!(positions(&track.markers().unwrap()), [25, 45, 80]);
    assert_eq!(minimums(&track.all_limits().unwrap()), [0, 20, 10, 0]);
    drop(track);
    assert_eq!(positions(&markers), [30, 45, 80]);
    assert_eq!(minimums(&limits), [0, 10, 10, 0]);
}
