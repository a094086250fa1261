part of probe

pub proof fn gap_is_differences(probe: Probe, place: Place, other: Entry, string: [u64]) {
  spec move = moves[place]

  require other.describes(string), probe.pitch == packed.pitch_for(other.width)
  require probe.picture().lines_up(other.picture(string), move.0, move.1)

  claim probe.gap(place, string)
    == probe.picture().differences(other.picture(string), move.0, move.1)

  prove probe.pitch * other.height <= probe.pitch * (probe.height + 2)
  packed.common_is_overlap(
    probe.string(place),
    probe.source,
    move,
    string,
    other.width,
    other.height,
    other.holes,
  )
  packed.ones_are_ink(string, other.width, other.height, other.holes)
  picture.differences_by_overlap(probe.picture(), other.picture(string), move.0, move.1)
}

spec fn is_in(part: u64, whole: u64) -> Bool { part & whole == part }

// Each of the cheap tests gives no more than the true number of differences.
pub proof fn shortcuts_are_safe(
  probe: Probe,
  place: Place,
  other: [u64],
  halves: [u32],
  around: Pivot,
) {
  require fingerprint.is_of(halves, other)

  spec gap = probe.gap(place, other)
  claim fingerprint.differing_bits(halves, probe.fingerprints[place], 16) <= gap
  claim every axis in 0..3 {
    (
      around.coordinate(axis, probe.ink, probe.string(place))
        - around.coordinate(axis, packed.ones(other), other)
    ).abs() <= gap
  }

  claim around.coordinate(2, probe.ink, probe.string(9))
    <= around.coordinate(2, probe.ink, probe.string(place))

  packed.moving_adds_no_ink(probe.string(place), probe.source, probe.pitch, moves[place])
  packed.common_is_mutual(other, probe.string(place))
  fingerprint.folding_adds_no_difference(
    halves,
    probe.fingerprints[place],
    other,
    probe.string(place),
  )
  pivot.points_are_near(around, probe.ink, probe.string(place), other)
  pivot.smear_is_nearer(around, probe.ink, probe.string(place), probe.string(9))
}
