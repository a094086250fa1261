part of probe

pub proof fn gap_is_differences(probe: Probe, place: Place, other: Entry, string: [u64]) {
  spec move = moves[place]

  require other.describes(string), probe.pitch == packed.pitch_for(other.width)
  require probe.picture().lines_up(other.picture(string), move.0, move.1)

  claim probe.gap(place, string)
    == probe.picture().differences(other.picture(string), move.0, move.1)

  prove probe.pitch * other.height <= probe.pitch * (probe.height + 2)
  prove probe.string(place).size == 8 * probe.length >= string.size by { cases place }
  packed.common_is_overlap(
    probe.string(place),
    probe.source,
    move,
    string,
    other.width,
    other.height,
    other.holes,
  )
  packed.ones_are_ink(string, other.width, other.height, other.holes)
  picture.differences_by_overlap(probe.picture(), other.picture(string), move.0, move.1)
}
