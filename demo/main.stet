// A camera and a sound recorder both noted the flashes and claps at a shoot. The recorder's clock
// runs a little fast, and someone set it forward halfway through.

import lineup { Event }

fn flash(time: Duration) -> Event { Event { time, kind: "flash" } }
fn clap(time: Duration) -> Event { Event { time, kind: "clap" } }

fn main() {
  camera = [
    flash(12s),
    clap(47s),
    clap(95s),
    flash(160s),
    clap(171s),
    flash(260s),
    clap(333s),
    flash(391s),
    flash(480s),
    clap(502s),
    clap(615s),
  ]

  recorder = [
    flash(112.003s),
    clap(147.009s),
    flash(260.031s),
    clap(271.035s),
    flash(360.052s),
    clap(463.067s),
    flash(521.078s),
    clap(570.088s),
    flash(610.097s),
    clap(632.099s),
    clap(745.123s),
  ]

  found = lineup.align(camera, recorder, 10ms)
  if found.is_ambiguous() {
    Console.print("Another offset fits nearly as well, so these can't be lined up for certain.")
    return
  }

  for segment in found.segments {
    span = "{segment.left.first} to {segment.left.last}"
    drift = "{(segment.drift() * 1e6).to_fixed(0)} ppm"
    Console.print("{span}: {segment.pair_count} pairs, offset {segment.offset()}, drift {drift}")
  }

  for at in found.unmatched_left {
    Console.print("only on camera: {camera[at].kind} at {camera[at].time}")
  }

  for at in found.unmatched_right {
    Console.print("the camera missed: {recorder[at].kind} at {found.to_left(recorder[at].time)}")
  }

  Console.print("400s on the camera is {found.to_right(400s)} on the recorder")
}
