// Does away with the segments that aren't called for, since no offset and drift stopped fitting.

import ../events { Pair }
import ../lists { Lists }
import ../mapping/fit { MaxDrift }
import ../mapping/line { Line, distance }

pub data Joiner { lists: Lists, max_drift: MaxDrift }

// Joins neighbors if one's line allows all of the other's pairs, or one line suits them both. A
// track that lingered on the wrong side of a small jump leaves such a segment, and so does one that
// was bent by a chance pair beyond a silence.
pub fn Joiner.joined(self, lines: [Line], take segments: List<List<Pair>>) -> List<List<Pair>> {
  var kept = List<List<Pair>>()
  for pairs in take segments {
    if edit kept.last() is some(previous)
        and (@lists.fits_all(lines[previous[0].segment], pairs)
          or @lists.fits_all(lines[pairs[0].segment], previous)
          or @share_a_line(previous, pairs)) {
      previous.append(pairs)
    } else {
      kept.push(pairs)
    }
  }

  kept
}

// Some line joins two bursts even if a clock jumped in the silence between them, and then it needs
// a jump at each end. So a segment is shared out if each side of its longest silence suits the
// neighbor there.
pub fn Joiner.without_bridges(self, take segments: List<List<Pair>>) -> List<List<Pair>> {
  var kept = List<List<Pair>>()
  for pairs in take segments {
    if kept is [.., previous, bridge]
        and @longest_silence(bridge) is some(cut)
        and @share_a_line(previous, bridge[..cut])
        and @share_a_line(bridge[cut..], pairs) {
      last = kept.size - 1
      rest = kept[last].split_off(cut)
      head = replace(edit kept[last], rest + pairs)
      kept[last - 1].append(head)
    } else {
      kept.push(pairs)
    }
  }

  kept
}

// The position of the pair that ends it.
fn Joiner.longest_silence(self, pairs: [Pair]) -> Int? {
  gaps = List.filled_by(pairs.size - 1, at => {
    distance(@lists.left[pairs[at].left].time, @lists.left[pairs[at + 1].left].time)
  })

  (try gaps.find_max_by(gap => gap)) + 1
}

// Whether one line suits two runs about as well as their own lines do, and allows all their pairs.
fn Joiner.share_a_line(self, first: [Pair], second: [Pair]) -> Bool {
  joint = @lists.fit_through(first + second, @max_drift)
  [first, second].all(pairs => {
    joint.explains(@lists.fit_through(pairs, @max_drift), F64(@lists.tolerance.micros() + 1))
      and @lists.fits_all(joint.line(), pairs)
  })
}
