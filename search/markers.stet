// Picks out the kinds that the recorders share, where others of the same name are each one's own
// noise. A track counts every such event as a miss, so it can't get far among them.

import ../events { Region }
import ./contest
import ./ranged
import ./coincidence
import ./scene { Scene }
import ./selection { Selection }
import ./track { Track }

// Fewer events than this can't stand out from chance once they've been picked from among others.
const fewest_markers = 5

// Chance has had its try at all the events, so all these tries together get this many times less.
const second_try_penalty = 30.0

// Markers are evenly spaced if a wrong offset still pairs this share of them. That's about the
// share of the beats that have one, so a steady beat with some misses counts, while events that
// only fall on half of the beats don't.
const evenly_spaced_share = 0.6

// The region's events of every kind that evidently matches without the rest.
pub fn among_noise(scene: Scene, region: Region) -> Selection? {
  if region.most_pairs() <= fewest_markers { return none }

  kinds = by_kind(scene, region)
  events = region.left_size() + region.right_size()
  if kinds.any(kind => kind.size() == events) { return none }

  tries = second_try_penalty * F64(1 + kinds.count(kind => kind.most_pairs() >= fewest_markers))
  var markers = List<Selection>(), others = List<Selection>()
  for kind in take kinds {
    if evident_track(scene, kind, tries) is not none {
      markers.push(kind)
    } else {
      others.push(kind)
    }
  }

  if rare_markers(scene, others, events, tries) is some(rare) { markers.push(rare) }
  if markers.is_empty() { none } else { Selection.union(markers) }
}

// Kinds that are too rare to match alone may match together. This leaves out the commonest one by
// one, and tries the rest whenever their events have halved, or they've become twice as rare.
fn rare_markers(
  scene: Scene,
  take kinds: List<Selection>,
  all_events: Int,
  tries: F64,
) -> Selection? {
  kinds.sort_by_int(kind => kind.size())
  var best: Selection? = none, most_support = 0.0
  var events = kinds.sum(kind => kind.size()), last_tried = all_events
  for count in reverse 2..=kinds.size {
    is_rarer = kinds.get(count) is some(next) and 2 * kinds[count - 1].size() <= next.size()
    if is_rarer or 2 * events <= last_tried {
      last_tried = events
      rare = Selection.union(kinds[..count])
      if evident_track(scene, rare, tries) is some(track) and track.support > most_support {
        best = rare
        most_support = track.support
      }
    }

    events -= kinds[count - 1].size()
  }

  best
}

fn evident_track(scene: Scene, selection: Selection, tries: F64) -> Track? {
  if selection.most_pairs() < fewest_markers { return none }

  alone = scene.only(selection)
  whole = alone.whole()
  track = try contest.glance(alone, whole)
  share = tries * ranged.share_of(alone.forward, whole)

  // Evenly spaced markers match as they would with no noise.
  may_be_chance = coincidence.could_explain(
    alone,
    track.pairs,
    whole,
    share * coincidence.roughness_margin,
  ) and coincidence.echo_share(alone, track.pairs) < evenly_spaced_share
  if track.is_evident(alone, whole, share) and not may_be_chance { track } else { none }
}

// The region's events of each kind that both lists have there.
fn by_kind(scene: Scene, region: Region) -> List<Selection> {
  var kinds = Map<Size, Selection>()
  for left in region.left_start..region.left_end {
    kinds.get_or_insert(scene.forward.left.marks[left].kind, Selection {}).left.push(left)
  }

  for right in region.right_start..region.right_end {
    edit kind = kinds.get(scene.forward.right.marks[right].kind) else continue
    kind.right.push(right)
  }

  kinds.values().filter(kind => kind.most_pairs() > 0)
}
