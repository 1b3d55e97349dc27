// Where an arrow leads, judging only by the positions of the buttons.

// x grows to the right, and y grows downward.
pub data Rect { left: Int, top: Int, right: Int, bottom: Int }

pub type Direction = up | down | left | right

// Mirrors a rectangle so that `direction` points right, which lets one rule serve all four arrows.
fn Rect.facing(self, direction: Direction) -> Rect {
  match direction {
    :right => self
    :left => Rect { left: -@right, top: @top, right: -@left, bottom: @bottom }
    :down => Rect { left: @top, top: @left, right: @bottom, bottom: @right }
    :up => Rect { left: -@bottom, top: @left, right: -@top, bottom: @right }
  }
}

// How well a rectangle suits an arrow. The fields are compared in order, and the least rank wins.
pub data Rank {
  is_out_of_line: Bool,
  gap: Int,
  off_center: Int,  // This is in half pixels, so that nothing is rounded.
  top: Int,
  left: Int,
}

pub Rank is Ordered

// README.md's rule, written out for each arrow, with the parts of a Rank in order.
pub spec fn standing(from: Rect, direction: Direction, to: Rect) -> (Bool, Int, Int, Int, Int)? {
  ahead = match direction {
    :up => from.top - to.bottom
    :down => to.top - from.bottom
    :left => from.left - to.right
    :right => to.left - from.right
  }

  (aside, off_center) = if direction is :up | :down {
    (max(to.left - from.right, from.left - to.right), to.left + to.right - from.left - from.right)
  } else {
    (max(to.top - from.bottom, from.top - to.bottom), to.top + to.bottom - from.top - from.bottom)
  }

  if ahead < 0 or aside > ahead { return none }

  (aside >= 0, ahead + max(aside, 0), max(off_center, -off_center), to.top, to.left)
}

spec fn Rank.parts(self) -> (Bool, Int, Int, Int, Int) {
  (@is_out_of_line, @gap, @off_center, @top, @left)
}

// Returns none unless `to` is wholly ahead of `from`, and no farther to the side than it is ahead.
pub fn rank(from: Rect, direction: Direction, to: Rect) -> Rank? {
  claim if result is some(found) {
    standing(from, direction, to) == found.parts()
  } else {
    standing(from, direction, to) is none
  }

  // An arrow never sends the highlight the wrong way.
  claim if result is not none {
    match direction {
      :up => to.bottom <= from.top
      :down => to.top >= from.bottom
      :left => to.right <= from.left
      :right => to.left >= from.right
    }
  }

  // Two rectangles can only tie if their top left corners are in the same place.
  claim if result is some(found) { found.top == to.top and found.left == to.left }

  source = from.facing(direction)
  target = to.facing(direction)
  ahead = target.left - source.right
  aside = max(target.top - source.bottom, source.top - target.bottom)  // Negative if in line.
  if ahead < 0 or aside > ahead { return none }

  Rank {
    is_out_of_line: aside >= 0,
    gap: ahead + max(aside, 0),
    off_center: (target.top + target.bottom - source.top - source.bottom).abs(),
    top: to.top,
    left: to.left,
  }
}

spec fn rank_of(from: Rect, direction: Direction, candidate: Rect?) -> (Bool, Int, Int, Int, Int)? {
  standing(from, direction, try candidate)
}

// Returns the index of the candidate that the arrow leads to. A none stands for a hidden button.
pub fn nearest(from: Rect, direction: Direction, candidates: [Rect?]) -> Size? {
  claim if result is some(chosen) { chosen < candidates.size and candidates[chosen] is not none }
  claim (result is none) == every other in candidates { rank_of(from, direction, other) is none }

  // The least rank wins, and of equal ranks the first, so there's only ever one right answer.
  claim if result is some(chosen) {
    rank_of(from, direction, candidates[chosen]) is some(least)
      and every index, other in candidates {
        if rank_of(from, direction, other) is some(rival) { (least, chosen) <= (rival, index) }
      }
  }

  var best: (Rank, Size)? = none
  for index, candidate in candidates {
    invariant if best is some((least, chosen)) {
      chosen < index and rank_of(from, direction, candidates[chosen]) == least.parts()
    }

    to = candidate else continue
    found = rank(from, direction, to) else continue
    if best is some((least, _)) and least <= found { continue }
    best = (found, index)
  }

  (try best).1
}
