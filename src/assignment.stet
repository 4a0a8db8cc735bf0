// Decides where new clips go. This module only proposes sides, and a Split has the last word.
import ./clips { Clips, Condition }
import ./dealer
import ./goals { Goals, Tally }
import ./groups { Group, is_grouped }
import ./split {
  Place, Places, Side, Split, Wish, is_leak_free, keeps_places, quarantines_only_bridges,
}

pub fn assign(clips: Clips, before: Places, goals: Goals) -> Places {
  claim is_leak_free(clips, result)
  claim keeps_places(clips, before, result)
  claim quarantines_only_bridges(clips, before, result)
  claim every name, _ in clips { result.has(name) }

  var sides = Split.resume(clips, before)

  // Bridges go first, so that they don't tie the other new clips together.
  bridges = unplaced(sides).filter(name => Side.all.all(side => sides.touches(name, side)))
  sides.admit(wishes_for(bridges, :development))

  // The dealer goes last, so that it can make up for the groups that had no choice.
  (bound, free) = sort_out(sides, groups.find(clips, unplaced(sides)))
  sides.admit(bound)
  sides.admit(deal(sides, free, goals))

  sides.places
}

// The names of the clips that belong in one tree.
pub fn members(clips: Clips, places: Places, place: Place) -> List<Text> {
  claim every name: Text {
    result.has(name)
      == (places.get(name) == place and clips.get(name) is some(clip) and clip.is_listed)
  }

  claim every j in 0..result.size {
    every i in 0..j { result[i] != result[j] }
  }

  var names = List<Text>()
  for name, clip in clips {
    if clip.is_listed and places.get(name) == place { names.push(name) }
  }

  names
}

pub fn tally(clips: Clips, names: [Text]) -> Tally {
  claim result.clips == names.size
  claim every condition: Condition {
    result.showing(condition)
      == names.count(name => clips.get(name) is some(clip) and clip.conditions.has(condition))
  }

  var total = Tally {}
  for name in names {
    total.count(clips.get(name) else panic("only known clips are counted"))
  }

  total
}

fn unplaced(sides: Split) -> List<Text> {
  claim every name, _ in sides.clips { sides.places.has(name) or result.has(name) }

  sides.clips.keys().filter(name => not sides.places.has(name))
}

fn wishes_for(names: [Text], side: Side) -> List<Wish> {
  claim every name in names { has_wish(result, name) }

  names.map(name => Wish { name, side })
}

spec fn has_wish(wishes: [Wish], name: Text) -> Bool {
  any wish in wishes { wish.name == name }
}

// Returns wishes for the groups that are related to a side, and the groups that are free.
fn sort_out(sides: Split, new_groups: [Group]) -> (List<Wish>, List<Group>) {
  claim every name: Text {
    if is_grouped(new_groups, name) { has_wish(result.0, name) or is_grouped(result.1, name) }
  }

  var bound = List<Wish>(), free = List<Group>()
  for group in new_groups {
    near_development = group.count(name => sides.touches(name, :development))
    near_test = group.count(name => sides.touches(name, :test))
    if near_development + near_test == 0 {
      free.push(group)
      continue
    }

    // A group that reaches both sides joins the one that more of its clips touch. Those that touch
    // the other side go last, so that only they can be quarantined.
    (side, other) = if near_test > near_development {
      (Side.test, Side.development)
    } else {
      (Side.development, Side.test)
    }

    bound.append(wishes_for(group.sorted_by(name => sides.touches(name, other)), side))
  }

  (bound, free)
}

fn deal(sides: Split, free: [Group], goals: Goals) -> List<Wish> {
  claim every name: Text {
    if is_grouped(free, name) { has_wish(result, name) }
  }

  clips = sides.clips
  is_test = dealer.deal(
    goals,
    tally(clips, members(clips, sides.places, :development)),
    tally(clips, members(clips, sides.places, :test)),
    free.map(group => tally(clips, group)),
  )

  var wishes = List<Wish>()
  for index, group in free {
    wishes.append(wishes_for(group, if is_test[index] { :test } else { :development }))
  }

  wishes
}
