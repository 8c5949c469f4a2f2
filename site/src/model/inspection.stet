// Reads a yard from a file, which may have been edited by hand. Yard's own claims are checked as
// it's decoded. These are the rules that a finished edit keeps too, and that the card relies on.
import json { Tree }
import ./yard { Yard }

pub table Flaw         | reason: Str {
  not_a_yard           | "That file isn't a yard that was saved from this page."
  switch_has_no_toe    | "A switch in that file has no toe."
  name_is_missing      | "A switch or a track in that file has no name, or has blanks around its name."
  spot_is_shared       | "Two points in that file are in the same place."
  tracks_coincide      | "Two tracks in that file join the same two points."
  number_is_shared     | "Two vehicles in that file have the same number."
  locomotive_is_inside | "A locomotive in that file isn't at the front of its train."
}

pub fn read_yard(text: Str) -> Yard {
  yard = json.try_decode<Yard>(text) else fail Flaw.not_a_yard
  file = json.try_decode<Tree>(text) else fail Flaw.not_a_yard
  saved = json.try_decode<Tree>(json.encode(yard)) else panic("Save writes JSON")
  if not has_same_keys(file, saved) { fail Flaw.not_a_yard }

  inspect_tracks(yard)
  inspect_vehicles(yard)
  yard
}

// Decoding skips a key that it doesn't know, and fills in one that's missing. So this compares a
// file with what Save would write for the yard that it was read as.
fn has_same_keys(file: Tree, saved: Tree) -> Bool {
  match (file, saved) {
    (:list(found), :list(written)) => {
      for i, item in written {
        if not has_same_keys(found[i], item) { return false }
      }

      true
    }
    (:object(found), :object(written)) => {
      for i, key in written.names {
        if not has_same_keys(file.get(key) else return false, written.values[i]) { return false }
      }

      // Save leaves out a point's toe or name if it has none, where a file may give a null.
      is_point = written.names.has("spot")
      found.names.all(key => written.names.has(key) or (is_point and key is "toe" | "name"))
    }
    (_, :list(_)) => false
    else => true
  }
}

fn inspect_tracks(yard: Yard) {
  for id, point in yard.points {
    if not yard.is_switch(id) { continue }
    if point.toe is none { fail Flaw.switch_has_no_toe }
    if not is_legible(point.name else "") { fail Flaw.name_is_missing }
  }

  if not yard.tracks.all((_, track) => is_legible(track.name)) { fail Flaw.name_is_missing }

  // Either of these would leave a switch with no left and right.
  if Set.of(yard.points.map((_, point) => point.spot)).size < yard.points.size {
    fail Flaw.spot_is_shared
  }

  ends = yard.tracks.map((_, it) => (min(Int(it.from), Int(it.to)), max(Int(it.from), Int(it.to))))
  if Set.of(ends).size < ends.size { fail Flaw.tracks_coincide }
}

// On the card, "Gate " would look just like "Gate".
fn is_legible(name: Str) -> Bool { not name.is_empty() and name.trim() == name }

fn inspect_vehicles(yard: Yard) {
  var numbers = Set<u32>()
  for _, cut in yard.cuts {
    for place, vehicle in cut.vehicles {
      if not numbers.add(vehicle.number) { fail Flaw.number_is_shared }
      if place > 0 and vehicle.kind == :locomotive { fail Flaw.locomotive_is_inside }
    }
  }
}
