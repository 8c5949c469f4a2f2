// How the card, the advice and the planner name things.
import /site/src/model/cut { Cut }
import /site/src/model/track { PointId, as_read }
import /site/src/model/yard { Yard }

pub fn landmark(yard: Yard, point: PointId) -> Text {
  if yard.is_switch(point) { return "switch {yard.points[point].label()}" }
  if yard.is_dead_end(point) { "the buffer stop" } else { "the joint" }
}

// Cuts may share a name, but no two vehicles share a number.
pub fn name_on_track(yard: Yard, cut: Cut) -> Text {
  alike = yard.cuts_on(cut.track).count(id => as_read(yard.cuts[id].name) == as_read(cut.name))
  if alike > 1 { "{cut.name} (with {cut.vehicles[0].title()})" } else { cut.name }
}

pub fn listed(names: [Text], last_word: Str = "and") -> Text {
  if names.size < 2 { return names.join("") }
  "{names[..names.size - 1].join(", ")} {last_word} {names[names.size - 1]}"
}
