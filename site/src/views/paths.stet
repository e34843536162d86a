// Writes the track in SVG's path syntax. The drawing's units are millimetres.
import ../rules/track { Bend, Pose, Track }
import ../rules/vector { Vector }

pub fn pair(at: Vector) -> Text { "{at.x.to_fixed(1)} {at.y.to_fixed(1)}" }

pub fn line(from: Vector, to: Vector) -> Text { "M {pair(from)} L {pair(to)}" }

fn arc_to_end(bend: Bend) -> Text {
  radius = bend.radius.to_fixed(1)
  "A {radius} {radius} 0 0 {if bend.turn > 0.0 { 1 } else { 0 }} {pair(bend.end())}"
}

pub fn outline(track: Track) -> Text {
  bends = track.legs.map(leg => "{pair(leg.bend.start())} {arc_to_end(leg.bend)}")
  "M {bends.join(" L ")} Z"
}

// Moves something that's drawn at the origin, facing east, to its place.
pub fn placement(pose: Pose) -> Text {
  "translate({pair(pose.at)}) rotate({pose.forward.heading().to_degrees().to_fixed(1)})"
}
