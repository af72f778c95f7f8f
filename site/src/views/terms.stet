// The terms of stability, and what each means to a beginner.

pub table Term | label: Str           | meaning: Str {
  lever        | "Lever"              | "Her righting lever, or GZ: how far the sea's lift is to one side of her weight. A positive one turns her to port, so it rights a heel to starboard. Point at the curve, or use the arrow keys, to read it."
  solid        | "Solid"              | "Her lever if her water stayed where it settles when she's upright. The gap between the lines is what free water costs her."
  gm           | "GM"                 | "How stiffly she resists a small heel: the curve's slope at upright. Below zero, she can't stay upright."
  solid_gm     | "Solid GM"           | "The GM that she'd have if her water stayed where it settles when she's upright."
  lost         | "Lost to free water" | "The GM that her water costs her by running to the low side."
  rests        | "Rests at"           | "The heels at which she'd lie still in a calm, where the curve rises through zero. At one that's flooding, an opening is under the sea, so she may not stay there."
  greatest     | "Greatest lever"     | "The most that she can do to right herself from that side, and the heel where she does it."
  vanishes     | "Vanishes"           | "Beyond this heel nothing rights her, and she goes over."
  sea          | "Sea comes in"       | "The first heel at which a calm sea reaches an opening. The curve is dashed from there, since it counts her openings as shut."
}

// Until there's a curve, the figures keep their places.
pub const unknown = "…"

pub view Explained(term: Term) {
  <span tabindex="0" data-tip={term.meaning}>{term.label}</span>
}
