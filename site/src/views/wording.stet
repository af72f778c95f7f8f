// How the panel writes its figures.

pub fn to_a_side(amount: F64, places: Int, unit: Str) -> Text {
  rounded = amount.round_to(places)
  side = if rounded > 0.0 { " stbd" } else if rounded < 0.0 { " port" } else { "" }
  "{rounded.abs().to_fixed(places)}{unit}{side}"
}

expect to_a_side(-3.26, 1, "°") == "3.3° port" and to_a_side(0.126, 2, " m") == "0.13 m stbd"
expect to_a_side(-0.04, 1, "°") == "0.0°"

pub fn meters(length: F64) -> Text {
  rounded = length.round_to(2)
  "{if rounded < 0.0 { "−" } else { "" }}{rounded.abs().to_fixed(2)} m"
}

expect meters(-2.846) == "−2.85 m" and meters(-0.004) == "0.00 m" and meters(0.5) == "0.50 m"
