// The kinds of snow, from the gentlest to the hardest. Every time is in milliseconds.

// Each turn is `slowing` longer than the last, and a press within `leeway` of a crunch is a hit.
pub table Snow | title: Str | first_length: Int | slowing: Int | leeway: Int {
  powder       | "Powder"   | 760               | 6            | 180
  packed       | "Packed"   | 700               | 14           | 130
  wet          | "Wet"      | 800               | 16           | 90
}

// The other claims speak of a snow's leeway, so this one holds it to the owner's numbers.
pub proof fn has_its_leeway(snow: Snow) {
  claim snow.leeway == if snow == :powder { 180 } else if snow == :packed { 130 } else { 90 }
}
