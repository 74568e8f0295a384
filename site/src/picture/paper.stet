// Scissors and paper. The picture's origin is on the ground between the snowmen, with y downward.
import math { tau }

// A piece of paper, with the shadow that lifts it off the one behind. Its color is a class.
pub view Cut(color: Literal, outline: Str) {
  <path class="shadow" d={outline} transform="translate(0 3)"/>
  <path class={color} d={outline}/>
}

// The slip of a hand, from -1 to 1. It's always the same for the same seed.
pub fn wobble(seed: Int) -> F64 { ((F64(seed) * 12.9898).sin() * 437.585).floor_mod(2.0) - 1.0 }

fn point(x: F64, y: F64) -> Text { "{x.to_fixed(1)} {y.to_fixed(1)}" }

fn around(corners: Size, reach: fn(Int) -> F64) -> Text {
  points = List.filled_by(corners, i => {
    angle = tau * F64(i) / F64(corners)
    point(reach(i) * angle.sin(), -reach(i) * angle.cos())
  })

  "M{points.join(" ")}Z"
}

// A circle, as it comes out when it's cut in straight snips.
pub fn disc(radius: F64, seed: Int) -> Text {
  around(19, i => radius * (1.0 + 0.025 * wobble(seed * 31 + i)))
}

// The same, snipped into tufts.
pub fn fluff(radius: F64, seed: Int) -> Text {
  around(46, i => radius * (0.98 + 0.06 * F64(i % 2) + 0.02 * wobble(seed * 31 + i)))
}

pub fn star(radius: F64) -> Text {
  around(10, i => if i % 2 == 0 { radius } else { radius * 0.45 })
}

// A strip of rolling ground, long enough for the widest window.
pub fn ridge(top: F64, swell: F64, seed: Int) -> Text {
  points = List.filled_by(101, i => {
    rise = (F64(i) * 0.37 + F64(seed)).sin() + 0.12 * wobble(seed * 101 + i)
    point(F64(i - 50) * 56.0, top - swell * rise)
  })

  "M-2800 700 {points.join(" ")} 2800 700Z"
}

// The rest of an outline: a hem of `count` scallops, running leftward.
pub fn scallops(count: Size, width: F64, depth: F64) -> Text {
  List
    .filled_by(
      count,
      i => "q{-width / 2.0} {(depth * (1.0 + 0.5 * wobble(i + 1))).to_fixed(1)} {-width} 0",
    )
    .join("")
}
