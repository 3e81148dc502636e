// Bits of gravel, snow and water in the air. They're only for show, and are no part of the ground.
import shading { Vec2, random, vec2 }

const gravity: F32 = 14.0

pub type Stuff = gravel | foam | snow | water | dust

// `life` is the seconds that it has left, and `size` runs from 0.0 to 1.0.
pub data Bit { stuff: Stuff, at: Vec2, velocity: Vec2, life: F32, size: F32 }

pub type Spray { pub readonly bits: List<Bit> = [], thrown: Int = 0 }

pub fn Spray.new() -> Spray { Spray {} }

// Throws a bit from near `at`, at roughly this velocity.
pub fn Spray.throw(edit self, stuff: Stuff, at: Vec2, velocity: Vec2, life: F32) {
  @thrown += 1
  key = @thrown * 4
  @bits.push(Bit {
    stuff,
    at: at + vec2(random(key) - 0.5, random(key + 1) - 0.5) * 0.3,
    velocity: velocity * (0.6 + random(key + 1) * 0.8) + vec2(random(key + 2) * 2 - 1, 0),
    life,
    size: random(key + 3),
  })
}

pub fn Spray.step(edit self, seconds: F32) {
  for edit bit in @bits {
    if bit.stuff != :dust { bit.velocity.y += gravity * seconds }
    bit.at += bit.velocity * seconds
    bit.life -= seconds
  }

  @bits.retain(bit => bit.life > 0)
}
