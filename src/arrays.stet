// Arrays, whose axes nest so that no two of their elements share a byte.
import ./divisors { Positive }
import ./views { Address, last_byte }

// An axis as it was written. It only has a step if the user gave one.
pub data DeclaredAxis { name: Text, count: Positive, step: Positive? }

pub data Axis { name: Text, count: Positive, step: Positive }

pub const byte_axis = "byte"

// The last axis is `byte`, which runs over the bytes of one element.
pub type Array {
  pub readonly name: Text,
  pub readonly start: Address,
  pub readonly axes: List<Axis>,
}

pub type BadArray = step_too_small(axis: Text, least: Int) | above_last_byte

pub fn Array.new(name: Str, start: Address, element: Positive, declared: [DeclaredAxis]) -> Array {
  if element - 1 > last_byte - start { fail BadArray.above_last_byte }

  var axes = declared.map(axis => Axis { name: axis.name, count: axis.count, step: 1 })
  axes.push(Axis { name: byte_axis, count: element, step: 1 })

  var high = start + (element - 1)
  for d, axis in reverse declared {
    least = axes[d + 1].count * axes[d + 1].step
    step = axis.step else least
    if step < least { fail BadArray.step_too_small(axis.name, least) }

    reach = i128(step) * (axis.count - 1)
    if high + reach > last_byte { fail BadArray.above_last_byte }
    high += Int(reach)
    axes[d].step = step
  }

  Array { name, start, axes }
}
