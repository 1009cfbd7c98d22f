// The quantities that the whole program shares.

// No pottery kiln gets this hot, so a higher number is a slip of the hand.
pub const max_celsius = 2_000
pub const min_celsius = -50

pub type Celsius = Int where min_celsius <= it <= max_celsius

// Degrees Celsius an hour.
pub type Rate = Int where 1 <= it <= 2_000

pub type Level = top | bottom

pub spec fn Level.pick(self, top: Int, bottom: Int) -> Int {
  if self is :top { top } else { bottom }
}

// Something that's known for the top of the kiln and for the bottom.
pub data Levels<T> { top: T, bottom: T }

pub fn Levels.high<T: Ordered + Copy>(self) -> T {
  if @top < @bottom { @bottom } else { @top }
}

pub fn Levels.low<T: Ordered + Copy>(self) -> T {
  if @top < @bottom { @top } else { @bottom }
}

// What the master calls a kind of ware, a glaze or a kiln. It has to fit in a path.
pub type Name = Text where 1 <= it.char_count() <= 60 and not it.is_blank() and not it.has('/')
