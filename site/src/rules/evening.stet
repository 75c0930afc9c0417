// The record of what happened in the last ten minutes, and what each resident says about it.
import ./cooling { Age, Warmth, cooled, plainly_visible, warmth_after }
import ./household { Body, Resident }
import ./rooms { Room }
import ./sources { Quirk }
import ./things { Pastime, Thing }

// A thing starts to cool when it's let go, so `age` is the end of the touch.
pub data Touch { who: Body, thing: Thing, age: Age }

pub fn Touch.warmth(self) -> Warmth { warmth_after(@thing.material, @age) }

pub fn Touch.is_visible(self) -> Bool {
  // A visible trace is at least a whole degree warmer than the surface round it.
  claim result == (cooled(@thing.material, @age) >= 1000)

  @warmth() >= plainly_visible
}

// Turning the dial makes the boiler bang, and everyone jumps and lets go of what they're touching.
// An alibi says what that was, more or less exactly.
pub type Alibi = at(Thing) | in_room(Room) | busy(Pastime)

pub fn Alibi.fits(self, thing: Thing) -> Bool {
  claim result
    == (self == :at(thing) or self == :in_room(thing.room) or self == :busy(thing.pastime))

  match self {
    :at(named) => thing == named
    :in_room(room) => thing.room == room
    :busy(pastime) => thing.pastime == pastime
  }
}

// There's an alibi for each resident, in the order of their table.
pub data Evening { touches: List<Touch>, alibis: [Alibi; 4], quirks: List<Quirk> }

pub fn Evening.alibi_of(self, resident: Resident) -> Alibi { @alibis[Int(resident)] }

pub fn Evening.touch_on(self, thing: Thing) -> Touch? {
  @touches.first_where(touch => touch.thing == thing)
}

// In the order that they happened.
pub fn Evening.touches_by(self, who: Body) -> List<Touch> {
  @touches.filter(touch => touch.who == who).sorted_by(touch => -touch.age)
}
