// Who lives here. `height` is in centimeters, and sets the size of their hands and feet too.

pub table Resident | label: Str | role: Str               | height: Int | denial: Str                  | confession: Str {
  gran             | "Gran"     | "wears three cardigans" | 150         | "I wouldn't know how, dear." | "I'm eighty-four. I'll be as warm as I like."
  dad              | "Dad"      | "pays the gas bill"     | 184         | "Me? I wrote the rule."      | "I was testing it. It passed."
  juno             | "Juno"     | "is sixteen"            | 168         | "Why is it always me?"       | "My nail polish wouldn't dry, okay?"
  pip              | "Pip"      | "is seven and a half"   | 124         | "I can't even reach it."     | "On tiptoe I can. My snails looked cold."
}

// The two clues to who left a print: how large it is, and what's on the feet that walked away.
pub type Build = small | large
pub type Footwear = slippers | socks

pub data Pair { build: Build, footwear: Footwear }

pub table pair_of(resident: Resident) -> Pair {
  :gran => Pair { build: :small, footwear: :slippers }
  :dad  => Pair { build: :large, footwear: :slippers }
  :juno => Pair { build: :large, footwear: :socks }
  :pip  => Pair { build: :small, footwear: :socks }
}

// The cat leaves traces too, but it's never a suspect.
pub type Body = person(Resident) | cat

pub const everyone: List<Body> = [
  :person(:gran), :person(:dad), :person(:juno), :person(:pip), :cat,
]

pub fn Body.label(self) -> Str {
  match self {
    :person(resident) => resident.label
    :cat => "The cat"
  }
}
