// An evening that's small enough to work out by hand, for the other tests to share.
import ./evening { Evening, Touch }

// Dad turned the dial 200 seconds ago. He says that he was at the piano, which he had left by then.
pub fn dads_evening() -> Evening {
  Evening {
    touches: [
      Touch { who: :person(:dad), thing: :piano, age: 300 },
      Touch { who: :person(:dad), thing: :dial, age: 200 },
      Touch { who: :person(:gran), thing: :armchair, age: 200 },
      Touch { who: :person(:juno), thing: :fridge, age: 200 },
      Touch { who: :person(:pip), thing: :bath_tap, age: 400 },
      Touch { who: :person(:pip), thing: :radio, age: 200 },
      Touch { who: :cat, thing: :sofa, age: 200 },
    ],
    alibis: [:at(:armchair), :at(:piano), :busy(:snacking), :in_room(:bedroom)],
    quirks: [:hall_pipe, :flue],
  }
}
