// What the residents look like, in their portraits and in the replay.
import ../rules/household { Resident }

pub type Hairdo = bun | fringe | bob | spikes

pub data Looks { skin: Literal, hair: Literal, top: Literal, legs: Literal, hairdo: Hairdo }

pub table looks_of(resident: Resident) -> Looks {
  :gran => Looks { skin: "#e8b99a", hair: "#e9e6ee", top: "#a678d6", legs: "#5d4a78", hairdo: :bun }
  :dad  => Looks { skin: "#d9a07a", hair: "#4a3326", top: "#3f9a68", legs: "#39465e", hairdo: :fringe }
  :juno => Looks { skin: "#c68a62", hair: "#e0569a", top: "#33384d", legs: "#4f74b3", hairdo: :bob }
  :pip  => Looks { skin: "#d9a07a", hair: "#b5541f", top: "#f4c430", legs: "#c4473b", hairdo: :spikes }
}

// Hair, as SVG paths round a head of radius 10 at the origin. The first goes behind the head.
pub table hair_paths(hairdo: Hairdo) -> (Str, Str) {
  :bun    => ("M-5-14a5 5 0 1 0 10 0a5 5 0 1 0-10 0", "M-11 1A11 11 0 1 1 11 1Q7-6 0-7Q-7-6-11 1")
  :fringe => ("", "M-11 1Q-12-8-5-10L-7 1ZM11 1Q12-8 5-10L7 1ZM-5 6Q0 1 5 5.5Q0 5-5 6")
  :bob    => ("M-13 10V-1A13 12 0 0 1 13-1V10Z", "M-11 3A11 12 0 1 1 11-2Q2-2-2-6Q-6-1-11 3")
  :spikes => ("", "M-10-1L-12-10L-7-9L-6-15L-1-11L3-16L5-10L11-12L10-1Q0-9-10-1")
}

pub view Portrait(resident: Resident) {
  looks = looks_of(resident)
  (behind, in_front) = hair_paths(looks.hairdo)

  <svg class="portrait" viewBox="-20 -22 40 40" aria-hidden="true">
    <path d={behind} fill={looks.hair}/>
    <ellipse cx="0" cy="22" rx="16" ry="13" fill={looks.top}/>
    <circle r="10" fill={looks.skin}/>
    <path d={in_front} fill={looks.hair}/>
    // Everyone is avoiding your eye.
    <path d="M-2.6 0h.1M5 0h.1" stroke="#2a1c18" stroke-width="2.4" stroke-linecap="round"/>
    <path d="M-1.5 6.8h4" stroke="#7a4234" stroke-linecap="round"/>
  </svg>
}
