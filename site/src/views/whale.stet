// A whale, drawn facing west, with its eye on the very point where it listens.
import ../rules/hearing { Reaction, Whale }

const body = "M-16 3C-16-9-2-15 13-15C31-15 41-3 52-3C57-3 59-7 60-11C55-13 52-18 52-23"
  + "C58-22 62-20 64-16C67-20 72-21 77-20C75-14 71-11 66-10C65 7 46 18 18 18C0 18-16 14-16 3Z"

const belly = "M-15.6 6C-4 9 8 7 20 10C30 12 40 12 49 11C40 16 30 18 18 18C2 18-13 15-15.6 6Z"
const pleats = "M-10 10.5C-2 12.5 6 12 13 12.5M-3 14.5C3 15.5 9 15.5 15 15.5"
const fin = "M15 8C17 18 24 25 34 27C33 19 29 12 24 7"

pub view WhaleFigure(whale: Whale, reaction: Reaction, faces_east: Bool, ...g) {
  <g
    class="whale"
    role="presentation"
    class.sleeper={whale.role is :asleep(_)}
    class.woken={reaction == :wakes}
    class.reached={reaction == :answers}
    transform="translate({whale.at.x} {whale.at.y})"
    ...
  >
    <g transform={if faces_east { "scale(-1 1)" }}>
      <g class="swaying">
        <path class="body" d={body}/>
        <path class="belly" d={belly}/>
        <path class="pleats" d={pleats}/>
        <path class="fin" d={fin}/>
        <Eye reaction={reaction}/>
      </g>
    </g>
    if reaction == :sleeps { <text class="snore" y="-21">"z Z"</text> }
    if reaction == :wakes { <text class="alarm" y="-20">"!"</text> }
    <text class="name" x={if faces_east { -14 } else { 14 }} y="41">
      {whale.name}
    </text>
  </g>
}

view Eye(reaction: Reaction) {
  match reaction {
    :sleeps => <path class="lid" d="M-3.5-1Q0 3 3.5-1"/>
    :answers => <path class="lid" d="M-3.5 1Q0-4 3.5 1"/>
    :keeps_waiting(_) => <circle class="pupil" r="2.2"/>
    :wakes => {
      <circle class="pupil" r="2.2"/>
      <path class="lid" d="M-4.5-2.5L4-5.5"/>
    }
  }
}
