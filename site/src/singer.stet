// One singer: a die for a body, with a collar and a head.
import ./cast { Hair, Looks }
import ./choir { Face, Seat }
import ./die { Die, Peppermint }

pub type Mood = resting | singing | drowsy | yawning | wide_awake

pub view Singer(seat: Seat, face: Face, mood: Mood, is_scoring: Bool) {
  <svg
    class="singer {mood.name}"
    class.unlit={not is_scoring}
    viewBox="-60 -92 120 130"
    aria-hidden="true"
    style.--seat={seat}
  >
    <ellipse class="shadow" cy="37" rx="42" ry="5"/>
    <g class="body" key={face}><Die face={face}/></g>
    <path class="collar" d="M-21 -39 q1 13 14 10 q7 -2 7 -6 q0 4 7 6 q13 3 14 -10z"/>
    <g transform="translate(0 -57)">
      <g class="head"><Head looks={cast.looks(seat)} mood={mood}/></g>
    </g>
    if mood == :wide_awake {
      <g transform="translate(40 -30) rotate(50)"><g class="mint"><Peppermint/></g></g>
    }
    if is_scoring and mood is :singing | :wide_awake {
      <path class="note" d="M36 -62 v-15 l9 3 v4 l-7 -2 v11 a4.5 3.6 0 1 1 -2 -3z"/>
    }
    if mood is :drowsy | :yawning {
      <text class="snore" x="29" y="-62">"z"<tspan dy="-9">"Z"</tspan></text>
    }
  </svg>
}

view Head(looks: Looks, mood: Mood) {
  <path d={hair_behind(looks.hair)} fill={looks.hair_color}/>
  <ellipse rx="23" ry="22" fill={looks.skin}/>
  <path d={hair_in_front(looks.hair)} fill={looks.hair_color}/>
  if looks.has_beard {
    <path
      d="M-23 2 q4 8 13 5 q10 -4 20 0 q9 3 13 -5 q0 24 -23 24 q-23 0 -23 -24"
      fill={looks.hair_color}
    />
  } else {
    <circle class="cheek" cx="-15" cy="8" r="4"/>
    <circle class="cheek" cx="15" cy="8" r="4"/>
  }
  <g transform="translate(-9 -1)"><Eye mood={mood}/></g>
  <g transform="translate(9 -1) scale(-1 1)"><Eye mood={mood}/></g>
  <Mouth mood={mood}/>
}

view Eye(mood: Mood) {
  match mood {
    :resting => <circle class="pupil" r="2.7"/>
    :singing => <path class="line" d="M-4 1 q4 -6 8 0"/>
    :drowsy => <path class="pupil line" d="M-5 1 l9 -1.5 M-2 1 a2 2 0 0 0 4 -0.7"/>
    :yawning => <path class="line" d="M-4 -5 l7 3 l-7 2"/>
    :wide_awake => {
      <circle fill="white" r="6"/>
      <circle class="pupil" r="2.7"/>
    }
  }
}

view Mouth(mood: Mood) {
  match mood {
    :resting => <path class="line lips" d="M-4 11 q4 2 8 0"/>
    :singing => <ellipse class="mouth" cy="12" rx="4.5" ry="5.5"/>
    :drowsy => <ellipse class="mouth" cy="13" rx="3" ry="2"/>
    :yawning => <ellipse class="mouth" cy="11" rx="8" ry="9.5"/>
    :wide_awake => <path class="mouth" d="M-7 9 h14 a7 7 0 0 1 -14 0z"/>
  }
}

table hair_behind(hair: Hair) -> Str {
  :bun              => "M0 -16 a10 9 0 1 1 0.1 0z"
  :bob              => "M-27 16 q-5 -42 27 -42 q32 0 27 42 q-27 8 -54 0z"
  :curls            => "M-22 8 a9 9 0 0 1 -3 -17 a10 10 0 0 1 12 -14 a14 11 0 0 1 26 0 a10 10 0 0 1 12 14 a9 9 0 0 1 -3 17z"
  :bunches          => "M-24 -5 a9 9 0 1 1 0.1 0z M24 -5 a9 9 0 1 1 0.1 0z"
  :quiff or :fringe => ""
  :bald             => "M-22 6 a6 9 0 1 1 3 -17z M22 6 a6 9 0 1 0 -3 -17z"
}

table hair_in_front(hair: Hair) -> Str {
  :bun or :bunches => "M-24 0 a24 23.5 0 0 1 48 0 q-16 -4 -24 -15 q-8 11 -24 15z"
  :bob             => "M-24 0 a24 24 0 0 1 48 0 l-5 -9 h-38z"
  :curls           => "M-23 -6 a24 24 0 0 1 46 0 a7 7 0 0 1 -11 -5 a8 7 0 0 1 -12 -1 a8 7 0 0 1 -12 1 a7 7 0 0 1 -11 5z"
  :quiff           => "M-23 -2 q-4 -24 20 -24 q14 0 22 -4 q2 6 -1 10 q7 6 5 18 q-4 -4 -6 -10 q-18 4 -33 -1 q-2 7 -7 11z"
  :fringe          => "M-24 -1 a24 23.5 0 0 1 48 0 q-9 -5 -12 -14 q-14 10 -36 14z"
  :bald            => ""
}
