// A monkey of the troop. They all look alike, and a double looks no different.

pub type Mood = calm | friendly | angry | sly

// The monkey sits around the origin, in a square of 120, and gestures to the right.
pub view Figure(mood: Mood) {
  <g class="figure">
    <path class="tail" d="M-16 48q-30 4-33-14t9-17q8 2 4 10"/>
    <ellipse class="fur" cy="31" rx="23" ry="24"/>
    <ellipse class="skin" cy="36" rx="13" ry="15"/>
    <ellipse class="fur" cx="-19" cy="47" rx="12" ry="9"/>
    <ellipse class="fur" cx="19" cy="47" rx="12" ry="9"/>
    <ellipse class="hand" cx="-17" cy="54" rx="9" ry="4.5"/>
    <ellipse class="hand" cx="17" cy="54" rx="9" ry="4.5"/>
    <Arms mood={mood}/>
    <path class="scarf" d="M-22 8q22 10 44 0l1 9q-9 6-17 7l-6 10-6-10q-8-1-17-7z"/>
    <g transform="translate(0 -18)"><Head mood={mood}/></g>
  </g>
}

view Arms(mood: Mood) {
  <path class="arm" d="M-19 20q-11 13 7 21"/>
  <circle class="hand" cx="-9" cy="42" r="5"/>
  match mood {
    :calm | :sly => {
      <path class="arm" d="M19 20q11 13-7 21"/>
      <circle class="hand" cx="9" cy="42" r="5"/>
    }
    :friendly => {
      <path class="arm" d="M19 22q17 9 27-4"/>
      <circle class="hand" cx="48" cy="15" r="6"/>
      <path class="finger" d="M47 12V5"/>
    }
    :angry => {
      <path class="arm" d="M19 21l25-4"/>
      <circle class="hand" cx="47" cy="17" r="5.5"/>
      <path class="finger" d="M48 14l11-2"/>
    }
  }
}

pub view Head(mood: Mood) {
  for side in [-1, 1] {
    <circle class="fur" cx={side * 32} cy="1" r="11"/>
    <circle class="ear" cx={side * 33} cy="1" r="6.5"/>
  }
  <path class="fur" d="M-10-27q0-9 6-12q0 5 3 7q2-7 9-8q-3 6 1 13z"/>
  <ellipse class="fur" rx="32" ry="30"/>
  <path
    class="skin"
    d="M0-13c-7-11-25-7-25 8q0 7 4 10c-5 14 7 22 21 22s26-8 21-22q4-3 4-10c0-15-18-19-25-8z"
  />
  <ellipse class="cheek" cx="-16" cy="9" rx="4.5" ry="3"/>
  <ellipse class="cheek" cx="16" cy="9" rx="4.5" ry="3"/>
  <path class="line" d="M-2.5 7v.6M2.5 7v.6"/>
  <Expression mood={mood}/>
}

view Expression(mood: Mood) {
  match mood {
    :calm => {
      <Eyes/>
      <path class="line" d="M-7 15q7 6 14 0"/>
    }
    :friendly => {
      <path class="line" d="M-16-1q5-8 10 0M6-1q5-8 10 0"/>
      <path class="mouth" d="M-9 13h18q-1 10-9 10t-9-10z"/>
    }
    :angry => {
      <Eyes/>
      <path class="line" d="M-18-12l13 5M18-12l-13 5"/>
      <path class="mouth" d="M-7 22q0-10 7-10t7 10z"/>
    }
    :sly => {
      <path class="pupil" d="M-17-5l12 3q-8 7-12-3zM17-5l-12 3q8 7 12-3z"/>
      <path class="grin" d="M-12 12q12 5 25-2q-3 12-13 12t-12-10z"/>
    }
  }
}

view Eyes() {
  <g class="eyes">
    for side in [-1, 1] {
      <ellipse class="pupil" cx={side * 11} cy="-3" rx="3.8" ry="4.6"/>
      <circle fill="white" cx={side * 11 + 1} cy="-5" r="1.4"/>
    }
  </g>
}
