// The office staff, from the chest up. They share one face, which shows their mood.

pub type Mood = waiting | working | cross | doubtful | kindly | delighted

pub table Person | title: Str                      | skin: Literal | coat: Literal {
  grudge         | "Mr Grudge, Columns"            | "#f0c3a2"     | "#3d4756"
  prim           | "Miss Prim, Duplicates"         | "#dba57c"     | "#6f4a86"
  tally          | "Mr Tally, Comptroller of Cake" | "#94603f"     | "#b9802a"
  dot            | "Dot, the tea lady"             | "#f6cdb4"     | "#4f97ad"
}

// These are the paths of the eyebrows and of the mouth.
table expression(mood: Mood) -> (Literal, Literal) {
  :waiting   => ("M-22-17l13 1M22-17l-13 1", "M-7 26h14")
  :working   => ("M-22-15l13 3M22-15l-13 3", "M-3 26h8")
  :cross     => ("M-23-20l15 8M23-20l-15 8", "M-9 29q9-8 18 0")
  :doubtful  => ("M-22-14h13M23-20q-7-7-14-1", "M-8 28l16-4")
  :kindly    => ("M-23-15q7-6 14-2M23-15q-7-6-14-2", "M-10 23q10 10 20 0")
  :delighted => ("M-23-18q7-7 14-3M23-18q-7-7-14-3", "M-11 22q11 17 22 0z")
}

pub view Portrait(person: Person, mood: Mood, ...svg) {
  <svg viewBox="-66 -78 132 168" aria-hidden="true" ...>
    <g class="figure {person.name} {mood.name}">
      <path d="M-60 110Q-64 50-20 44H20Q64 50 60 110Z" fill={person.coat}/>
      <path d="M-19 44 0 92 19 44Z" fill="#fffdf5"/>
      <path d="M-10 28V46Q0 55 10 46V28Z" fill={person.skin}/>
      <Neckwear person={person}/>
      <g class="head">
        <circle cx="-33" cy="4" r="7" fill={person.skin}/>
        <circle cx="33" cy="4" r="7" fill={person.skin}/>
        <ellipse rx="33" ry="40" fill={person.skin}/>
        <Hair person={person}/>
        <Face mood={mood}/>
        <Trimmings person={person}/>
      </g>
      <g class="hand">
        if person != :dot { <path class="pencil" d="M30 92 48 58"/> }
        <ellipse cx="36" cy="83" rx="11" ry="9" fill={person.skin}/>
      </g>
    </g>
  </svg>
}

view Face(mood: Mood) {
  (brows, mouth) = expression(mood)

  <circle class="cheek" cx="-21" cy="16" r="7"/>
  <circle class="cheek" cx="21" cy="16" r="7"/>
  <g class="eyes">
    <ellipse cx="-14" cy="-2" rx="7" ry="6" fill="#fff"/>
    <ellipse cx="14" cy="-2" rx="7" ry="6" fill="#fff"/>
    <g class="pupils"><circle cx="-14" cy="-2" r="3.2"/><circle cx="14" cy="-2" r="3.2"/></g>
  </g>
  <path d="M0 2q7 11-2 12" fill="none" stroke="#0004" stroke-width="2" stroke-linecap="round"/>
  <path class="brows" d={brows}/>
  <path class="mouth" d={mouth}/>
}

view Hair(person: Person) {
  match person {
    :grudge => {
      <path d="M-31 0q-14-8-7-14-6-10 9-13zM31 0q14-8 7-14 6-10-9-13z" fill="#cfd0cc"/>
      <path d="M-29-27Q0-39 29-27L41-21Q0-30-41-21Z" fill="#2f9663"/>
      <path d="M-28-28Q0-39 28-28" fill="none" stroke="#1c4d35" stroke-width="4"/>
    }
    :prim => {
      <path d="M-28-68 26-50" stroke="#e8b730" stroke-width="4" stroke-linecap="round"/>
      <circle cy="-55" r="16" fill="#8d8793"/>
      <path d="M-34 0Q-42-46 0-46T34 0Q28-26 0-33-28-26-34 0" fill="#a49eab"/>
    }
    :tally => <path d="M-33-4Q-42-48 0-48T33-4Q30-18 24-29 0-35-24-29-30-18-33-4" fill="#2a211e"/>
    :dot => {
      <path class="curls" d="M-32 0Q-36-30 0-33T32 0"/>
      <path
        d="M-35-20Q-38-54 0-54T35-20Q0-46-35-20M0-50-20-68-22-52ZM0-50 20-68 22-52Z"
        fill="#d84a68"
      />
      <path class="spots" d="M-27-34Q0-58 28-34"/>
    }
  }
}

view Trimmings(person: Person) {
  match person {
    :grudge => {
      <path d="M0 15q-13-4-21 10 13 1 21-5 8 6 21 5-8-14-21-10" fill="#e4e4df" stroke="#aaa"/>
      <g class="glasses" stroke="#4a4038">
        <circle cx="-14" cy="-2" r="10"/><circle cx="14" cy="-2" r="10"/><path d="M-4-3h8"/>
      </g>
    }
    :prim => <path
      class="glasses"
      stroke="#b3203f"
      d="M-30-11-4-7Q-4 8-15 8T-30-11M30-11 4-7Q4 8 15 8T30-11M-4-5h8"
    />
    :tally => <g class="glasses" stroke="#f0cf6e">
      <circle cx="14" cy="-2" r="10"/><path d="M23 3q12 26 4 50"/>
    </g>
    :dot => <path class="pearls" d="M-35 13v.1M35 13v.1"/>
  }
}

view Neckwear(person: Person) {
  match person {
    :grudge => <path d="M0 56-14 48V64L14 48V64Z" fill="#a82a2a"/>
    :prim => <path class="pearls" d="M-17 46Q0 76 17 46"/>
    :dot => <path d="M-30 92V66L-36 47H-26L-20 68H20L26 47H36L30 66V92Z" fill="#fffdf5"/>
    :tally => <path d="M-5 52H5L3 59 7 78 0 92-7 78-3 59Z" fill="#1f5c58"/>
  }
}
