// A drawing of each kind of thing, on a square that's 100 units wide.
import ../rules/things { Kind }

// The picture is decoration, so the thing's name has to be given beside it.
pub view ThingPicture(kind: Kind, ...svg) {
  <svg class="thing drawing" viewBox="0 0 100 100" aria-hidden="true" data-kind={kind.name} ...>
    match kind {
      :ticket_stub => <TicketStub/>
      :comic => <Comic/>
      :lunch_box => <LunchBox/>
      :ball_card => <BallCard/>
      :mixtape => <Mixtape/>
      :soda => <Soda/>
      :yo_yo => <YoYo/>
      :snapshot => <Snapshot/>
      :robot => <Robot/>
      :plate => <Plate/>
      :skate => <Skate/>
      :teddy => <Teddy/>
    }
  </svg>
}

view TicketStub() {
  <g transform="rotate(-14 50 50)">
    <path class="pink" d="M8 28h76l6 6-5 5 6 6-5 5 5 6-6 5 5 6-6 5H8V58a8 8 0 0 0 0-16z"/>
    <path class="line" stroke-dasharray="1 6" d="M70 32v38"/>
    <rect class="cream fine" x="22" y="35" width="41" height="30" rx="3"/>
    <path
      class="red flat"
      d="M42.5 38l3.3 8 8.7.6-6.7 5.6 2.1 8.4-7.4-4.6-7.4 4.6 2.1-8.4-6.7-5.6 8.7-.6z"
    />
    <path class="line fine" d="M77 42h4M77 50h4M77 58h4"/>
  </g>
}

view Comic() {
  <g transform="rotate(7 50 50)">
    <path class="cream" d="M23 12h57v80H23z"/>
    <path class="blue" d="M19 8h57v80H19z"/>
    <path class="red" d="M19 8h57v19H19z"/>
    <path class="line pale" d="M28 14h7l-7 7h7M41 21l3.5-7 3.5 7M55 21v-7h5v4h-5M67 14v4M67 21v.1"/>
    <path
      class="yellow fine"
      d="M47 32l6 11 13-5-4 13 10 7-12 5 3 14-12-6-7 12-4-13-14 3 7-12-10-9 13-2-1-13 9 6z"
    />
    <path class="red fine" d="M52 44L40 59h7l-3 12 12-16h-7z"/>
  </g>
}

view LunchBox() {
  <path class="cream" d="M34 30v-9q0-6 6-6h20q6 0 6 6v9h-7v-8H41v8z"/>
  <rect class="red" x="9" y="29" width="82" height="57" rx="9"/>
  <rect class="sky fine" x="17" y="41" width="66" height="37" rx="5"/>
  <path class="orange flat" d="M27 77a23 23 0 0 1 46 0z"/>
  <path class="yellow flat" d="M33 77a17 17 0 0 1 34 0z"/>
  <path class="teal flat" d="M39 77a11 11 0 0 1 22 0z"/>
  <path class="sky flat" d="M45 77a5 5 0 0 1 10 0z"/>
  <path class="steel fine" d="M21 26h9v10h-9zM70 26h9v10h-9z"/>
}

view BallCard() {
  <g transform="rotate(-8 50 50)">
    <rect class="cream" x="20" y="8" width="60" height="84" rx="4"/>
    <path class="green fine" d="M26 14h48v58H26z"/>
    <path class="brown fine" d="M57 60l8-40q4-3 6 2L61 61z"/>
    <path class="white fine" d="M32 72q0-17 16-17t16 17z"/>
    <circle class="tan fine" cx="47" cy="43" r="11"/>
    <path class="red fine" d="M36 40q0-12 11-12t11 12zM36 40h-6"/>
    <path class="line fine" d="M43 45v.5M51 45v.5M48 59v13"/>
    <path class="yellow fine" d="M26 77h48l-5 5 5 5H26z"/>
  </g>
}

view Mixtape() {
  <g transform="rotate(6 50 50)">
    <rect class="slate" x="7" y="22" width="86" height="56" rx="6"/>
    <rect class="cream fine" x="14" y="28" width="72" height="35" rx="3"/>
    <path class="orange flat" d="M15 44h70v7H15z"/>
    <path class="yellow flat" d="M15 51h70v6H15z"/>
    <rect class="ink" x="27" y="44" width="46" height="14" rx="7"/>
    <circle class="white flat" cx="35" cy="51" r="4.5"/>
    <circle class="white flat" cx="65" cy="51" r="4.5"/>
    <path class="line fine" d="M22 37q3-6 5 0t5 0 5 0 5 0M49 37q3-6 5 0t5 0 6 0 9-1"/>
    <path class="steel fine" d="M26 78l4-10h40l4 10z"/>
  </g>
}

view Soda() {
  <g transform="rotate(14 50 50)">
    <path
      class="sky"
      d="M44 12h12q0 17 7 27 5 7 5 16v32q0 7-7 7H39q-7 0-7-7V55q0-9 5-16 7-10 7-27z"
    />
    <path
      class="orange"
      d="M42 28h16q2 7 5 11 5 7 5 16v32q0 7-7 7H39q-7 0-7-7V55q0-9 5-16 3-4 5-11z"
    />
    <path class="red" d="M42 6h16l1 7H41z"/>
    <path class="cream fine" d="M32 56h36v24H32z"/>
    <circle class="orange fine" cx="50" cy="69" r="7"/>
    <path class="green fine" d="M50 62q3-6 9-3-3 5-9 3z"/>
    <path class="line pale" d="M44 39q-4 5-5 10M55 44v.1M59 50v.1M51 50v.1"/>
  </g>
}

view YoYo() {
  <path class="line fine" d="M50 34Q46 14 62 16t18-2M80 14a6 5 0 1 1 .1.1"/>
  <circle class="slate" cx="55" cy="60" r="30"/>
  <circle class="teal" cx="45" cy="61" r="31"/>
  <circle class="cream fine" cx="45" cy="61" r="19"/>
  <path class="line fine" d="M45 61a3 3 0 0 1 6 0 7 7 0 0 1-14 0 10 10 0 0 1 20 0"/>
  <path class="line pale" d="M21 53q3-10 13-15"/>
}

view Snapshot() {
  <g transform="rotate(-7 50 50)">
    <rect class="white" x="15" y="9" width="70" height="82" rx="2"/>
    <path class="pink flat" d="M22 16h56v54H22z"/>
    <circle class="yellow flat" cx="58" cy="42" r="12"/>
    <path class="green flat" d="M22 56l16-22 20 22z"/>
    <path class="teal flat" d="M22 54h56v16H22z"/>
    <path class="line pale" d="M52 59h14M55 65h8"/>
    <path class="line fine" d="M22 16h56v54H22zM31 81q3-6 5 0t5 0 5 0 7-1M60 78h5l-3 6"/>
  </g>
}

view Robot() {
  <path class="line" d="M50 18v-8M72 54h9M28 54h-9v14M81 54V42"/>
  <circle class="red" cx="50" cy="8" r="4"/>
  <path class="slate" d="M36 76h10v12H36zM54 76h10v12H54z"/>
  <path
    class="red"
    d="M30 94q0-8 8-8h9v8zM70 94q0-8-8-8h-9v8zM13 75a6 7 0 1 1 12 0l-6-4zM75 35a6 7 0 1 0 12 0l-6 4z"
  />
  <rect class="steel" x="33" y="17" width="34" height="27" rx="5"/>
  <rect class="blue" x="28" y="44" width="44" height="34" rx="4"/>
  <circle class="yellow fine" cx="43" cy="28" r="4.5"/>
  <circle class="yellow fine" cx="57" cy="28" r="4.5"/>
  <path class="cream fine" d="M38 63a12 12 0 0 1 24 0z"/>
  <path class="line fine" d="M43 38h14M50 63l5-7"/>
  <path class="line pale" d="M41 71h.1M50 71h.1M59 71h.1"/>
}

view Plate() {
  <circle class="white" cx="50" cy="50" r="41"/>
  <circle class="blue flat" cx="50" cy="50" r="36"/>
  <circle class="line pale" cx="50" cy="50" r="31.4" stroke-dasharray="0.1 9.76"/>
  <circle class="cream fine" cx="50" cy="50" r="26"/>
  <path class="yellow fine" d="M37 60l-3-20 9 8 7-13 7 13 9-8-3 20z"/>
  <path class="red fine" d="M37 60h26v5H37z"/>
}

view Skate() {
  <path class="cream" d="M20 10h29q0 26 12 32l16 6q11 4 11 17H18q-3-14 1-25z"/>
  <path class="orange fine" d="M20 18h29l1 7H20z"/>
  <path class="yellow fine" d="M20 25h30l2 7H19z"/>
  <path class="line fine" d="M47 40l7-5M52 46l6-6M60 50l4-7"/>
  <path class="brown" d="M17 64h72v7H17zM83 71h9v8h-9z"/>
  <circle class="red" cx="31" cy="81" r="11"/>
  <circle class="red" cx="68" cy="81" r="11"/>
  <circle class="cream fine" cx="31" cy="81" r="3.5"/>
  <circle class="cream fine" cx="68" cy="81" r="3.5"/>
}

view Teddy() {
  <path class="brown" d="M38 52Q16 54 16 66q4 8 20-1zM62 52q22 2 22 14-4 8-20-1z"/>
  <ellipse class="brown" cx="50" cy="69" rx="20" ry="21"/>
  <ellipse class="tan flat" cx="50" cy="72" rx="11" ry="12"/>
  for x in [29, 71] {
    <circle class="brown" cx={x} cy="83" r="11"/>
    <circle class="tan flat" cx={x} cy="83" r="5.5"/>
    <circle class="brown" cx={x} cy="17" r="10"/>
    <circle class="tan flat" cx={x} cy="17" r="5"/>
  }
  <ellipse class="brown" cx="50" cy="32" rx="23" ry="21"/>
  <ellipse class="tan flat" cx="50" cy="39" rx="10" ry="8"/>
  <path class="line" d="M41 28v1M59 28v1M48 36h4"/>
  <path class="line fine" d="M50 37v4m-4 1q4 2 4-1 0 3 4 1"/>
  <path class="red fine" d="M50 54l-11-5v11zM50 54l11-5v11z"/>
}
