// The four neighbors, as children and fifty years on.
import ../rules/calendar { Seat }

pub view Portrait(seat: Seat, is_old: Bool = false) {
  <svg
    class="portrait drawing seat-{seat.name}"
    class.old={is_old}
    viewBox="-30 -32 60 64"
    aria-hidden="true"
  >
    <path class="shirt fine" d="M-21 31q0-16 21-16t21 16z"/>
    <Head seat={seat} is_old={is_old}/>
  </svg>
}

// A whole child, for a larger drawing. The origin is the middle of the face, and the feet are
// at 58.
pub view Child(seat: Seat) {
  <g class="child">
    <path class="slate fine" d="M-10 38h20v18h-8v-10h-4v10h-8z"/>
    <path class="white fine" d="M-14 59q0-5 6-5h6v5zM14 59q0-5-6-5h-6v5z"/>
    <circle class="skin fine" cx="-17" cy="36" r="4"/>
    <circle class="skin fine" cx="17" cy="36" r="4"/>
    <path class="shirt fine" d="M-8 15q-10 3-13 17l8 2 2-5v12h22v-12l2 5 8-2q-3-14-13-17z"/>
    <path class="line pale" d="M-8 28h16"/>
    <Head seat={seat} is_old={false}/>
  </g>
}

view Head(seat: Seat, is_old: Bool) {
  match seat {
    :rosa => <path class="hair fine" d="M-12-14a11 11 0 1 0-8 14zM12-14a11 11 0 1 1 8 14z"/>
    :otis => <circle class="hair fine" cy="-7" r="23"/>
    :mei => <path class="hair fine" d="M-21 15v-16a21 21 0 0 1 42 0v16z"/>
    :you => <path class="hair fine" d="M-20 6v-12h40v12z"/>
  }
  <circle class="skin fine" r="17"/>
  match seat {
    :rosa => <path class="hair fine" d="M-17-2a17 17 0 0 1 34 0q-12-2-17-10-5 8-17 10z"/>
    :otis => <path class="hair flat" d="M-18-6a19 19 0 0 1 36 0q-18-9-36 0z"/>
    :mei => <path class="hair fine" d="M-17-6a18 18 0 0 1 34 0z"/>
    :you => <path class="shirt fine" d="M-18-6a18 16 0 0 1 35-5q8 0 10 5z"/>
  }
  <path class="line" d="M-7 1v1.5M7 1v1.5"/>
  <path class="line fine" d="M-5 9q5 5 10 0"/>
  if is_old or seat == :mei {
    <path class="line spectacles" d="M-1.5 1.5a5.5 5.5 0 1 0 0 .1h3a5.5 5.5 0 1 0 0-.1"/>
  }
}
