// One neighbor's house, tree and self. The season's colors come from the street around it.
import ../rules/calendar { Seat }
import ./people { Child }

pub view House(seat: Seat) {
  <svg class="house drawing seat-{seat.name}" viewBox="0 0 210 140" aria-hidden="true">
    <g class="tree"><Tree/></g>
    <path class="brown fine" d="M28 62V30h13v32z"/>
    <path class="wall fine" d="M16 66h92v73H16z"/>
    <path class="shirt fine" d={roof(seat)}/>
    <path class="snow" d={snow_line(seat)}/>
    <circle class="cream fine" cx="62" cy="53" r="7"/>
    <path class="line fine" d="M62 46v14M55 53h14"/>
    <path class="shirt fine" d="M27 139v-32a12 12 0 0 1 24 0v32z"/>
    <path class="window fine" d="M64 84h32v28H64z"/>
    <path class="line fine" d="M80 84v28M64 98h32M61 114h38M45 119v1"/>
    <g transform="translate(122 84) scale(0.94)"><Child seat={seat}/></g>
  </svg>
}

table roof(seat: Seat) -> Literal {
  :you or :otis => "M6 72L62 22l56 50z"
  :rosa         => "M7 72l22-36h66l22 36z"
  :mei          => "M8 72l14-31 40-16 40 16 14 31z"
}

table snow_line(seat: Seat) -> Literal {
  :you or :otis => "M10 66L62 20l52 46"
  :rosa         => "M22 45l7-11h66l7 11"
  :mei          => "M16 52l6-13 40-16 40 16 6 13"
}

view Tree() {
  <path class="brown fine" d="M176 139l2-42h7l2 42z"/>
  <path class="leaves fine" d="M168 110a14 14 0 0 1-5-26 18 18 0 0 1 36-3 15 15 0 0 1-3 29z"/>
  <path class="line fruit" d="M168 96h.1M180 80h.1M193 92h.1M183 101h.1"/>
}
