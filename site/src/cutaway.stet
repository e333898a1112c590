// The row of pins that's being worked on, seen from the side.
import ./holes { columns, hole_near, rows }
import ./play
import ./section { section_of }

pub view Cutaway() {
  live hole = hole_near(play.toy.hand?.stroke.pose.place else play.places.press)
  live section = section_of(play.toy.board, @hole)

  <figure class="cutaway">
    <svg viewBox="-10 -125 980 269" role="img" aria-label="One row of pins, seen from the side">
      <path class="object" d={@section.object}/>
      <rect x="-10" y="6" width="980" height="12"/>
      <path class="shafts" d={@section.shafts}/>
      <path class="heads" d={@section.heads}/>
    </svg>
    <figcaption>"Row {@hole / columns + 1} of {rows} from the side, front upward"</figcaption>
  </figure>
}
