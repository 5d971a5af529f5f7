// In brief, who has a date that has been drawn, and where the viewer's apartment came.
import ../../src/draws { Summary }
import ./free_date { FreeDate }
import ./wording

pub view Decided(draw: Summary) {
  <p><b>"{wording.verdict(draw)}."</b></p>
  if draw.own is some(own) { <p class="muted">{wording.own_place(draw, own)}</p> }
  <FreeDate draw={draw}/>
}
