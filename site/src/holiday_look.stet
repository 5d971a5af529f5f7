// Each holiday's icon and color, and the bunting that goes with them.
import icons { Icon }
import ../../share/holidays { Holiday }

// The class that gives an element, and what's in it, the holiday's --tint and --ink.
pub table theme(holiday: Holiday) -> Literal {
  :carnival_saturday or :carnival or :good_friday => "theme-violet"
  :easter or :mothers_day                   => "theme-rose"
  :saint_john or :childrens_day or :black_awareness => "theme-orange"
  :independence or :republic or :tiradentes => "theme-green"
  :christmas_eve or :christmas              => "theme-red"
  else                                      => "theme-blue"
}

table icon(holiday: Holiday) -> icons.Drawing {
  :new_years_day     => icons.sunrise
  :carnival_saturday => icons.drum
  :carnival          => icons.venetian_mask
  :good_friday       => icons.fish
  :easter            => icons.egg
  :tiradentes        => icons.triangle
  :labor_day         => icons.hammer
  :mothers_day       => icons.flower_2
  :corpus_christi    => icons.church
  :saint_john        => icons.flame_kindling
  :fathers_day       => icons.beef
  :independence      => icons.flag
  :childrens_day     => icons.toy_brick
  :republic          => icons.landmark
  :black_awareness   => icons.sun
  :christmas_eve     => icons.tree_pine
  :christmas         => icons.gift
  :new_years_eve     => icons.sparkles
}

pub view Emblem(holiday: Holiday) {
  <span class="medallion {theme(holiday)}"><Icon name={icon(holiday)}/></span>
}

// A string of the little flags that go up for a festa junina.
pub view Bunting() {
  <div class="bunting" aria-hidden="true">
    for _ in 0..96 { <i></i> }
  </div>
}
