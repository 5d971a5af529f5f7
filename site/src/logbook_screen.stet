// Who did what, latest first.
import avatar { Avatar }
import locale
import time { Date }
import ../../src/logbook { Line }
import ./layout { Shell }

view LogbookScreen(draw: Date? = none, before: Text? = none) at "/logbook" in Shell {
  live page = await Server.logbook.list(draw, before)

  <title>"Logbook"</title>
  <header>
    <hgroup>
      <h1>"Logbook"</h1>
      if draw is some(date) {
        <p>"Only the draw for " <a href="/draws/{date}">{locale.date(date)}</a> "."</p>
      } else {
        <p>"Who did what, including the manager. Nobody can change a line."</p>
      }
    </hgroup>
    if draw is not none { <a class="button" href="/logbook">"Show everything"</a> }
  </header>
  if @page.lines.is_empty() {
    <p class="empty">"Nothing has happened yet."</p>
  } else {
    <ul class="list logbook">
      for line in @page.lines { <LineRow line={line}/> }
    </ul>
  }
  <nav class="row" aria-label="Pages">
    if before is not none { <a href={address(draw, "")}>"Latest"</a> }
    if @page.next is some(next) { <a class="end" href={address(draw, next)}>"Older"</a> }
  </nav>
}

fn address(draw: Date?, before: Str) -> Href {
  if draw is some(date) {
    "/logbook?draw={date}&before={before}"
  } else {
    "/logbook?before={before}"
  }
}

view LineRow(line: Line) {
  <li>
    <Avatar name={line.author}/>
    <div>
      <span><b>{line.author}</b> " {line.deed}."</span>
      <small>{locale.date_time(line.at)}</small>
    </div>
  </li>
}
