// What a manager can do to an open season, and the questions that they're asked first.
import router
import widgets/dialog
import ../../src/draws { Summary }
import ../../src/results
import ../../src/schedule
import ./managing { Managing }
import ./wording

pub view SeasonButtons(season: Text, dates: List<Summary>, first_open: Summary) {
  <Managing
    draw={first_open}
    kind="season"
    can_close={dates.any(it => it.stage is :open and it.entrant_count > 0)}
    can_remove={dates.all(it => it.entrant_count == 0)}
    on.close={await close_season(season, dates)}
    on.remove={await remove_season(season)}
  />
}

fn close_season(season: Text, dates: [Summary]) {
  var detail = "Every date is drawn and shared out at once, and nobody can rerun or change that."
  for draw in dates {
    if draw.stage is :open and draw.entrant_count == 0 {
      detail += " Nobody has entered {wording.title(draw)}, so it stays open as a single draw."
    }
  }

  if await dialog.confirm("Draw this season now?", detail, accept: "Draw now") {
    await Server.results.close_season(season)
  }
}

fn remove_season(season: Text) {
  if await dialog.confirm("Remove this season?", accept: "Remove", is_destructive: true) {
    await Server.schedule.remove_season(season)
    router.replace("/")
  }
}
