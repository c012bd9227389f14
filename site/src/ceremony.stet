// Paces the ending: the years go by, and then the museum's cases are unveiled one at a time,
// with the page following them.
import ./rules/calendar { year_buried, year_opened }
import ./rules/things { Kind }
import ./session

// None of this is saved, so a reload goes straight to the finished display.
pub var year = year_opened
pub var veiled_cases = 0

pub action begin() {
  restart if running

  @year = year_buried
  @veiled_cases = Kind.all.size
  session.open_museum()
  while @year < year_opened {
    await sleep(70ms)
    @year += 1
  }

  while @veiled_cases > 0 {
    await sleep(800ms)
    @veiled_cases -= 1
    Window.scroll_into_view("case-{Kind.all.size - 1 - @veiled_cases}")
  }
}

pub fn unveil_everything() {
  begin.stop()
  @year = year_opened
  @veiled_cases = 0
}
