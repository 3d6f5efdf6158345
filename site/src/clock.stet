// Keeps the page in step with the time.
import locale

// The device's time, to within half a minute.
pub var now = Clock.now()

task keep_time {
  loop {
    await sleep(30s)
    @now = Clock.now()
  }
}

// The server only sends news when something is saved, and a cutoff passes with no save. So while
// `cutoff` is still ahead by the server's account, this asks again once it has passed by the
// device's. It keeps asking, since the device's clock may be fast.
pub view RefreshAt(cutoff: Moment) {
  task ask_again {
    restart on cutoff

    loop {
      left = cutoff - Clock.now()
      await sleep(left.clamp(2s, 1m))
      if Clock.now() >= cutoff { Server.refresh() }
    }
  }

  <span hidden></span>
}

// As in "Thu, Mar 4, 12:00 PM". Forecasts are about days of the week, so that comes first.
pub fn day_and_time(at: Moment) -> Text {
  day = "{locale.moment_date(at, :short_weekday)}, {locale.moment_date(at, :month_and_day)}"
  "{day}, {locale.moment_time(at)}"
}
