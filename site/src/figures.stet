// How points and percentages are written and drawn, wherever they appear.
import ../../share/terms { Percent }

// With a true minus sign, which is as wide as the plus.
pub fn signed(points: Int) -> Text {
  if points > 0 { "+{points}" } else if points < 0 { "−{-points}" } else { "0" }
}

pub fn percent_or_dash(percent: Int?) -> Text {
  if percent is some(known) { "{known}%" } else { "–" }
}

// Points toward the truth, or away from it if they're negative. Hindsight has no color.
pub view Points(points: Int, is_hindsight: Bool = false) {
  <span
    class="points"
    class.toward={points > 0 and not is_hindsight}
    class.away={points < 0 and not is_hindsight}
  >
    {signed(points)}
  </span>
}

// Follows a number or a credit that came once the answer was known.
pub view Hindsight() { " " <small class="hindsight-mark">"hindsight"</small> }

// A bar that runs left for the points away from the truth, and right for those toward it. `scale`
// is the points that fill a side, which bars that are compared have to share.
pub view PullBar(toward: Int, away: Int, scale: Int) {
  summary = "{toward} toward the truth, {away} away"

  <div class="pull" role="img" tabindex="0" aria-label={summary} data-tip={summary}>
    <div><span class="away" style.width="{away * 100 / max(scale, 1)}%"></span></div>
    <div><span class="toward" style.width="{toward * 100 / max(scale, 1)}%"></span></div>
  </div>
}

// A scale from 0% to 100%, with a dot for each forecaster's number and a mark at their median.
pub view Spread(numbers: [Percent], median: Int) {
  listed = numbers.sorted().map(number => "{number}%").join(", ")

  <div class="spread" role="img" aria-label="The numbers are {listed}">
    for i, number in numbers key i { <span style.left="{number}%"></span> }
    <b style.left="{median}%"></b>
  </div>
}
