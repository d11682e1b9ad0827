// Each moment has a character in both texts. The sky is `*` if it's dark, `C` if it's dark with the
// Moon up, and `O` by day. The radiant has a digit for its height, or `_` if it's too low.
fn judged(skies: Str, heights: Str) -> Text {
  views = List.filled_by(skies.size, at => View {
    is_dark: skies[at] != 'O',
    is_moon_up: skies[at] == 'C',
    height: heights[at].to_digit(10).map(digit => Int(digit)),
  })

  match judge(views) {
    :runs(found) => found.map(run => "{run.from}-{run.to}: {run.height} at {run.best}").join(", ")
    :blocked(obstacle) => obstacle.text
  }
}

test judged {
  "OO****OO", "12345678" => "2-5: 6 at 5"
  "********", "_134431_" => "1-6: 4 at 3"
  "***CCC**", "12345432" => "0-2: 3 at 2, 3-5: 5 at 4, 6-7: 3 at 6"
  "********", "21____12" => "0-1: 2 at 0, 6-7: 2 at 7"
  "OOO*OOOO", "00000000" => "3-3: 0 at 3"
  "********", "543345__" => "0-5: 5 at 0"
  "OO****OO", "________" => "too low"
  "OOOOOOOO", "________" => "too low"
  "OOOOOOOO", "___1____" => "never dark"
  "OO****OO", "21____12" => "daytime"
}
