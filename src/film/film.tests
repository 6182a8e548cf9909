import ../fixtures { from_a, spread_of }
import ../input
import ../model
import ../spread { Rules }

fn film_of(actual: Spread) -> Text { svg(actual, replay.worst(actual), :rumor, pace: 1000) }

// A film's text up to its last frame, and from there on.
fn cut_at_last_frame(actual: Spread) -> (Text, Text) {
  film = film_of(actual)
  (before, some(frame)) = film.cut_text(`id="last-frame"`) else panic("it has a last frame")
  (before, frame)
}

test "the last frame lights just the people that the model reaches" (seed: u32) {
  case = model.any_case(seed)
  (_, frame) = cut_at_last_frame(spread_of(case))
  figures = frame.lines().filter(line => line.contains(`class="person"`))
  reached = case.arrivals()
  expect figures.map(figure => figure.contains(`color="#ffc94d"`))
    == List.filled_by(case.people_count, person => reached.has(person))
  expect frame.contains(">Reached {reached.size} of ")
}

test "a name can't become markup" {
  day = input.parse("people: <script>, Q&A\n9:00 <script>, Q&A")
  film = film_of(spread.follow(day, Rules { source: 0, start: 0 }))
  expect not film.contains("<script") and film.contains("Q&amp;A")
}

test "the replay and the last frame mark each person of a lost gathering, on both sides" {
  (before, frame) = cut_at_last_frame(from_a("0:00-0:30 A, B, C; 0:40 C, D"))
  expect before.count(`class="lost absent"`) == 3
  expect frame.count(`class="lost"`) == 3 and frame.count(`class="carpet lost"`) == 3
}

test "the replay and the last frame give the lost meeting's title" {
  (before, frame) = cut_at_last_frame(from_a("[Q&A <b>] 0:00-0:30 A, B, C; [Tea] 0:40 C, D"))
  title = "Q&amp;A &lt;b&gt;"
  expect before.contains(">Replay, without {title} from 00:00 to 00:30<")
  expect before.contains(">Now the same day, without {title} (A, B and C from 00:00 to 00:30).<")
  expect before.contains(">00:00 · {title} · This time, A, B and C don")
  expect frame.contains("mattered most: {title} (A, B and C from 00:00 to 00:30). Without it")
  expect not before.contains("<b>") and not frame.contains("Tea")
}

test "a later reminder doesn't hide the pink arrow on the plaza" {
  meetings =
    "0:00 A, B; 0:05 B, C; 0:06 B, D; 0:08 A, E; 0:12 A, E; 0:20 A, B; 0:25 B, F; people: F"
  (_, frame) = cut_at_last_frame(from_a(meetings, memory: 10))
  rest = frame.cut_text("'link key'").1 else panic("a meeting mattered")
  path = rest.cut('\n').0
  expect frame.lines().filter(line => line.ends_with(path)).last() == "<path class='link key'{path}"
}

// The shapes of a scene's paths that have a class.
fn shapes(scene: Str, class: Str) -> List<Text> {
  scene.replace(`"`, "'")
    .lines()
    .filter(line => line.contains("class='{class}"))
    .filter_map(line => { Text((try line.cut_text(" d='").1).cut('\'').0) })
}

test "in the replay, no arrow runs along a crossed-out line, and no stroke is rubbed out" {
  actual = from_a(
    each("0:00-0:50 A, B, C, D; 0:00 A, B; 0:00 C, D; 1:00 B, E", "0:00 A, B; 0:10 B, C; 0:30 A, B")
  )
  worst = replay.worst(actual)
  scene = scenes(actual, worst, Stage(actual, worst, :rumor), 1000)[2].text()
  crossed_out = shapes(scene, "canceled")
  expect not crossed_out.is_empty() and not shapes(scene, "link").is_empty()
  expect shapes(scene, "link").filter(arrow => crossed_out.has(arrow)).is_empty()

  // Between the held meetings' strokes and the count, nothing is drawn but arrows.
  later = scene.cut_text(`href="#meetings"`).1 else panic("the chart shows the meetings")
  on_top = later.cut_text("<text").0
  expect on_top.count(" class=") == shapes(on_top, "link").size
}
