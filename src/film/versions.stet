// The film plays the day twice: as listed, and then without the lost meeting. All that differs
// between the two scenes is chosen here.
import markup
import ../replay { Replay, is_verdict }
import ../spread { Spread }
import ../wording
import ./chart { LostLayers, shown_as_held }
import ./floor { Floor }
import ./lost_marks
import ./shortened
import ./stage { Stage }

pub data Version {
  spread: read Spread,
  floor: read Floor,
  heading: Text,
  opening: Text,  // the caption before the first meeting
  closing: Text,  // and after the last
  lost_on_plaza: Html,
  lost_on_chart: LostLayers,
}

pub const listed_heading: Str = "The day as listed"

pub fn as_listed(actual: Spread, stage: Stage) -> Version {
  Version {
    spread: actual,
    floor: stage.floor,
    heading: listed_heading,
    opening: "People light up when the {stage.news.noun} first reaches them.",
    closing: "The day is over.",
    lost_on_plaza: "",
    lost_on_chart: shown_as_held(),
  }
}

// The lost meeting is struck out. On the replay's floor it keeps a turn, in which nobody sets off.
pub fn replayed(actual: Spread, replay: Replay, stage: Stage) -> Version {
  proved require is_verdict(actual, replay)

  Replay { lost, spread, .. } = replay
  meeting = shortened.lost_meeting(actual.day, lost)

  // The heading has no room for both a title and names.
  (in_heading, in_caption) = if actual.day.title_of(lost) is some(title) {
    ("{shortened.title(title)} {wording.when(lost)}", meeting)
  } else {
    (meeting, "the meeting of {meeting}")
  }

  Version {
    spread,
    floor: stage.replay_floor,
    heading: "Replay, without {in_heading}",
    opening: "Now the same day, without {in_caption}.",
    closing: wording.verdict(actual, replay, shortened.lost_meeting),
    lost_on_plaza: lost_marks.struck_out_on_plaza(stage.plaza, lost),
    lost_on_chart: LostLayers {
      over_bars: lost_marks.struck_out_on_chart(stage.chart, lost, spread),
    },
  }
}
