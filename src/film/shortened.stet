// Titles and lists of names, cut short for the film. The limits here count columns, as a terminal
// does. Elsewhere in the film, `room` is always a length in the picture's units.
import unicode
import ../day { Day, Meeting, Person }
import ../wording

pub const title_columns = 40
const names_columns = 60       // in a beat's caption
const lost_names_columns = 34  // in a heading or the verdict, which have more to say

pub fn title(whole: Str) -> Text { wording.anchored(unicode.truncate(whole, title_columns)) }

// The end of a long list becomes "and 26 others".
pub fn names(day: Day, people: [Person], columns: Int = names_columns) -> Text {
  all = people.map(person => day.names[person])
  var text = wording.listed(all)

  // At least two names are dropped, so that it never says "1 others". Each name takes a column or
  // more, so it's no use to try keeping more than that of a huge group.
  most_kept = min(all.size - 2, columns - 1)
  for kept in reverse 1..=most_kept {
    if unicode.display_width(text) <= columns { break }
    text = "{all[..kept].join(", ")} and {(all.size - kept).with_commas()} others"
  }

  text
}

// A title takes up to half of the columns that the names would have had.
pub fn lost_meeting(day: Day, lost: Meeting) -> Text {
  whole = day.title_of(lost)
  taken = min(unicode.display_width(whole else ""), lost_names_columns / 2)
  who = names(day, lost.people, lost_names_columns - taken)
  wording.described(lost, whole.map(text => title(text)), who)
}
