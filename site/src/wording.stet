// Words that several screens use.
import time
import zone
import ../../share/clock { span_text, weekday_names }
import ../../share/listing { Hours }

// As in "Tomorrow, Tuesday 2 March" or "Friday 5 March".
pub fn day_heading(date: time.Date, today: time.Date) -> Text {
  in_full = zone.format("%A %-d %B", date.start_of_day())
  match time.days_between(today, date) {
    0 => "Today, {in_full}"
    1 => "Tomorrow, {in_full}"
    else => if date.year == today.year { in_full } else { "{in_full} {date.year}" }
  }
}

// Days in a row that have the same hours share a line, as in "Mon–Fri 09:00–18:00".
pub fn week_lines(week: [Hours?]) -> List<Text> {
  var lines = List<Text>(), first = 0
  for last, hours in week {
    if last + 1 < week.size and week[last + 1] == hours { continue }
    if hours is some(open) {
      (from, to) = (weekday_names[first].first_bytes(3), weekday_names[last].first_bytes(3))
      days = if first == last { Text(from) } else { "{from}–{to}" }
      lines.push("{days} {span_text(open.span().start, open.span().end)}")
    }

    first = last + 1
  }

  lines
}

pub fn pounds(price: Int) -> Text { "£{price.with_commas()}" }

// Joins the parts that aren't blank.
pub fn dotted(parts: [Str]) -> Text { parts.filter(part => not part.is_blank()).join(" · ") }

// The brief's rule, with one home's figures in it.
pub fn gap_rule(travel: Int, longest_wait: Int) -> Text {
  if 2 * travel <= longest_wait + 1 {
    return "It's so near that any gap between viewings works. From {2 * travel} minutes, the key goes through the office."
  }

  "Viewings have to be at most {longest_wait} minutes apart for a doorstep handover, or at least {2 * travel} for the key to go through the office."
}

// As in "Ann, Bo and Cy".
pub fn in_a_list(names: [Text]) -> Text {
  last = names.last() else return ""
  if names.size == 1 { last } else { "{names[..names.size - 1].join(", ")} and {last}" }
}
