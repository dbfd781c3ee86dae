// A week of days to choose from, with a way to any other week.
import icons { Icon }
import time
import ../../share/clock { date_text, weekday_names }

// `notes` has a few words for each day of the chosen week, from Monday on.
pub view DayPicker(date: time.Date, today: time.Date, notes: [Text], on.pick: time.Date) {
  fn move_by(days: Int) {
    if date.plus_days(days) is some(other) { on.pick(other) }
  }

  <div class="day-picker">
    <button class="ghost icon" aria-label="Previous week" on.click={move_by(-7)}>
      <Icon name={icons.chevron_left}/>
    </button>
    <div class="days" role="group" aria-label="Day">
      for i, note in notes key i {
        day = date.monday().plus_days(i) else continue
        <button
          class="plain"
          class.past={day < today}
          aria-label={date_text(day)}
          aria-pressed={day == date}
          on.click={on.pick(day)}
        >
          <small>
            if day == today { "Today" } else { {weekday_names[i].first_bytes(3)} }
          </small>
          <b>{day.day}</b>
          <small class="note">{note}</small>
        </button>
      }
    </div>
    <button class="ghost icon" aria-label="Next week" on.click={move_by(7)}>
      <Icon name={icons.chevron_right}/>
    </button>
    <input type="date" aria-label="Date" value={date} on.change={on.pick(value)}/>
  </div>
}
