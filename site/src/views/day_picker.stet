import icons { Icon }
import ../rules/days { Day }
import ../study

view DayIcon(day: Day) {
  match day {
    :wet => <Icon name={icons.cloud_rain}/>
    :fine => <Icon name={icons.sun}/>
    :exams => <Icon name={icons.snowflake}/>
    :concert => <Icon name={icons.music}/>
    :trip => <Icon name={icons.bus}/>
  }
}

pub view DayPicker() {
  <div class="days">
    <div class="choices" role="group" aria-label="Day">
      for day in Day.all {
        <button aria-pressed={day == study.day} on.click={study.choose_day(day)}>
          <DayIcon day={day}/>{day.label}
        </button>
      }
    </div>
    <p class="story muted">"{study.day.story} It’s {study.day.celsius} °C."</p>
  </div>
}
