// Small pieces that several screens draw.
import icons { Icon }
import ../rules/network { Day, Fixture }
import ../rules/status { Status }
import ../words

pub view FixtureIcon(fixture: Fixture) {
  drawing = match fixture {
    :basin => icons.droplet
    :sink => icons.utensils
    :shower => icons.shower_head
    :fountain => icons.glass_water
    :toilet => icons.toilet
    :hose => icons.sprout
  }

  <Icon name={drawing}/>
}

// When an outlet is due, or how late it is.
pub view Standing(status: Status, today: Day) {
  is_overdue = status.is_overdue(today)

  <span
    class="standing"
    class.overdue={is_overdue}
    class.due={not is_overdue and status.due == today}
  >
    {words.standing(status, today)}
  </span>
}

// Holds back the browser's "This isn't valid.", and returns what the form should say instead.
pub fn explain(invalid: BasicEvent, takes: Str) -> Text {
  invalid.prevent_default()
  takes
}
