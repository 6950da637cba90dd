// The fields for how long a run lasted.
import ./parts { explain }

pub type Minutes = Int where 0 <= it < 24 * 60, "Give a whole number of minutes, under 24 hours."
pub type SecondsPart = Int where 0 <= it < 60, "Give a whole number from 0 to 59."

// A number that a field doesn't take stops its form, and `on.refuse` gets what to say.
pub view TimeFields(edit minutes: Minutes?, edit seconds: SecondsPart?, on.refuse: Text) {
  <label>
    "Minutes"
    <input
      inputmode="numeric"
      placeholder="0"
      value={edit @minutes}
      on.invalid={on.refuse(explain(event, "Minutes takes a whole number from 0 to 1439."))}
    />
  </label>
  <label>
    "Seconds"
    <input
      inputmode="numeric"
      placeholder="0"
      value={edit @seconds}
      on.invalid={on.refuse(explain(event, "Seconds takes a whole number from 0 to 59."))}
    />
  </label>
}
