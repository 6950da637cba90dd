// The fields for how long a run lasted.
import ../rules/measures { Seconds }
import ./parts { explain }

pub type Minutes = Int where 0 <= it < 24 * 60, "Give a whole number of minutes, under 24 hours."
pub type SecondsPart = Int where 0 <= it < 60, "Give a whole number from 0 to 59."

// What the fields hold. A blank one counts as 0.
pub data TypedTime { minutes: Minutes? = none, seconds: SecondsPart? = none }

// The minutes are left blank for a day or more, which their field doesn't take.
pub fn TypedTime.of(length: Int) -> TypedTime {
  TypedTime { minutes: Minutes.of(length / 60), seconds: length % 60 }
}

pub fn TypedTime.total(self) -> Int { (@minutes else 0) * 60 + (@seconds else 0) }

// The time to save, which a form refuses if it's nothing.
pub fn TypedTime.length(self) -> Seconds fails NoTime { Seconds.of(@total()) else fail NoTime {} }

pub type NoTime {}

pub NoTime is Shown {
  fn text(self) -> LogLine { "Say how long it ran." }
}

// A number that a field doesn't take stops its form, and `on.refuse` gets what to say.
pub view TimeFields(edit typed: TypedTime, on.refuse: Text) {
  <label>
    "Minutes"
    <input
      inputmode="numeric"
      placeholder="0"
      value={edit @typed.minutes}
      on.invalid={on.refuse(explain(event, "Minutes takes a whole number from 0 to 1439."))}
    />
  </label>
  <label>
    "Seconds"
    <input
      inputmode="numeric"
      placeholder="0"
      value={edit @typed.seconds}
      on.invalid={on.refuse(explain(event, "Seconds takes a whole number from 0 to 59."))}
    />
  </label>
}
