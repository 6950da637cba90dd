// Corrects a run's time and name.
import widgets/dialog
import ../rules/network { Refusal }
import ../store { SeenRun }
import ../words
import ./time_fields { TimeFields, TypedTime }

pub view CorrectionForm(seen: SeenRun, on.close) {
  var typed = TypedTime.of(seen.run.seconds)
  var by: Text = seen.run.by
  var problem: Text? = none

  live title = "Correct the run at {seen.name} on {words.date(seen.run.day)}"

  fn refuse(why: Str) { @problem = why }

  fn submit() {
    length = @typed.length() catch why { return refuse("{why}") }
    if not store.book.history(seen.outlet_id).allows(seen.run, seen.outlet_id, length) {
      return refuse("{Refusal.was_too_short}")
    }

    // If another tab has got there first, the form is out of date, so it closes either way.
    store.correct_run(seen, length, @by.trim())
    on.close()
  }

  <dialog.Dialog class="correction" aria-label="Correct a run" on.close={on.close()}>
    <h2>{@title}</h2>
    <form on.submit={submit()} on.input={@problem = none}>
      <div class="fields">
        <TimeFields typed={edit @typed} on.refuse={refuse(value)}/>
        <label class="by">"Run by" <input value={edit @by}/></label>
      </div>
      if @problem is some(message) { <p class="problem" role="alert">{message}</p> }
      <footer>
        <button type="button" on.click={on.close()}>"Cancel"</button>
        <button class="primary">"Save"</button>
      </footer>
    </form>
  </dialog.Dialog>
}
