// The fields that describe a pipe, or an outlet with the pipe that leads to it.
import unicode
import ../rules/measures { Bore, Flow, Meters }
import ../rules/names
import ../rules/network { Details, Fitting, Fixture, Id, Name }
import ../store
import ../words
import ./parts { explain }

// What the form starts with. It describes an outlet if `fitting` is given.
pub data Draft { name: Text = "", length: Meters? = none, bore: Bore, fitting: Fitting? = none }

pub fn draft_of(details: Details) -> Draft {
  Draft { name: details.name, length: details.length, bore: details.bore, fitting: details.fitting }
}

// `id` is none for a new pipe. The children are the form's buttons.
pub view PipeForm(id: Id?, parent: Id?, draft: Draft, children: view(), on.save: Details) {
  var name = draft.name
  var length: Meters? = draft.length
  var bore: Bore? = draft.bore
  var fixture = draft.fitting?.fixture else Fixture.basin
  var flow: Flow? = draft.fitting?.flow
  var problem: Text? = none

  fn refuse(why: Str) { @problem = why }

  fn submit() {
    given_name = Name.of(unicode.trim(@name)) else return refuse("Give it a name.")
    if names.is_taken(store.book.network, given_name, id) {
      return refuse("Something else has that name. Try adding its floor or room.")
    }

    meters = @length else return refuse("Say roughly how long the pipe is.")
    millimeters = @bore else return refuse("Say how wide the pipe is inside.")
    var details = Details { name: given_name, length: meters, bore: millimeters }
    if draft.fitting is some(fitting) {
      rate = @flow else return refuse("Say how fast the water runs.")
      details.fitting = Fitting { ..fitting, fixture: @fixture, flow: rate }
    }

    on.save(details)
  }

  // A flow that someone has measured is kept when they change the kind of outlet.
  fn choose(chosen: Fixture) {
    if @flow is none or @flow == @fixture.usual_flow { @flow = chosen.usual_flow }
    @fixture = chosen
  }

  <form class="pipe-form" on.submit={submit()} on.input={@problem = none}>
    <label class="whole">"Name" <input autofocus={id is none} value={edit @name}/></label>
    if draft.fitting is not none {
      <label>
        "Kind"
        <select value={@fixture} on.change={choose(value)}>
          for choice in Fixture.all { <option value={choice.name}>{choice.label}</option> }
        </select>
      </label>
      <label>
        "Flow (L/min)"
        <input
          inputmode="decimal"
          value={edit @flow}
          on.invalid={
            @problem =
              explain(event, "Flow takes 0.5 to 200 L/min, with at most one decimal place.")
          }
        />
      </label>
      <p class="hint whole">"To measure the flow, time a 1 L jug and divide 60 by its seconds."</p>
    }
    <label>
      "Pipe length (m)"
      <input
        inputmode="decimal"
        value={edit @length}
        on.invalid={
          @problem =
            explain(event, "Pipe length takes 0.1 to 500 m, with at most one decimal place.")
        }
      />
    </label>
    <label>
      "Inside diameter (mm)"
      <input
        inputmode="numeric"
        value={edit @bore}
        on.invalid={
          @problem = explain(event, "Inside diameter takes a whole number from 4 to 200 mm.")
        }
      />
    </label>
    <p class="hint whole">
      "Measure from where it branches off, and if in doubt, guess long. Copper sold as 15, 22, 28, 35 or 42 mm is about 14, 20, 26, 33 or 40 mm inside."
    </p>
    if @length is some(meters) and @bore is some(millimeters) {
      <Estimate parent={parent} capacity={measures.capacity(meters, millimeters)} flow={@flow}/>
    }
    if @problem is some(message) { <p class="problem whole" role="alert">{message}</p> }
    <footer class="whole">children()</footer>
  </form>
}

view Estimate(parent: Id?, capacity: Int, flow: Flow?) {
  pipework = store.book.network
  before = if parent is some(id) and pipework.pipes.get(id) is some(feeder) {
    pipework.volume_to_clear(feeder)
  } else {
    0
  }

  <dl class="estimate whole">
    <div><dt>"This pipe holds"</dt><dd>{words.liters(capacity)}</dd></div>
    <div><dt>"From the supply"</dt><dd>{words.liters(before + capacity)}</dd></div>
    if flow is some(rate) {
      <div>
        <dt>"Planned run"</dt>
        <dd>{words.duration(measures.planned_seconds(before + capacity, rate))}</dd>
      </div>
    }
  </dl>
}
