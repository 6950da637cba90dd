// The screen where the pipework is described.
import icons { Icon }
import extra/tree_view
import extra/tree_view/movable
import extra/viewers/trees
import widgets/dialog
import ../calendar
import ../rules/network { Details, Fitting, Fixture, Id, Pipe }
import ../store
import ./parts { FixtureIcon }
import ./pipe_form { Draft, PipeForm, draft_of }
import ./pipe_map { PipeMap }

type Kind = pipe | outlet

var selected_id: Id? = none

// What's being added to the selected pipe, if anything.
var adding: Kind? = none

live selected: Pipe? = if @selected_id is some(id) {
  store.book.network.pipes.get(id)
} else {
  none
}

// New things branch off the selected pipe, or go beside the selected outlet.
live feeder: Pipe? = feeder_for(@selected)

fn feeder_for(chosen: Pipe?) -> Pipe? {
  pipe = try chosen
  if pipe.details.fitting is none { pipe } else { store.book.network.pipes.get(try pipe.parent()) }
}

fn select(id: Id?) {
  @selected_id = id
  @adding = none
}

pub view Pipework() {
  <title>"Pipework · Quiet Taps"</title>
  <header class="screen-title">
    <h1>"Pipework"</h1>
    <p>"A rough description is enough. Start at the supply, and work out toward the taps."</p>
  </header>
  <div class="pipework">
    <section class="card outline" aria-label="Pipes and outlets">
      <div class="row">
        <button on.click={@adding = :pipe}><Icon name={icons.plus}/>"Add pipe"</button>
        <button on.click={@adding = :outlet}><Icon name={icons.plus}/>"Add outlet"</button>
      </div>
      <button class="plain supply" aria-pressed={@selected is none} on.click={select(none)}>
        <Icon name={icons.droplets}/>"Supply"
      </button>
      if not store.book.network.pipes.is_empty() { <Outline/> }
    </section>
    <section class="card editor" id="editor" aria-label="Details">
      if @adding is some(kind) {
        // The form starts over if Undo or another tab takes away the pipe that it was begun on.
        <NewPipe key={(kind, @feeder.map(pipe => store.full_name(pipe.id)))} kind={kind}/>
      } else if @selected is some(pipe) {
        // The form starts over if Undo or another tab changes what it describes.
        <EditPipe key={(pipe.id, pipe.details)} pipe={pipe}/>
      } else {
        <h2>"The supply"</h2>
        <p class="muted">
          "This is where fresh water comes in. Add a pipe for each main, riser or branch, and an outlet for each tap or shower. Select a pipe first to add to its end."
        </p>
      }
    </section>
  </div>
  if not store.book.network.pipes.is_empty() {
    <section class="card" aria-label="Map">
      <PipeMap
        book={store.book}
        day={calendar.today}
        on.pick={
          select(value)
          Window.scroll_into_view("editor")
        }
      />
    </section>
  }
}

view Outline() {
  var closed = List<Text>()

  live pipes = store.book.network.in_order()
  live ids = @pipes.map(pipe => "{pipe.id}")
  live selected_row: Text? = @selected.map(pipe => "{pipe.id}")
  live outline = trees.from_records(@pipes, item_of, pipe => pipe.parent().map(id => "{id}"))
  live tree = tree_view.tree(
    @outline,
    selected: @selected_row,
    open: @ids.filter(id => not @closed.has(id)),
    selects_branches: true,
    on.select: select(value.to_int()),
    on.open: @closed = @ids.filter(id => not value.has(id)),
  )

  <movable.Movable
    tree={@tree}
    label="Pipework"
    class="pipe-tree"
    into_leaves
    text={RowText}
    on.move={move(value)}
  />
  <p class="hint">
    "Drag a row to join it on somewhere else, or to change the order of the round."
  </p>
}

fn move(to: movable.Move) {
  pipe = store.book.network.pipes.get(to.id.to_int() else return) else return
  store.move_pipe(pipe, (to.parent else "").to_int(), (to.before else "").to_int())
}

fn item_of(pipe: Pipe) -> trees.Item {
  details = pipe.details
  trees.Item {
    id: "{pipe.id}",
    label: details.name,
    detail: "{details.length} m × {details.bore} mm",
  }
}

view RowText(row: tree_view.Row) {
  pipe = store.book.network.pipes.get(row.id.to_int() else return) else return

  if pipe.details.fitting is some(fitting) { <FixtureIcon fixture={fitting.fixture}/> }
  <tree_view.Label row={row}/>
  if store.book.network.is_dead_leg(pipe.id) { <span class="badge warning">"No outlet"</span> }
}

view NewPipe(kind: Kind) {
  live fitting = Fitting { fixture: :basin, flow: Fixture.basin.usual_flow, added: calendar.today }
  live draft = if kind == :pipe {
    Draft { bore: 20 }
  } else {
    Draft { bore: 14, fitting: @fitting }
  }

  fn add(details: Details) {
    if store.add_pipe(@feeder?.id, details) is some(id) { select(id) }
  }

  <h2>"New {kind.name} from {@feeder?.details.name else "the supply"}"</h2>
  <PipeForm id={none} parent={@feeder?.id} draft={@draft} on.save={add(value)}>
    <button type="button" on.click={@adding = none}>"Cancel"</button>
    <button class="primary">"Add"</button>
  </PipeForm>
}

view EditPipe(pipe: Pipe) {
  live feeders = store.book.network.in_order()
    .filter(other => other.details.fitting is none and not other.draws_through(pipe.id))

  <div class="heading">
    <h2>{pipe.details.name}</h2>
    <label>
      "Fed from"
      <select value={pipe.parent()} on.change={store.move_pipe(pipe, value, none)}>
        <option value="">"Supply"</option>
        for other in @feeders { <option value="{other.id}">{other.details.name}</option> }
      </select>
    </label>
  </div>
  <PipeForm
    id={pipe.id}
    parent={pipe.parent()}
    draft={draft_of(pipe.details)}
    on.save={store.describe_pipe(pipe.id, value)}
  >
    <button type="button" class="ghost danger remove" on.click={ask_to_remove(pipe)}>
      <Icon name={icons.trash_2}/>"Remove"
    </button>
    <button class="primary">"Save"</button>
  </PipeForm>
  <p class="hint">
    "A change can stop past flushes from counting, but never makes a short run count."
  </p>
}

action ask_to_remove(pipe: Pipe) {
  skip if running

  seen = copy store.book
  lost = seen.network.in_order().filter(other => other.draws_through(pipe.id))
  outlets = lost.count(other => other.details.fitting is not none)
  detail = if outlets == 0 {
    ""
  } else {
    "This takes {outlets.with_noun("outlet", "outlets")} off the map and the round. Any runs, missed intervals and marks of no access stay on the record, and can't be deleted."
  }

  if await dialog.confirm(
    "Remove {pipe.details.name}?",
    detail: detail,
    accept: "Remove it",
    is_destructive: true,
  ) {
    if store.remove_pipe(pipe, seen) { select(pipe.parent()) }
  }
}
