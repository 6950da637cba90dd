// Quiet Taps: a log of flushing little-used outlets. The rules are in rules/, and the screens are
// in views/.
import icons { Icon }
import router
import site
import widgets/dialog
import widgets/toasts
import ./rules/logbook { Logbook }
import ./store
import ./views/access
import ./views/correction_form
import ./views/overview { Overview }
import ./views/pipe_dialog { PipeDialog }
import ./views/pipework { Pipework }
import ./views/record { Record }
import ./views/run_log { RunLog }
import ./views/settings { Notices, may_replace, SettingsDialog, show_settings }

// The screens differ only in their query, so any host can serve the page from any folder.
const config = site.Config { base: "./" }

// A logbook's claims say what each of its methods may change. These say when the page calls the
// ones that take something off the overdue list or the record.
claim never uses Logbook.lift_mark except [access.Reopen]
claim never uses Logbook.correct_run except [correction_form.CorrectionForm]
claim never uses Logbook.delete_run except [run_log.Delete]
claim before Logbook.remove_pipe(_, _) { dialog.confirm returned true }

// A replacement may delete only the unreadable texts that were part of its question.
claim before store.replace_book(_, _, warned_of, _) {
  may_replace(unreadable: warned_of) returned true
}

table Screen | label: Str {
  round      | "Round"
  runs       | "Runs"
  pipework   | "Pipework"
  record     | "Record"
}

view Page() {
  live screen = Screen.from_name(router.query("screen") else "") else Screen.round

  <div class="shell">
    <header>
      <a class="brand" href="?screen=round"><Icon name={icons.droplets}/>"Quiet Taps"</a>
      <nav>
        for choice in Screen.all {
          <a href="?screen={choice.name}" aria-current={if choice == @screen { "page" }}>
            <ScreenIcon screen={choice}/>{choice.label}
          </a>
        }
      </nav>
      <div class="row">
        <button
          class="ghost"
          aria-label="Undo last change"
          disabled={not store.can_undo}
          on.click={store.undo_last()}
        >
          <Icon name={icons.undo_2}/>"Undo"
        </button>
        <button class="ghost icon" aria-label="Settings" on.click={show_settings()}>
          <Icon name={icons.settings}/>
        </button>
      </div>
    </header>
    <main class="screen">
      <Notices/>
      match @screen {
        :round => <Overview/>
        :runs => <RunLog/>
        :pipework => <Pipework/>
        :record => <Record/>
      }
    </main>
  </div>
  <PipeDialog/>
  <SettingsDialog/>
  <dialog.ConfirmDialog/>
  <toasts.ToastList/>
}

view ScreenIcon(screen: Screen) {
  drawing = match screen {
    :round => icons.list_checks
    :runs => icons.history
    :pipework => icons.git_fork
    :record => icons.file_text
  }

  <Icon name={drawing}/>
}
