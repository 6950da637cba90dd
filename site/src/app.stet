// Quiet Taps: a log of flushing little-used outlets. The rules are in rules/, and the screens are
// in views/.
import ./calendar
import ./store
import ./views/pipe_map { Legend, PipeMap }

view Page() {
  <main class="flow">
    <h1>{store.book.building}</h1>
    <PipeMap book={store.book} day={calendar.today}/>
    <Legend interval={store.book.interval}/>
  </main>
}
