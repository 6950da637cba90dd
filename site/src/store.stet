// The logbook, which is saved in the browser. Until something is saved, it's the sample building.
import storage
import ./calendar
import ./rules/logbook { Logbook }
import ./sample

live slot = storage.slot("logbook", sample.building(calendar.today))

pub live book: Logbook = @slot.value
