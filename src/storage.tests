import sim
import system { FakeDisk }
import tasks
import ./example
import ./export
import ./picture
import ./tidy
import ./samples { chart_of, random_chart, shuffled, with_random_marks }

with Fs, Disk, FileInfo, FileControl = FakeDisk.new()

test "a chart reads back as it was written" (seed: u64) {
  written = shuffled(random_chart(seed, 12), seed)
  expect decode(encode(written).bytes) == written

  marked = with_random_marks(written, seed)
  expect decode(encode(marked).bytes) == marked
}

fn file_with(people: Str, places: Str) -> Text {
  `{"family": {"people": [` + people + `]}, "places": [` + places + "]}"
}

const two_places = `{"generation": 0, "column": 0}, {"generation": 7000000000, "column": 0}`

test "an edited file can't make somebody their own ancestor, or name a stranger" {
  bob = `{"name": "Bob", "sex": "male", "birth_parents": [0]}`
  expect decode(
    file_with(`{"name": "Al", "sex": "male"}, ` + bob, two_places).bytes
  ).places[1].generation == 1

  looped = file_with(`{"name": "Al", "sex": "male", "adoptive_parents": [1]}, ` + bob, two_places)
  expect decode(looped.bytes) fails Refusal.misplaced

  dangling = file_with(`{"name": "Al", "sex": "male", "birth_parents": [2]}, ` + bob, two_places)
  expect decode(dangling.bytes) fails Refusal.no_such_person
}

test "a file with one digit changed is refused or can be drawn" (seed: u64, at: u16, digit: u8) {
  var contents = encode(random_chart(seed, 8)).into_bytes()
  digits = List
    .filled_by(contents.size, position => position)
    .filter(position => contents[position].is_digit())
  contents[digits[at % digits.size]] = '0' + digit % 10
  loaded = decode(contents) catch _ { return }
  expect picture.Picture.new(tidy.tidied(loaded)).text().contains("◇")
}

test "of two copies that save at once, one is told, and the other's chart is kept" {
  charts = [chart_of("Al"), chart_of("Bea")]
  stores = [open("family.json"), open("family.json")]
  were_saved = tasks.map([0, 1], at => {
    var store = copy stores[at]
    store.save(charts[at]) catch _ { return false }
    true
  })

  expect were_saved.count(was_saved => was_saved) == 1
  expect open("family.json").chart() == charts[if were_saved[0] { 0 } else { 1 }]
}

test "whatever fails during a save, the file holds the old chart or the new one" {
  (before, after) = (chart_of("Al"), chart_of("Al > Bea"))
  var first = open("family.json")
  first.save(before)

  simulate(() => sim.with_crashes(() => {
    var store = open("family.json") catch _ { return }
    store.save(after) catch _ {}
  }))

  Disk.restart(Sim.below(9))
  kept = open("family.json").chart()
  expect kept == before or kept == after
}

test "after a save that failed, the next one works, whether or not the change was undone" {
  (before, after) = (chart_of("Al"), chart_of("Al > Bea"))
  latest = each(before, after, chart_of("Al > Bea Cy"))
  var store = open("family.json")
  store.save(before)

  simulate(() => {
    store.save(after) catch _ {}
    if each(false, true) {
      store.save(chart_of("Dan")) catch _ {}
    }
  })

  store.save(latest)
  expect open("family.json").chart() == latest
}

test "a change that reached the file though its save failed can still be undone" {
  (before, after) = (chart_of("Al > Bea"), chart_of("Al"))
  var store = open("family.json")
  store.save(before)

  faults = "lost_request(Disk.sync_yielding, 2), errors(Disk.sync, 1, failed(full))"
  simulate(replay: faults, () => expect store.save(after) fails Failure { .. })
  expect open("family.json").chart() == after

  store.save(before)
  expect open("family.json").chart() == before
}

test "a failed save doesn't let the next one write over another program's change" {
  var store = open("family.json")
  simulate(() => store.save(chart_of("Al")) catch _ {})

  io.save("family.json", "shopping list")
  expect store.save(chart_of("Bea")) fails Failure { .. }
  expect io.read("family.json") == "shopping list"
}

test "whatever fails at the end, a chart whose file is gone is saved again or reported" {
  drawn = chart_of("Al")
  var store = open("family.json"), is_reported = false
  store.save(drawn)
  io.remove("family.json")

  simulate(() => store.save_at_end(drawn) catch _ { is_reported = true })
  expect is_reported or open("family.json").chart() == drawn
}

test "of two copies that end at once with their file gone, one is told" {
  charts = [chart_of("Al"), chart_of("Bea")]
  stores = charts.map(drawn => {
    var store = open("family.json")
    store.save(drawn)
    store
  })

  io.remove("family.json")
  were_saved = tasks.map([0, 1], at => {
    var store = copy stores[at]
    store.save_at_end(charts[at]) catch _ { return false }
    true
  })

  expect were_saved.count(was_saved => was_saved) == 1
  expect open("family.json").chart() == charts[if were_saved[0] { 0 } else { 1 }]
}

test "a run whose only change couldn't be saved, and was undone, needs no file" {
  var store = open("family.json")
  Fs.free_bytes = 0
  Fs.denied.push("family.json")
  expect store.save(chart_of("Al")) fails Failure { .. }

  Fs.denied.clear()
  store.save_at_end(Chart.empty())
  expect not Fs.files.has("family.json")
}

// The program wrote these three files before it had marks.
const old_chart: [u8] = embed "testdata/before_marks.json"
const old_text: [u8] = embed "testdata/before_marks.chart.txt"
const old_svg: [u8] = embed "testdata/before_marks.chart.svg"

test "a chart that was saved before there were marks opens, and its exports are the same" {
  drawn = picture.Picture.new(decode(old_chart))
  expect drawn.chart == example.example_chart()

  exports = export.render(drawn)
  expect exports.text == old_text and exports.svg == old_svg
}
