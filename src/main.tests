// These tests run the real main on a fake terminal. Time is simulated, so waiting takes no time.
import io
import sockets { FakeSignals }
import system { FakeDisk, FakeEnv, FakeLog, FakeStdin, FakeStdout }
import tasks
import unix { FakeTerminal }
import ./chart { Chart }
import ./example
import ./samples { chart_of }

with Env = FakeEnv.new(),
  Fs, Disk, FileInfo, FileControl = FakeDisk.new(),
  Log = FakeLog.new(),
  Signals = FakeSignals.new(),
  Stdin = FakeStdin { input: [], stays_open: true },
  Stdout, Console = FakeStdout.new(),
  Terminal = FakeTerminal.new()

fn saved_names() -> List<Text> {
  storage.open("family.json").chart().family.people.map(person => Text(person.name))
}

test "q quits, and the terminal is put back" {
  // If the q were lost, the program would rightly keep running.
  run_as_written()
  Stdin.after(1s, "nf")
  Stdin.after(2s, "q")
  expect main() == 0 and Terminal.mode is :normal
  expect Stdout.out.contains("Ada")
}

test "Ctrl-C isn't a success, but the work is saved" {
  run_as_written()
  Stdin.after(1s, "nf\x03")
  expect main() == 130 and saved_names() == ["Ada"]
}

test "leaving during a move keeps the chart as the screen showed it" {
  run_as_written()
  Stdin.after(1s, "nfM\x1b[C\x1b[C\x03")
  expect main() == 130 and storage.open("family.json").chart().places[0].column == 2
}

test "the terminal is put back after SIGTERM" {
  run_as_written()  // If the signal were lost, the program would rightly keep running.
  Stdin.after(900ms, "nf")
  Signals.after(1s, :term)
  _ = main()
  expect Terminal.mode is :normal and Signals.exit_signal == :term and saved_names() == ["Ada"]
}

test "it says so if there's no terminal" {
  Terminal.attached = false
  expect main() == 1 and Log.lines.any(line => line.contains("can't use the terminal"))
}

test "the next run carries on with the same chart" {
  run_as_written()
  Stdin.after(1s, "nfq")
  expect main() == 0

  Stdin.after(1s, "armq")
  expect main() == 0 and saved_names() == ["Ada", "Abel"]
}

test "merges that were undone and redone are there in the next run" {
  run_as_written()
  var store = storage.open("family.json")
  store.save(
    chart_of(
      "Arthur + Berta > Colin; Art + Bea > Dora; Colin + Hana > Finn; Dora + Omar > Gita; Finn + Gita > Jada Kofi"
    )
  )

  (right, down) = ("\x1b[C", "\x1b[B")
  Stdin.after(1s, " {right}{right}jm{right} {right}jm")
  Stdin.after(2s, "uu")
  Stdin.after(3s, "UUq")
  expect main() == 0 and saved_names().size == 10 and not Stdout.out.contains("9/16")

  Stdin.after(1s, "{down.repeat(3)} {right}")
  Stdin.after(2s, "q")
  expect main() == 0 and Stdout.out.contains("9/16")
}

test "a chart that can't be saved is printed at the end" {
  run_as_written()
  Fs.free_bytes = 0
  Stdin.after(1s, "nf")
  Stdin.after(2s, "q")
  expect main() == 1
  expect Stdout.out.contains("Not saved") and Stdout.out.contains(`"name": "Ada"`)
}

// What another program does to the chart's file.
type Meddling = leave | delete | overwrite | fill_disk | delete_and_fill_disk | lock_out

// Runs main, and meddles with its file two seconds in. Returns the exit code.
fn main_despite(meddling: Meddling) -> u8 {
  (code, _) = tasks.all(
    () => main(),
    () => {
      _ = tasks.sleep(2s)
      match meddling {
        :leave => {}
        :delete => io.remove("family.json")
        :overwrite => io.save("family.json", "hello")
        :fill_disk => Fs.free_bytes = 0
        :delete_and_fill_disk => {
          io.remove("family.json")
          Fs.free_bytes = 0
        }
        :lock_out => Fs.denied.push("family.json")
      }
    },
  )

  code
}

fn is_printed(chart: Chart) -> Bool { Stdout.out.ends_with("{storage.encode(chart)}\n") }

test "a chart whose file was deleted is saved again on quitting" {
  run_as_written()
  Stdin.after(1s, "o")
  Stdin.after(3s, "q")
  expect main_despite(:delete) == 0
  expect storage.open("family.json").chart() == example.example_chart()
}

test "a chart whose file was overwritten is printed on quitting" {
  run_as_written()
  Stdin.after(1s, "o")
  Stdin.after(3s, "q")
  expect main_despite(:overwrite) == 1 and Fs.files["family.json"] == "hello"
  expect is_printed(example.example_chart())
  expect Log.lines.any(line => line.contains("another program has changed the file"))
}

test "a run that only compares and exports doesn't bring back a deleted file" {
  run_as_written()
  io.save("family.json", storage.encode(example.example_chart()))
  Stdin.after(1s, " \x1b[Ce")
  Stdin.after(3s, "q")
  expect main_despite(:delete) == 0 and Fs.files.has("family.chart.txt")
  expect not Fs.files.has("family.json") and not Stdout.out.contains("places")
  expect Log.lines.is_empty()
}

// The keys that are typed before the meddling, after it and later still, and the chart that they
// leave. Each run starts with Al.
table Work         | before: Str | after: Str | later: Str | leaves: Str {
  nothing          | " "         | "t"        | "?u"       | "Al"
  early            | "nf"        | ""         | ""         | "Al; Ada"
  late             | ""          | "nf"       | ""         | "Al; Ada"
  early_and_undone | "nf"        | "u"        | ""         | "Al"
  late_and_undone  | ""          | "nf"       | "u"        | "Al"
}

type WayOut = key(Text, u8) | signal(unix.SignalKind)

test "however a run ends, a changed chart is in its file or printed, and nothing is overwritten" {
  run_as_written()
  (work, meddling) = (each(Work.all), each(Meddling.all))
  way_out: WayOut =
    each(WayOut.key("q", 0), :key("\x03", 130), :signal(:term), :signal(:int), :signal(:hup))

  io.save("family.json", storage.encode(chart_of("Al")))
  Stdin.after(1s, work.before)
  Stdin.after(3s, work.after)
  Stdin.after(4s, work.later)
  match way_out {
    :key(key, _) => Stdin.after(5s, key)
    :signal(signal) => Signals.after(5s, signal)
  }

  code = main_despite(meddling)
  drawn = chart_of(work.leaves)
  can_keep = match meddling {
    :leave | :delete => true
    :fill_disk => work is :early | :late_and_undone
    :overwrite | :delete_and_fill_disk | :lock_out => false
  }

  if work is :nothing {
    expect Fs.files.has("family.json") == (meddling is not :delete | :delete_and_fill_disk)
  } else if can_keep {
    expect Fs.files["family.json"] == storage.encode(drawn)
  } else {
    expect is_printed(drawn) and code == 1
    expect Log.lines.any(line => line.contains("can't save the chart, so it's printed above"))
  }

  if work is :nothing or can_keep {
    expect not Stdout.out.contains("places") and Log.lines.is_empty()
    if way_out is :key(_, usual_code) { expect code == usual_code }
  }

  if meddling is :overwrite { expect Fs.files["family.json"] == "hello" }
  if way_out is :signal(signal) { expect Signals.exit_signal == signal }
}

test "a file that isn't a chart is left alone" {
  run_as_written()
  Fs.files["family.json"] = copy "shopping list".bytes
  expect main() == 1 and Fs.files["family.json"] == "shopping list"
  expect Log.lines.any(line => line.contains("doesn't hold a valid chart"))
}

test "a file whose chart breaks a rule is left alone too" {
  run_as_written()
  contents = `{"family": {"people": [{"name": "Al", "sex": "male"}]}, "places": []}`
  Fs.files["family.json"] = copy contents.bytes
  expect main() == 1 and Fs.files["family.json"] == contents
  expect Log.lines.any(line => line.contains("Everybody needs a place of their own"))
}

// A chart of Al and Bea, whose marks have these members.
fn file_with_marks(al: Str, bea: Str) -> Text {
  `{"family": {"people": [{"name": "Al", "sex": "male", "marks": {`
    + al
    + `}}, {"name": "Bea", "sex": "female", "marks": {`
    + bea
    + `}}]}, "places": [{"generation": 0, "column": 0}, {"generation": 0, "column": 2}]}`
}

test "a file with two probands or an impossible mark is refused, and left alone" {
  run_as_written()
  proband = `"is_proband": true`
  io.save("family.json", file_with_marks(proband, `"status": "carrier", "age": 130`))
  expect saved_names() == ["Al", "Bea"]

  (bad_mark, reason) = each(
    (proband, "at most one proband"),
    (`"age": 131`, "marks.age"),
    (`"age": -1`, "marks.age"),
    (`"age": 4.5`, "marks.age"),
    (`"status": "unwell"`, "marks.status"),
    (`"status": ["affected", "carrier"]`, "marks.status"),
    (`"is_deceased": "perhaps"`, "marks.is_deceased"),
  )

  contents = file_with_marks(proband, bad_mark)
  io.save("family.json", contents)
  expect main() == 1 and Fs.files["family.json"] == contents
  expect Log.lines.any(
    line => line.contains("doesn't hold a valid chart") and line.contains(reason)
  )
}

test "e exports the chart, or says why it can't" {
  run_as_written()
  Stdin.after(1s, "nfacmeq")
  expect main() == 0 and Fs.files["family.chart.txt"].contains("II     □")
  expect Fs.files["family.chart.svg"].starts_with("<svg")

  Fs.free_bytes = 0
  Stdin.after(1s, "e")
  Stdin.after(2s, "q")
  expect main() == 0 and Stdout.out.contains("Not exported")
}

test "each export notes a name below its legend only if it had to shorten it" {
  run_as_written()
  Stdin.after(1s, "nfrAlexandria\r")
  Stdin.after(2s, "eq")
  expect main() == 0

  (text, picture) = (io.read_text("family.chart.txt"), io.read_text("family.chart.svg"))
  expect text.contains("Alexan…") and text.ends_with("△ identical twins\nI-1 Alexandria\n")
  expect picture.contains(">Alexandria</text>") and not picture.contains("I-1 Alexandria")
}

test "the README's first chart is drawn, compared and exported as it shows" {
  run_as_written()
  (up, down, right) = ("\x1b[A", "\x1b[B", "\x1b[C")
  Env.arguments = ["first.json"]
  Stdin.after(1s, "nmarfacfacm{down}armacf")
  Stdin.after(2s, "{down} {up}{right}{right}")
  Stdin.after(3s, "eq")
  expect main() == 0 and Fs.files.has("first.chart.svg")
  expect Stdout.out.contains("Ben (II-3) is Cora's (III-1) uncle.")
  expect Stdout.out.contains("1/4 (25%).") and Stdout.out.contains("2 shared lines by birth.")
  expect io.read_text("first.chart.txt") == """
                       1         2
      I               □────┬────○
                     Abel  │   Ada
                      ┌────┴────┐
             1        │2        │3
     II     □────┬────○         □
           Carl  │   Bea       Ben
                 │
                 │1
    III          ○
                Cora

    □ male   ○ female   ◇ sex unknown   [ ] adopted   ╌╌ adoption
    ══ partners related by birth   ∧ twins   △ identical twins

    """
}

test "charts whose names differ after a dot have exports of their own" {
  run_as_written()
  for (name, typed) in [("Smith v1.1", "oeq"), ("Smith v1.2", "nmeq")] {
    Env.arguments = [name]
    Stdin.after(1s, typed)
    expect main() == 0
  }

  for ending in ["txt", "svg"] {
    twelve = io.read_text("./Smith v1.1.chart.{ending}")
    expect example.example_chart().family.people.all(person => twelve.contains(person.name))

    one = io.read_text("./Smith v1.2.chart.{ending}")
    expect one.contains("Abel") and not one.contains("Arthur")
  }
}

// Opens the example. Arthur is affected, and died at 81. Jade is the proband, and Kofi a carrier.
const marking_keys = "ocacdcy81\r\x1b[B\x1b[B\x1b[Bcp\x1b[Ccc"

test "both exports end with the history, and marks and history are the same in the next run" {
  run_as_written()
  Stdin.after(1s, "{marking_keys}eq")
  expect main() == 0

  wanted = """
    Family history of Jade (IV-1)
    IV-2 Kofi, carrier: brother, and also double second cousin. 9/16, first degree.
    I-1 Arthur, affected, d. 81 y: great-grandfather (twice over). 1/4, second degree.
    Affected relatives by birth: 0 first degree, 1 second, 0 third, 0 distant.
    """
  (text, picture) = (io.read_text("family.chart.txt"), io.read_text("family.chart.svg"))
  texts = picture.split_text("</text>")
    .map(piece => Text(piece.cut_last('>').1 else ""))
    .filter(piece => not piece.is_blank())
  expect text.ends_with("\n\n{wanted}\n") and texts.last_items(4).join("\n") == wanted

  for file in ["family.chart.txt", "family.chart.svg"] { io.remove("./{file}") }
  Stdin.after(1s, "eq")
  expect main() == 0
  expect Fs.files["family.chart.txt"] == text and Fs.files["family.chart.svg"] == picture
}

test "once the proband is removed, the exports have no arrow and no history" {
  run_as_written()
  Stdin.after(1s, "{marking_keys}\x1b[Dxeq")
  expect main() == 0
  for file in ["family.chart.txt", "family.chart.svg"] {
    contents = Fs.files[file]
    expect contents.contains("d. 81 y")
    expect ["history", "Affected relatives", "proband", "↗", ">P<"].all(
      part => not contents.contains(part)
    )
  }
}
