// Three forecasts overlap on one volume, while the statistics desk revises the data under them.
import txfs { Conflict, Run, Volume }

// A series has one line of four bytes for each quarter.
const line_size = 4

fn main() {
  var volume = Volume.new(1000)
  setup = volume.begin()
  volume.make_folder(setup, "/data")
  volume.make_folder(setup, "/forecasts")
  volume.write_file(setup, "/data/cpi", "2.1\n2.4\n2.9\n3.3\n")
  volume.write_file(setup, "/data/gdp", "0.4\n0.6\n0.5\n0.2\n")
  _ = volume.commit(setup)

  growth = volume.begin()
  forecast(edit volume, growth, "growth", "/data/cpi", quarter: 0)
  inflation = volume.begin()
  forecast(edit volume, inflation, "inflation", "/data/cpi", quarter: 3)
  survey = volume.begin()
  series = volume.list(survey, "/data").map(entry => entry.name)
  volume.write_file(survey, "/forecasts/survey", series.join("\n"))

  // The desk revises the last quarter, which is in the same block as the first, and adds a series.
  desk = volume.begin()
  volume.write_at(desk, "/data/cpi", 3 * line_size, "3.6")
  volume.write_file(desk, "/data/wages", "3.0\n3.1\n3.4\n3.8\n")

  finish(edit volume, desk, "desk")
  finish(edit volume, growth, "growth")
  finish(edit volume, inflation, "inflation")
  finish(edit volume, survey, "survey")

  retry = volume.begin()
  forecast(edit volume, retry, "inflation", "/data/cpi", quarter: 3)
  finish(edit volume, retry, "inflation, again")

  reader = volume.begin()
  for entry in volume.list(reader, "/forecasts") {
    text = volume.read_file(reader, "/forecasts/{entry.name}").utf8_lossy()
    Console.print("/forecasts/{entry.name}: {text.trim()}")
  }

  volume.abandon(reader)
  Console.print("{volume.free_blocks()} of 1000 blocks are free")
}

// Writes two files, which nobody will ever see one without the other.
fn forecast(edit volume: Volume, run: Run, name: Str, series: Str, quarter: Size) {
  value = volume.read_at(run, series, quarter * line_size, line_size)
  volume.write_file(run, "/forecasts/{name}", value)
  volume.write_file(run, "/forecasts/{name}.source", "{series}, quarter {quarter + 1}")
}

fn finish(edit volume: Volume, run: Run, name: Str) {
  version = volume.commit(run) catch Conflict(conflict) {
    Console.print("{name}: refused, as {conflict}")
    return
  }

  Console.print("{name}: published as version {version}")
}
