// Times 10,000 forecast runs, 32 of them open at a time, on a 1 GB volume of 4 KB blocks.
//
//     forecasts owner     One owner has the volume.
//     forecasts shared    The cores share it, and make every call through a locked port.
//     forecasts local     The cores share it, and each holds its own runs.
import cores
import random
import txfs { Conflict, LocalRun, Run, Volume }

const run_count = 10_000
const open_count = 32
const data_folders = 40
const data_files = 2000
const runs_per_revision = 20
const kilobyte = 1 << 10
const megabyte = 1 << 20

locked port Bank = Volume

// The same calls with no lock, so that one text of the load serves for both.
port Owned = Volume

type DataFile { path: Text, size: Size }
type Model { folder: Text, results: List<Text>, logs: List<Text> }

// `noise` is where the bytes of every file come from.
type Load { folders: List<Text>, data: List<DataFile>, models: List<Model>, noise: List<u8> }

// `checksum` covers what the runs were told, so that two builds can be compared.
type Tally { refused: Int = 0, checksum: u64 = 0 }

fn main() -> u8 {
  load = Load.new()
  var volume = Volume.new(1024 * megabyte / 4096)
  load.set_up(edit volume)

  count = min(cores.count(), open_count)
  start = Clock.monotonic()
  match Env.args().map(arg => "{arg}").join(" ") {
    "owner" => with Owned = volume { load.play(Owned, 0, 1) }
    "shared" => with Bank = volume { cores.each(count, core => load.play(Bank, core, count)) }
    "local" => with Bank = volume { cores.each(count, core => load.play_local(core, count)) }
    else => {
      Log.line("usage: forecasts owner|shared|local")
      return 2
    }
  }

  Log.line("{(Clock.monotonic() - start).ms()} ms")
  0
}

fn Load.new() -> Load {
  var rng = random.new(1)
  folders = List.filled_by(data_folders, n => "/data/source{n}")
  Load {
    data: List.filled_by(data_files, n => DataFile {
      path: "{folders[n % data_folders]}/series{n}.dat",
      size: if n % 100 == 99 { megabyte } else { usual_size(edit rng) },
    }),
    folders,
    models: List.filled_by(open_count, model => Model {
      folder: "/models/model{model}",
      results: List.filled_by(30, n => "/models/model{model}/result{n}.dat"),
      logs: List.filled_by(6, n => "/models/model{model}/log{n}.txt"),
    }),
    noise: List.filled_by(megabyte + kilobyte, _ => u8(rng.below(256))),
  }
}

fn usual_size(edit rng: random.Rng) -> Size { 2 * kilobyte + rng.below(62 * kilobyte + 1) }

fn Load.bytes(self, edit rng: random.Rng, size: Size) -> [u8] {
  start = rng.below(kilobyte)
  @noise[start..start + size]
}

fn Load.set_up(self, edit volume: Volume) {
  var rng = random.new(2)
  run = volume.begin()
  for folder in ["/data", "/models"] { volume.make_folder(run, folder) }
  for folder in @folders { volume.make_folder(run, folder) }
  for model in @models { volume.make_folder(run, model.folder) }
  for file in @data {
    volume.write_file(run, file.path, @bytes(edit rng, file.size))
  }

  _ = volume.commit(run)
}

// Plays one core's share of the runs. A run stays open until its model's next run is due.
fn Load.play(self, volume: port Volume, core: Int, core_count: Int) {
  var tally = Tally {}, open = List<Run?>.filled(open_count, none)
  for number in 0..run_count + open_count {
    model = number % open_count
    if model % core_count != core { continue }
    if open[model].take() is some(run) {
      _ = volume.commit(run) catch Conflict(_) { tally.refused += 1 }
    }

    if number >= run_count { continue }

    var rng = random.new(number)
    run = volume.begin()
    @forecast(volume, run, @models[model], edit rng, edit tally)
    open[model] = run
    if (number + 1) % runs_per_revision == 0 { @revise(volume, edit rng) }
  }

  Console.print("{tally.refused} refused, checksum {tally.checksum}")
}

fn Load.forecast(
  self,
  volume: port Volume,
  run: Run,
  model: Model,
  edit rng: random.Rng,
  edit tally: Tally,
) {
  for _ in 0..2 {
    tally.add(u64(volume.list(run, @folders[rng.below(data_folders)]).size))
  }

  for _ in 0..24 {
    bytes = volume.read_file(run, @data[rng.below(data_files)].path)
    tally.add(bytes.load_le64(bytes.size - 8))
  }

  for _ in 0..24 {
    file = @data[rng.below(data_files)]
    for _ in 0..40 {
      tally.add(volume.read_at(run, file.path, 8 * rng.below(file.size / 8), 8).load_le64(0))
    }
  }

  for path in model.results {
    volume.write_file(run, path, @bytes(edit rng, usual_size(edit rng)))
  }

  for path in model.logs {
    volume.write_file(run, path, "")
    for line in 0..100 { volume.append(run, path, @noise[80 * line..80 * (line + 1)]) }
  }
}

// These two make the same calls as the two above.
fn Load.play_local(self, core: Int, core_count: Int) {
  var tally = Tally {}, open = List<LocalRun>()
  for number in 0..run_count {
    model = number % open_count
    if model % core_count != core { continue }
    if number >= open_count { commit_local(open.remove(0), edit tally) }

    var rng = random.new(number)
    var run = LocalRun.begin(Bank)
    @forecast_local(edit run, @models[model], edit rng, edit tally) catch e { panic("{e}") }
    open.push(run)
    if (number + 1) % runs_per_revision == 0 {
      @revise(Bank, edit rng) catch e { panic("{e}") }
    }
  }

  for run in take open { commit_local(run, edit tally) }
  Console.print("{tally.refused} refused, checksum {tally.checksum}")
}

fn Load.forecast_local(
  self,
  edit run: LocalRun,
  model: Model,
  edit rng: random.Rng,
  edit tally: Tally,
) {
  for _ in 0..2 {
    tally.add(u64(run.list(@folders[rng.below(data_folders)]).size))
  }

  for _ in 0..24 {
    bytes = run.read_file(@data[rng.below(data_files)].path)
    tally.add(bytes.load_le64(bytes.size - 8))
  }

  for _ in 0..24 {
    file = @data[rng.below(data_files)]
    for _ in 0..40 {
      tally.add(run.read_at(file.path, 8 * rng.below(file.size / 8), 8).load_le64(0))
    }
  }

  for path in model.results {
    run.write_file(Bank, path, @bytes(edit rng, usual_size(edit rng)))
  }

  for path in model.logs {
    run.write_file(Bank, path, "")
    for line in 0..100 { run.append(Bank, path, @noise[80 * line..80 * (line + 1)]) }
  }
}

fn commit_local(take run: LocalRun, edit tally: Tally) {
  _ = run.commit(Bank) catch Conflict(_) { tally.refused += 1 }
}

fn Load.revise(self, volume: port Volume, edit rng: random.Rng) {
  run = volume.begin()
  for _ in 0..3 {
    file = @data[rng.below(data_files)]
    volume.write_at(run, file.path, 8 * rng.below(file.size / 8), @bytes(edit rng, 8))
  }

  _ = volume.commit(run)
}

fn Tally.add(edit self, number: u64) { @checksum = @checksum.rotate_left(1) ^ number }
