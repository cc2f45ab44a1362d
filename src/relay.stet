// Develops a stored raw file's bands on all cores, and saves them in order.
//
// Each core takes whatever chore is waiting: writing the next band if that's finished, or else
// developing another. Only a few buffers go round, so a slow disk can't fill the memory.
import cores
import file_changes { Writer }
import io
import tasks
import ./bands
import ./develop { Columns, Developer, Recipe }
import ./output
import ./ppm
import ./stored { Chain, Link, StoredRaw }

// More cores than this would only wait for the one that's writing.
const most_workers = 8

type Chore = write(Writer, pixels: List<u8>) | develop(band: Size, pixels: List<u8>) | leave

// A finished band, and how it joins the others in the raw file.
type Developed { pixels: List<u8>, link: Link }

// Bands are known by their numbers. `writer` is none while a core is using it, and `chain` has the
// bands that have gone to it.
type Board {
  count: Size,
  started: Size = 0,
  written: Size = 0,
  finished: Map<Size, Developed> = Map(),
  spare: List<List<u8>>,
  writer: Writer?,
  chain: Chain,
  changed: tasks.Notify,
}

// Returns none if the core has to wait for a buffer.
fn Board.next_chore(edit self) -> Chore? {
  // The bands are handed out in order, each once, and only the next one is ever written.
  claim if result is some(:develop(band, _)) {
    band == old @started and @started == band + 1
  } else {
    @started == old @started
  }

  claim if result is some(:write(_, pixels)) {
    (old @finished).get(@written) is some(next) and next.pixels == pixels and @writer is none
  }

  if @finished.has(@written) and @take_writer() is some(writer) {
    next = @finished.swap_remove(@written) else panic("it was just found")
    @chain.add(next.link)
    return :write(writer, take next.pixels)
  }

  // Any core that's still busy comes back for the rest of the writing.
  if @started == @count { return :leave }
  pixels = try @spare.pop()
  @started += 1
  :develop(@started - 1, pixels)
}

fn Board.add_developed(edit self, band: Size, take developed: Developed) {
  @finished[band] = developed
}

fn Board.add_written(edit self, take writer: Writer, take pixels: List<u8>) {
  @writer = writer
  @written += 1
  @spare.push(pixels)
  @changed.wake_all()
}

fn Board.take_writer(edit self) -> Writer? { @writer.take() }

// Gives the writer back, but only if every band has been written.
fn Board.finish(edit self) -> Writer? {
  if @written == @count { @take_writer() } else { none }
}

fn Board.joined(self) -> Chain { @chain }

locked port Chores = Board { next_chore, add_developed, add_written, finish, joined }

// It fails with `stored.ReadAgain`, and saves nothing, unless the bands read one good file.
//
// What's been written is sent on to the disk after every `bytes_per_sync`, so that the save's own
// sync has little left to wait for.
pub fn develop(file: StoredRaw, recipe: Recipe, target: Path, bytes_per_sync: Size = 4 << 20) {
  frame = file.header().frame
  count = bands.count(frame)
  workers = min(min(cores.count(), most_workers), count)
  changed = tasks.Notify.new()
  output.save_by_writer(target, (edit out) => {
    out.add(ppm.header(frame.width, frame.height))
    spare = List.filled(workers + 1, List<u8>())
    with Chores = Board { count, spare, writer: out.take(), chain: file.chain(), changed } {
      cores.each(workers, _ => do_chores(file, recipe, bytes_per_sync, changed))
      out = Chores.finish() else panic("every band has been written")
      Chores.joined().require_whole()
    }
  })
}

fn do_chores(file: StoredRaw, recipe: Recipe, bytes_per_sync: Size, changed: tasks.Notify) {
  frame = file.header().frame
  var developer = Developer(file.header(), Columns.all(frame), recipe)
  loop {
    match take changed.wait_for_item(() => Chores.next_chore()) {
      :ok(:develop(number, buffer)) => {
        band = bands.numbered(frame, number)
        size = (band.bottom - band.top) * ppm.row_size(frame.width)
        var pixels = buffer, rows = file.rows(band)
        pixels.truncate(size)
        pixels.grow_to(size, 0)
        developer.start_at(band.top)
        developer.develop(band.top, edit pixels, (y, edit row) => rows.read(file, y, edit row))
        Chores.add_developed(number, Developed { pixels, link: rows.finish(file) })
      }
      :ok(:write(writer, pixels)) =>
        Chores.add_written(write(writer, pixels, bytes_per_sync), pixels)
      :ok(:leave) => return
      :not_yet | :done => fail NoAnswer {}
    }
  }
}

fn write(take writer: Writer, pixels: [u8], bytes_per_sync: Size) -> Writer {
  before = writer.position()
  writer.add(pixels)
  if writer.position() / bytes_per_sync > before / bytes_per_sync { start_sync(edit writer) }
  writer
}

// A sync keeps running when its wait is canceled. If it fails later on, so does the save.
fn start_sync(edit writer: Writer) {
  (failure, _) = tasks.race(() => sync_failure(edit writer), () => tasks.yield_now())
  if failure is some(error) { fail error }
}

fn sync_failure(edit writer: Writer) -> io.Error? {
  writer.sync() catch e {
    return if e.reason is :canceled | :busy { none } else { e }
  }

  none
}
