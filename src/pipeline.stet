// Takes a recording through four stages: reading it, splitting its frames into layers, following
// the lesson, and handing over pages. With more than one core, each stage has a thread, so that the
// input is read as fast as it can come.
import cores
import io
import queue { Queue, Request, Response }
import tasks
import ./cutting { Cutter, upright }
import ./extent { Extent }
import ./frames { Format, Frames, Problem }
import ./lesson { Lesson, Settings }
import ./notebook { Page }
import ./outline { Outline }
import ./strokes { Layers, Pen, Separator }

pub type Failure = bad_board(Text) | bad_input(Text) | cannot_read(Text) | cannot_save(Text)

// `frame` counts from 1.
pub fn reading<T>(frame: Int, read: fn() -> T fails Problem | io.Error) -> T fails Failure {
  read() catch e {
    match e {
      Problem(problem) => fail Failure.bad_input("frame {frame}: {problem.message}")
      io.Error(reason) => fail Failure.cannot_read("{reason}")
    }
  }
}

// How many whole frames there were, and what was wrong with the next.
data Ending { frames: Size, damage: Failure? }

// These are what each stage passes to the next. A timed page is due after so many frames.
type Piece = band(List<u8>) | whole_frame(Size) | page_due(Size) | end(Ending)
type Look = frame(Size, Layers) | page_due(Size) | end(Ending)

pub type News =
  | began  // There's at least one whole frame.
  | page(Page)
  | last_page(Page)
  | damage(Failure)

type Source {
  frames: Frames,
  board: Outline,
  settings: Settings,
  count: Size = 0,
  is_between_frames: Bool = false,
  is_page_due: Bool = false,
}

// `spare_band` gives a list to read into. A frame that isn't looked at has no pieces.
fn Source.next(edit self, spare_band: fn() -> List<u8>) -> Piece {
  loop {
    piece = reading(@count + 1, () => @step(spare_band)) catch failure {
      return :end(Ending { frames: @count, damage: failure })
    }

    return piece else continue
  }
}

fn Source.step(edit self, spare_band: fn() -> List<u8>) -> Piece? {
  // Each frame is counted once, and is passed on under its number just if it's to be looked at.
  claim @count == old @count or @count == old @count + 1
  claim if succeeds { (@count > old @count) == (Frames.finish_frame returned _) }
  claim if succeeds {
    (result is some(:whole_frame(_))) == (@count > old @count and @settings.looks_at(old @count))
  }

  claim if succeeds and result is some(:whole_frame(frame)) { frame == old @count }

  // A page that's due is passed on before anything more is read.
  claim if @count > old @count { @is_page_due == @settings.is_page_due(@count) }
  claim if old @is_page_due {
    succeeds
      and result is some(:page_due(frames))
      and frames == old @count
      and Frames.advance never called
  }

  if @is_page_due {
    @is_page_due = false
    return :page_due(@count)
  }

  if @is_between_frames and not @frames.advance() {
    return :end(Ending { frames: @count, damage: none })
  }

  @is_between_frames = false
  is_wanted = @settings.looks_at(@count)
  if is_wanted and @frames.rows_left > 0 {
    var band = spare_band()
    @frames.read_band(edit band)
    return :band(band)
  }

  @frames.finish_frame()
  @is_between_frames = true
  @count += 1
  @is_page_due = @settings.is_page_due(@count)
  if is_wanted { :whole_frame(@count - 1) } else { none }
}

// A frame's layers are held back until the rest of it has been read.
type Splitter {
  format: Format,
  board: Outline,
  pen: Pen,
  // There's none if the board is the whole frame, as it is.
  cutter: Cutter?,
  // There's none until it has rows, so a header alone can't cost a board's memory.
  separator: Separator? = none,
  layers: Layers? = none,
}

fn Splitter.new(format: Format, board: Outline, pen: Pen) -> Splitter {
  is_whole = board == Outline.of_frame(format.width, format.height)
  cutter = if is_whole { none } else { Cutter.new(board, format.width, format.height) }
  Splitter { format, board, pen, cutter }
}

fn Splitter.add_rows(edit self, pixels: [u8]) -> Layers? {
  if edit @cutter is some(cutter) and not cutter.add_rows(pixels) { return none }
  if @separator is none { @separator = Separator.new(Extent.of(upright(@board)), @pen) }
  edit separator = @separator else panic("it has just been made")
  separator.add_rows(if @cutter is some(cutter) { cutter.picture[..] } else { pixels })
}

fn Splitter.add(edit self, take piece: Piece, give_back: fn(take List<u8>)) -> Look? {
  match take piece {
    :band(band) => {
      format = copy @format
      @layers = format.with_pixels(band, pixels => @add_rows(pixels))
      give_back(band)
      none
    }
    :whole_frame(frame) => :frame(frame, @layers.take() else panic("its last band came before"))
    :page_due(frames) => :page_due(frames)
    :end(ending) => :end(ending)
  }
}

// There's no lesson until there's a whole frame, so a header alone can't cost a frame's memory.
type Follower { settings: Settings, lesson: Lesson? = none }

fn Follower.add<E>(edit self, look: Look, tell: fn(take News) fails E) {
  match look {
    :frame(frame, layers) => {
      if @lesson is none {
        tell(:began)
        @lesson = Lesson.new(layers.extent, @settings)
      }

      if edit @lesson is some(lesson) and lesson.look(frame, layers) is some(page) {
        tell(:page(page))
      }
    }

    :page_due(frames) => {
      edit lesson = @lesson else panic("the first frame is looked at")
      if lesson.timed_page(frames) is some(page) { tell(:page(page)) }
    }

    // If the recording breaks off, the board as it stood then is still saved.
    :end(ending) => {
      if @lesson.take() is some(lesson) and lesson.finish(ending.frames) is some(page) {
        tell(:last_page(page))
      }

      if ending.damage is some(failure) { tell(:damage(failure)) }
    }
  }
}

// Passes on the recording's news in order, until `handle` fails. That edits a state of its own,
// which begins as none.
//
// A cancel only reaches the reading, which then breaks off as if the input were damaged. So each
// whole frame that has been read is still followed, and the last page is handed over.
pub fn follow<S: Owned>(
  take frames: Frames,
  board: Outline,
  settings: Settings,
  handle: concurrent fn(edit S?, take News) fails Failure,
) {
  source = Source { frames, board, settings }
  if cores.count() > 1 { follow_on_threads(source, handle) } else { follow_in_turn(source, handle) }
}

fn follow_in_turn<S: Owned>(take source: Source, handle: fn(edit S?, take News) fails Failure) {
  (format, board, settings) = (copy source.frames.format, copy source.board, copy source.settings)
  var splitter = Splitter.new(format, board, settings.pen), follower = Follower { settings }
  var spare = List<u8>(), state: S? = none, has_ended = false
  while not has_ended {
    piece = source.next(() => replace(edit spare, []))
    has_ended = piece is :end(_)
    if splitter.add(piece, (take band) => { spare = band }) is some(look) {
      follower.add(look, (take item) => tasks.uncanceled(forever, () => handle(edit state, item)))
    }
  }
}

// A thread can't edit what it captures, so even the source is moved there through a queue.
locked port Sources = Queue<Source> { handle }
locked port Spares = Queue<List<u8>> { handle }
locked port Pieces = Queue<Piece> { handle }
locked port Looks = Queue<Look> { handle }
locked port Used = Queue<Look> { handle }
locked port AllNews = Queue<News> { handle }

fn sources(take request: Request<Source>) -> Response<Source> { Sources.handle(request) }

fn spares(take request: Request<List<u8>>) -> Response<List<u8>> { Spares.handle(request) }

fn pieces(take request: Request<Piece>) -> Response<Piece> { Pieces.handle(request) }

fn looks(take request: Request<Look>) -> Response<Look> { Looks.handle(request) }

fn used(take request: Request<Look>) -> Response<Look> { Used.handle(request) }

fn news(take request: Request<News>) -> Response<News> { AllNews.handle(request) }

// How far a stage may get ahead of the next. More would cost memory, and save little time.
const most_bands = 4
const most_waiting = 2

// Each band can end a frame, and so can the one that was last given back. Then there's the ending.
// So the reading only waits for room when timed pages are due as well.
const most_pieces = 2 * most_bands + 2

// If `handle` fails, that cancels the reading too, and the stages after it run dry.
fn follow_on_threads<S: Owned>(
  take source: Source,
  handle: concurrent fn(edit S?, take News) fails Failure,
) {
  (format, board, settings) = (copy source.frames.format, copy source.board, copy source.settings)
  with Sources = Queue<Source>.new(1),
      Spares = Queue<List<u8>>.new(most_bands),
      Pieces = Queue<Piece>.new(most_pieces),
      Looks = Queue<Look>.new(most_waiting),
      Used = Queue<Look>.new(most_waiting + 2),
      AllNews = Queue<News>.new(most_waiting) {
    _ = queue.put(sources, source)
    for _ in 0..most_bands { _ = queue.put(spares, List<u8>()) }
    cores.each(4, stage => match stage {
      0 => tasks.uncanceled(forever, () => hand_over_news(handle))
      1 => read_pieces()
      2 => tasks.uncanceled(forever, () => split_pieces(Splitter.new(format, board, settings.pen)))
      else => tasks.uncanceled(forever, () => follow_looks(Follower { settings }))
    })
  }
}

fn read_pieces() {
  :ok(opened) = tasks.uncanceled(forever, () => queue.pop(sources)) else return
  var source = opened, has_ended = false
  while not has_ended {
    piece = source.next(wait_for_band)
    has_ended = piece is :end(_)
    _ = tasks.uncanceled(forever, () => queue.put(pieces, piece))
  }

  queue.close(pieces)
}

fn wait_for_band() -> List<u8> {
  if tasks.uncanceled(forever, () => queue.pop(spares)) is :ok(band) { band } else { [] }
}

fn split_pieces(take splitter: Splitter) {
  while queue.pop(pieces) is :ok(piece) {
    _ = queue.drain(used)
    look = splitter.add(piece, (take band) => { _ = queue.put(spares, band) }) else continue
    if not queue.put(looks, look) { break }
  }

  queue.close(looks)
}

fn follow_looks(take follower: Follower) {
  while queue.pop(looks) is :ok(look) {
    follower.add(look, (take item) => { _ = queue.put(news, item) })

    // It goes back to be freed, since this thread's heap would keep megabytes of its blocks.
    _ = queue.put(used, look)
  }

  queue.close(news)
}

fn hand_over_news<S: Owned>(handle: fn(edit S?, take News) fails Failure) {
  var state: S? = none
  while queue.pop(news) is :ok(item) {
    handle(edit state, item) catch failure {
      queue.close(news)
      fail failure
    }
  }
}
