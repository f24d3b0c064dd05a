// Makes films for the tests that run the real main, and checks the pages that it saves.
import server/scenarios { CommandResult, read_file_bytes, run_command }
import ../caption { with_caption }
import ../main { with_tool }
import ../png
import ../scenes { Patch, bitmap_of }

// Patches that are all of one brightness. The bare board's is 122.
pub data Coat { level: u8, patches: List<Patch> }

pub fn inked(writing: [Patch]) -> List<Coat> { [Coat { level: 48, patches: writing }] }

// How many frames a picture lasts for, and its coats from the back to the front.
pub type Shot = (Int, List<Coat>)

// Each board has only its writing, and lasts for that many frames.
pub fn each_for(frames: Int, boards: [List<Patch>]) -> List<Shot> {
  boards.map(writing => (frames, inked(writing)))
}

// Each frame has a byte of brightness for each pixel.
pub data Film { width: Size, height: Size, frames: List<List<u8>> }

pub fn film(width: Size, height: Size, shots: [Shot]) -> Film {
  frames = shots.flat_map(((count, coats)) => {
    var pixels = List.filled(width * height, u8(122))
    for coat in coats {
      for patch in coat.patches {
        patch.each_pixel(width, height, (_, at) => { pixels[at] = coat.level })
      }
    }

    List.filled(count, pixels)
  })

  Film { width, height, frames }
}

pub fn Film.pgm(self) -> List<u8> {
  @frames.flat_map(pixels => concat(["P5\n{@width} {@height}\n255\n", pixels]))
}

// `tags` end the header, and each frame is followed by `color_size` bytes of color, or
// else by those of 4:2:0.
pub fn Film.y4m(self, tags: Str = "", color_size: Size? = none, frame_tags: Str = "") -> List<u8> {
  colors = List.filled(color_size else (@width * @height / 2), u8(9))
  frames = @frames.flat_map(pixels => concat(["FRAME{frame_tags}\n", pixels, colors]))
  concat(["YUV4MPEG2 W{@width} H{@height}{tags}\n", frames])
}

// A page's time, and its marks.
pub data Saved { second: Int, black: List<Patch>, gray: List<Patch> }

pub fn saved(second: Int, black: [Patch], gray: [Patch] = []) -> Saved {
  Saved { second, black, gray }
}

fn Saved.time(self) -> Text { "00:0{@second / 60}:{(@second % 60).zero_pad(2)}" }

fn Saved.name(self, number: Int) -> Text { "page-00{number}-{@time().replace(":", ".")}.png" }

// Runs the command, which has to list just those pages, and save exactly their files. They're the
// size of the film unless another is given.
pub fn Film.expect_pages(self, options: Str, pages: [Saved], page_size: (Size, Size)? = none) {
  (width, height) = page_size else (@width, @height)
  input = @pgm()
  with_tool(() => {
    expect run_command("--out pages {options}".trim(), input: input)
      == CommandResult { stdout: listing_of(pages) }
    expect_files(width, height, pages)
  })
}

pub fn listing_of(pages: [Saved]) -> Text {
  List.filled_by(pages.size, i => "{pages[i].time()} {pages[i].name(i + 1)}\n").join("")
}

// The folder "pages" has exactly the file of each.
pub fn expect_files(width: Size, height: Size, pages: [Saved]) {
  for i, page in pages {
    black = with_caption(bitmap_of(page.black, width, height), page.time())
    gray = with_caption(bitmap_of(page.gray, width, height), "")
    expect read_file_bytes("pages/{page.name(i + 1)}") == png.encode(u16(width), black, gray)
  }
}

// Each page that's in the listing is the same in the two folders.
pub fn expect_same_pages(listing: Str, folder: Str, other: Str) {
  for name in listing.words().filter(word => word.ends_with(".png")) {
    expect read_file_bytes("{other}/{name}") == read_file_bytes("{folder}/{name}")
  }
}

pub fn refused(exit_code: Int, message: Str, stdout: Str = "") -> CommandResult {
  CommandResult { exit_code, stdout, stderr: "board-notes: {message}\n" }
}
