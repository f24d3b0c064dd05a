// The folder that one lesson's pages are saved in.
import io
import ./caption { with_caption }
import ./notebook { Page }
import ./png
import ./rate { Rate }

pub type HasPages {}

pub type Folder { path: Path, _lock: io.Lock, pages: Size = 0 }

// Another lesson's pages would be shuffled in with these, so the folder may have none, and no other
// run may be using it.
pub fn Folder.claim_empty(path: Path) -> Folder {
  io.make_folders(path)
  lock = io.lock("{path}/", 0s)
  if io.list_names(path).any(name => name.starts_with("page-") and name.ends_with(".png")) {
    fail HasPages {}
  }

  Folder { path, _lock: lock }
}

// Saves the page, and prints a line with its time and its name.
pub fn Folder.add(edit self, page: Page, width: u16, rate: Rate) {
  @pages += 1
  time = rate.clock(page.frame)
  name = "page-{@pages.zero_pad(3)}-{time.replace(":", ".")}.png"
  picture = png.encode(width, with_caption(page.writing, time), with_caption(page.corrected, ""))
  io.save_new("{@path}/{name}", picture)
  Console.print("{time} {name}")
}
