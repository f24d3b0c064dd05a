import ./mask { Mask }
import ./scenes { bitmap_of, dot }

type Seen = marked | beside_a_mark | among_writing | bare | covered
type ShortLength = Int where 1 <= it <= 4

fn cell_if(condition: Bool) -> Mask { Mask { width: 1, height: 1, words: [u64(condition)] } }

test "a pixel is steady once it has looked the same for the whole window" (
  length: ShortLength,
  history: List<Seen>,
) {
  var window = Window.new(length)
  for frame, seen in history {
    faint = match seen {
      :marked => bitmap_of([dot(0, 0)], 8, 1)
      :beside_a_mark => bitmap_of([dot(1, 0)], 8, 1)
      else => bitmap_of([], 8, 1)
    }

    window.push(frame, faint, View {
      clear: cell_if(seen is not :covered),
      legible: cell_if(seen is not :covered),
      surely_clear: cell_if(seen is not :covered | :among_writing),
      unsure: cell_if(seen is :among_writing),
    })

    recent = history[..frame + 1].last_items(length)
    Steady { since, sight: steady } = window.steady()
    expect window.is_full() == (recent.size == length)
    expect since == frame + 1 - recent.size
    expect steady.marked.has(0, 0) == recent.all(earlier => earlier is :marked)
    expect steady.bright.has(0, 0) == recent.all(earlier => earlier is not :marked | :covered)
    expect steady.bare.has(0, 0) == recent.all(earlier => earlier is :bare)
    expect steady.unsure.is_empty() != recent.any(earlier => earlier is :among_writing)
  }
}
