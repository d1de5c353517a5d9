// Where each line would be if the code had no blank lines, and each mark were at the end of its
// line.
import ./marks { Mark }
import ./project { File }
import ./task { Site }

pub type Layout { lines: List<List<Size>> }  // by file, and then by line

pub fn Layout.new(files: [File], marks: [(Size, Mark)] = []) -> Layout {
  var is_kept = files.map(file => file.source.lines.map(line => not line.is_blank()))
  for (file, mark) in marks {
    // It may be among the lines of a mark further up.
    if not is_kept[file][mark.line - 1] { continue }
    for line in mark.line..mark.target { is_kept[file][line - 1] = false }
  }

  Layout { lines: is_kept.map(lines => renumbered(lines)) }
}

pub fn Layout.line_of(self, site: Site) -> Size { @lines[site.file][site.line] }

fn renumbered(is_kept: [Bool]) -> List<Size> {
  var numbers: List<Size> = [0], count = 0
  for is_counted in is_kept {
    if is_counted { count += 1 }
    numbers.push(count)
  }

  numbers
}
