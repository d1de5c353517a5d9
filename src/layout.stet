// Where each line would be if the code had no blank lines.
import ./project { File }
import ./task { Site }

pub type Layout { lines: List<List<Size>> }  // by file, and then by line

pub fn Layout.new(files: [File]) -> Layout {
  Layout { lines: files.map(file => renumbered(file.source.lines)) }
}

pub fn Layout.line_of(self, site: Site) -> Size { @lines[site.file][site.line] }

fn renumbered(lines: [Text]) -> List<Size> {
  var numbers: List<Size> = [0], count = 0
  for line in lines {
    if not line.is_blank() { count += 1 }
    numbers.push(count)
  }

  numbers
}
