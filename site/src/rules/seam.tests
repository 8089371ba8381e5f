// Lays one drawing over another. The left column has to stay, and the right one has to go.
fn joined(under: [Str], over: [Str]) -> List<Text> {
  columns = under[0].size
  var spots = List<Spot>()
  for y in 0..under.size {
    for x in 0..columns {
      role: Role = if x == 0 { :keep } else if x == columns - 1 { :cover } else { :either }
      spots.push(Spot { role, under: shade(under[y][x]), over: shade(over[y][x]) })
    }
  }

  shows_over = least_visible(columns, spots)
  List.filled_by(under.size, y => {
    List
      .filled_by(columns, x => {
        "{Char(if shows_over[y * columns + x] { over[y][x] } else { under[y][x] })}"
      })
      .join("")
  })
}

fn shade(letter: u8) -> Color {
  match letter {
    'a' => 0xff0000
    'b' => 0x0000ff
    else => 0xffffff
  }
}

test "a seam winds between shapes, and slices neither" {
  under = ["aaaaa.....", "aaa.......", "a.......a."]
  over = [".......bbb", ".b...bbbbb", "...bbbbbbb"]
  expect joined(under, over) == ["aaaaa..bbb", "aaa..bbbbb", "a..bbbbbbb"]
}

test "where the layers never agree, the seam follows an outline" {
  expect joined(["........"], ["aaaaabbb"]) == [".....bbb"]
}
