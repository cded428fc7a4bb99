// Each page's slices, as block:from-to@top. A block is its height, and the lines to keep together.
fn cut(blocks: [(Size, Size)]) -> List<Text> {
  paginate(blocks.map(((height, together)) => Block { height, gap: 1, together }))
    .map(page => page.map(slice => "{slice.block}:{slice.from}-{slice.to}@{slice.top}").join(" "))
}

test "an empty deed has one empty page" { expect cut([]) == [""] }

test "a long block runs on over as many pages as it needs" {
  expect cut([(40, 2), (60, 2)]) == ["0:0-40@0 1:0-5@41", "1:5-51@0", "1:51-60@0"]
}

test "a page that's exactly full isn't followed by a gap or an empty page" {
  expect cut([(46, 2)]) == ["0:0-46@0"]
  expect cut([(46, 2), (1, 1)]) == ["0:0-46@0", "1:0-1@0"]
}

test "a heading goes to the next page with the lines that follow it" {
  expect cut([(42, 2), (1, 4), (5, 2)]) == ["0:0-42@0", "1:0-1@0 2:0-5@2"]
}

test "a last line isn't left alone on a page" {
  expect cut([(40, 2), (6, 2)]) == ["0:0-40@0 1:0-4@42", "1:4-6@0"]
}
