test "the shortcut misses no broken cell, in any valid CSV of up to seven characters" {
  var texts: List<Text> = [""]
  for _ in 0..7 {
    texts = texts.flat_map(text => ["a", ",", "\"", "\r", "\n"].map(next => text + next))
    for text in texts {
      rows = csv.rows(text, ',') catch _ { continue }
      is_broken = rows.any(row => row.any(cell => cell.has('\n') or cell.has('\r')))
      expect (find_in_cells(text) is not none) == is_broken
    }
  }
}
