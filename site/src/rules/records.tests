import ./helpers { extent }

test "a sheet's offcut is worth keeping either way round, but a board's only along its grain" {
  for (length, width, as_sheet, as_board) in [
    (400, 200, true, true),
    (200, 400, true, false),
    (400, 199, false, true),
    (400, 40, false, true),
    (400, 39, false, false),
    (399, 399, false, false),
  ] {
    expect Form.sheet.is_worth_keeping(extent(length, width)) == as_sheet
    expect Form.board.is_worth_keeping(extent(length, width)) == as_board
  }
}
