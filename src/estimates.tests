test "a few runs are stamped, many are grown in a window, and most of the mask waits for a round" {
  estimates = Estimates.new(Brush.disc(20), Mask.filled_by(400, 400, (_, _) => 255))
  (side, expected) = each((1, Move.stamp_runs), (100, Move.grow_window), (300, Move.leave_to_round))
  runs = List.filled_by(side, y => Run { y: 20 + y, left: 20, right: 20 + side })
  window = Rect { left: 0, top: 0, right: side + 40, bottom: side + 40 }
  expect estimates.best_move(runs, window).0 == expected
}
