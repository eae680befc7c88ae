test decide {
  0, []                         => (:satisfied, 0)
  1, []                         => (:impossible, 0)
  1, [false, true, true]        => (:satisfied, 2)
  3, [true, false, true]        => (:impossible, 2)
  2, [false, true, false, true] => (:satisfied, 4)
}
